// Reads the lines of a file or of standard input. parsing.stet says what each one means.
import io
import system
import ./parsing { LineError }

pub data BadLine { number: Int, error: LineError }
pub data InputChanged {}

// What shows that a file has been written to.
data Version { size: Int, modified: system.FileTime }

// Reads until the next line is buffered, and returns its size with its newline, if it has one.
// The reader's own `each_line` drops that, and so hides whether the last line was finished.
fn buffer_line(edit input: io.Reader) -> Int {
  var searched = 0
  while input.fill(searched + 1) > searched {
    if input.buffered()[searched..].find('\n') is some(at) { return searched + at + 1 }
    searched = input.buffered().size
  }

  searched
}

// Passes on each line, with its ending, and its number.
fn split_lines(take input: io.Reader, handle: fn([u8], Int) fails LineError) {
  var number = 0
  while input.fill(1) > 0 {
    size = buffer_line(edit input)
    number += 1
    handle(input.buffered()[..size], number) catch error { fail BadLine { number, error } }

    input.skip(size)
  }
}

// Returns none for a pipe or a terminal, whose size and time say nothing of what was read.
fn version_of(file: read io.File?) -> Version? {
  // Standard input can't be opened as a file if it's been partly read, or is open for writing too.
  stat = if file is some(opened) { opened.stat() } else { try io.stat("/dev/stdin") }
  if stat.kind == :file { Version { size: stat.size, modified: stat.modified } } else { none }
}

// Passes on the lines of a file or of standard input, and fails if that changed meanwhile.
pub fn read_lines(path: Path?, handle: fn([u8], Int) fails LineError) {
  // It succeeds only if the input had the same version before the first read and after the last.
  claim before io.Reader.fill(_, _) { version_of returned _ }
  claim if succeeds {
    after io.Reader.fill(_, _) returned _ { version_of returned _ }
  }

  claim if succeeds {
    every version_of(_) returned one {
      every version_of(_) returned other { one == other }
    }
  }

  file = if path is some(named) { some(io.open(named)) } else { io.open_stdin() }
  version = version_of(file)
  input = if file is some(opened) { opened.reader() } else { io.stdin() }
  split_lines(input, handle) catch failure {
    // A change can make a bad line, or end the file early.
    if version_of(file) != version { fail InputChanged {} }
    fail failure
  }

  if version_of(file) != version { fail InputChanged {} }
}
