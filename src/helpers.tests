import io
import sim
import time
import server/scenarios { CommandResult, main_host, run_command, write_file }
import ./layout { Cells, Span, page_cells }
import ./main

pub fn span(start: Cells, size: Cells) -> Span { Span { start, size } }

pub fn pages(first: Int, count: Int) -> Span {
  Span { start: first * page_cells, size: count * page_cells }
}

// A series' readings are numbered from 0, and there are three a day. Each value is unique to its
// series and its number, so a reading in the wrong place is noticed.
fn reading(name: Str, number: Int) -> Text {
  taken_at = Moment.from_seconds(1_577_836_800) + 8h * number  // from the start of 2020
  "{time.Timestamp.of(taken_at)} {Int(name[0]) * 1_000_000 + number}\n"
}

// Returns the input that adds these readings.
pub fn lines(name: Str, from: Int, to: Int) -> Text {
  var text = ""
  for number in from..to { text.add("{name} {reading(name, number)}") }
  text
}

// Returns what `read` prints for a series' first readings.
pub fn history(name: Str, count: Int) -> Text {
  var text = ""
  for number in 0..count { text.add(reading(name, number)) }
  text
}

pub fn succeed(arguments: Str, input: Str = "") -> CommandResult {
  outcome = run_command(arguments, input: input)
  expect outcome.exit_code == 0
  outcome
}

pub fn add_lines(input: Str) { _ = succeed("add db", input) }

pub fn failure(exit_code: Int, message: Str) -> CommandResult {
  CommandResult { exit_code, stderr: "histories: {message}\n" }
}

pub fn with_store(options: Str, scene: fn()) {
  scenarios.run(main.main, autostart: false, () => {
    _ = succeed("init db {options}")
    scene()
  })
}

// The folder of the store that most tests use, for those that call its functions directly.
pub fn db() -> io.Folder { io.Folder.open_or_create("db") }

// Unlike `read_file_bytes`, this finds a file by any of its links.
fn contents_of(folder: Str, name: Str) -> List<u8> {
  main_host().run_function(() => io.read("./{folder}/{name}") catch error { panic("{error}") })
}

pub data StoreFiles { catalog: List<u8>, pages: List<u8> }

pub fn store_files(folder: Str) -> StoreFiles {
  StoreFiles { catalog: contents_of(folder, "catalog"), pages: contents_of(folder, "pages") }
}

// Damages one of the files of the store `db`.
pub fn flip_bit(name: Str, at: Int) {
  var contents = contents_of("db", name)
  contents[at] ^= 1
  write_file("db/{name}", contents)
}

pub const disk_error = "\"db/pages\": the system reported an error"

// Runs a command while the disk fails these calls, as in `Disk.read_at, 1` for its first read.
pub fn run_failing(arguments: Str, calls: [Text]) -> CommandResult {
  if calls.is_empty() { return run_command(arguments) }
  faults = calls.map(call => "error({call}, failed(other))").join(", ")
  simulate(replay: faults, () => run_command(arguments))
}

// Does something to the machine's files, as another program would.
pub fn on_disk(change: fn() fails io.Error) {
  main_host().run_function(() => change() catch error { panic("{error}") })
}

// Runs a command, and has another program act just before its nth file operation. Returns none if
// it ends before that.
pub fn run_disturbed(arguments: Str, n: Int, disturb: concurrent fn()) -> CommandResult? {
  (outcome, disturbed) =
    sim.pause_at_file_operation(n, 1m, () => run_command(arguments), _ => disturb())
  if disturbed is none { none } else { outcome }
}
