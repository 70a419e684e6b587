// These tests run the real main on a simulated machine.
import server/scenarios { CommandResult, remove_file, run_command, write_file }
import ./helpers {
  add_lines, db, disk_error, failure, flip_bit, history, lines, run_failing, store_files, succeed,
  with_store,
}

const store_commands: List<Text> = [
  "set db --idle-days 9",
  "add db",
  "merge db",
  "read db a",
  "list db",
  "stats db",
  "check db",
]

test "readings from a file and from standard input read back in order" with scenarios {
  with_store("", () => {
    write_file("in", "bella 2026-01-01T06:00:00Z 11.5\ndaisy 2026-01-01T06:10:00Z 9\n")
    expect run_command("add db in")
      == CommandResult { stderr: "added 2 readings to 2 series, started 2 runs\n" }
    add_lines("bella 2026-01-01T19:00:00+01:00 -1e3\n")
    expect run_command("read db bella") == CommandResult {
      stdout: "2026-01-01T06:00:00Z 11.5\n2026-01-01T18:00:00Z -1000\n",
      stderr: "2 readings, 0 jumps\n",
    }
  })
}

test "files that begin with a byte-order mark can be joined into one batch" with scenarios {
  with_store("", () => {
    add_lines("\u{feff}{lines("a", 0, 2)}\u{feff}{lines("a", 2, 4)}")
    expect succeed("read db a").stdout == history("a", 4)
  })
}

// A file as some program might export it, with readings of one series.
data Export { has_mark: Bool, has_crlf: Bool, has_blank_line: Bool, is_of_b: Bool, count: Few }
type Few = Int where 0 <= it <= 2
type Exports = List<Export> where it.size <= 4

fn Export.contents(self, from: Int) -> Text {
  var text = if @has_mark { "\u{feff}" } else { "" }
  if @has_blank_line { text.add("\n") }
  text.add(lines(if @is_of_b { "b" } else { "a" }, from, from + @count))
  if @has_crlf { text.replace("\n", "\r\n") } else { text }
}

test "joined files add the same readings as they do one at a time" (exports: Exports)
    with scenarios {
  with_store("", () => {
    _ = succeed("init apart")
    var joined = ""
    for i, export in exports {
      _ = succeed("add apart", export.contents(2 * i))
      joined.add(export.contents(2 * i))
    }

    add_lines(joined)
    for name in ["a", "b"] {
      expect run_command("read db {name}") == run_command("read apart {name}")
    }
  })
}

test "each further run costs a jump, until a move joins them" with scenarios {
  with_store("--max-runs 3 --reserve-days 1", () => {
    for round, jumps in ["0 jumps", "1 jump", "2 jumps", "0 jumps"] {
      (from, to) = (round * 256, round * 256 + 250)
      add_lines(lines("a", max(from - 6, 0), to) + lines("b", max(from - 6, 0), to))
      expect run_command("read db a") == CommandResult {
        stdout: history("a", to),
        stderr: "{to.with_commas()} readings, {jumps}\n",
      }
    }
  })
}

// Three readings a day from the start of 2026, as `read` prints them.
fn milkings(from: Int, to: Int) -> List<Text> {
  List.filled_by(to - from, i => {
    taken_at = Moment.from_seconds(1_767_225_600) + 8h * (from + i)
    "{time.Timestamp.of(taken_at)} {8 + (from + i) % 7}.5\n"
  })
}

fn export_of(name: Str, from: Int, to: Int) -> Text {
  milkings(from, to).map(reading => "{name} {reading}").join("")
}

test "a second run costs a jump until set moves it, and an odd name, time and value read back"
    with scenarios {
  with_store("--reserve-days 1", () => {
    odd = "-7 2026-03-25T02:00:00.123456+02:00 -0\n"
    write_file("export", export_of("bella", 0, 250) + export_of("daisy", 0, 250) + odd)
    expect run_command("add db export")
      == CommandResult { stderr: "added 501 readings to 3 series, started 3 runs\n" }
    expect run_command("add db", input: export_of("bella", 250, 260))
      == CommandResult { stderr: "added 10 readings to 1 series, started 1 run\n" }
    expect run_command("read db bella")
      == CommandResult { stdout: milkings(0, 260).join(""), stderr: "260 readings, 1 jump\n" }

    expect run_command("set db --max-runs 1")
      == CommandResult { stderr: "saved the settings, made 1 move\n" }
    expect succeed("list db").stdout == """
      -7 active readings=1 last=2026-03-25T00:00:00.123456Z pages=2:0 reserved=0
      bella active readings=260 last=2026-03-28T08:00:00Z pages=4-5 reserved=0
      daisy active readings=250 last=2026-03-25T00:00:00Z pages=1 reserved=0

      """
    expect run_command("read db -- -7")
      == CommandResult { stdout: "2026-03-25T00:00:00.123456Z 0\n", stderr: "1 reading, 0 jumps\n" }
    expect run_command("check db") == CommandResult { stderr: "every series is intact\n" }
  })
}

test "list and stats show an idle reservation, until a batch takes it" with scenarios {
  with_store("", () => {
    add_lines(lines("c", 0, 3) + lines("b", 0, 3) + lines("a", 0, 600))
    add_lines(lines("b", 700, 701))
    expect succeed("list db").stdout == """
      a idle readings=600 last=2020-07-18T16:00:00Z pages=1-5 reserved=2
      b active readings=4 last=2020-08-21T08:00:00Z pages=0:1 reserved=0
      c idle readings=3 last=2020-01-01T16:00:00Z pages=0:0 reserved=0

      """
    expect succeed("stats db").stdout.replace("\n", " ")
      == "max-runs 4 reserve-days 180 idle-days 30 series 3 idle-series 2 readings 607 runs 3 "
        + "most-runs 1 pages 6 shared-pages 1 used-pages 3 reserved-pages 2 free-pages 0 "
        + "reclaimable-pages 2 "

    expect succeed("add db", lines("b", 701, 750)).stderr
      == "added 49 readings to 1 series, made 1 move, reclaimed 2 pages\n"
    expect succeed("list db").stdout.contains("pages=1-3 reserved=0\nb active readings=53")
    expect succeed("stats db").stdout.contains("\npages 6\n")
  })
}

test "an empty store has nothing to list, and an empty batch is allowed" with scenarios {
  with_store("", () => {
    expect run_command("add db") == CommandResult { stderr: "added 0 readings to 0 series\n" }
    expect run_command("list db") == CommandResult {}
    expect succeed("stats db").stdout.contains("\npages 0\n")
  })
}

test "a batch with a bad or a late line adds nothing" with scenarios {
  with_store("", () => {
    add_lines(lines("a", 0, 2))
    expect run_command("add db", input: lines("b", 0, 1) + "a soon 1\n")
      == failure(1, "line 2: expected a time such as 2026-03-01T06:30:00Z")
    expect run_command("add db", input: lines("b", 0, 1) + lines("a", 1, 3))
      == failure(1, "a already has readings up to 2020-01-01T08:00:00Z, so nothing was added")
    expect run_command("read db a").stdout == history("a", 2)
    expect run_command("read db b") == failure(1, "there's no series named b")
  })
}

test "init leaves an existing store alone, even if its catalog is lost" with scenarios {
  with_store("", () => {
    expect run_command("init db") == failure(1, "that folder already has a store's files")
    add_lines(lines("a", 0, 1))
    remove_file("db/catalog")
    expect run_command("list db") == failure(4, "the catalog is damaged or missing")
    expect run_command("init db") == failure(1, "that folder already has a store's files")
  })
}

test "a wrong command line, store or file has its own exit code" with scenarios {
  with_store("", () => {
    expect run_command("init other --max-runs 0").exit_code == 2
    expect run_command(each("add other", "merge other", "read other a", "set other --idle-days 9"))
      == failure(1, "there's no store in that folder; make one with init")
    expect run_command(each("add db x", "merge db x"))
      == failure(3, "\"x\": no such file or folder")
  })
}

test "every command treats a path that ends in /. as the folder itself" with scenarios {
  path = each("db/.", "./db/./.", "db/./", "db//.", "/here/db/.")
  scenarios.run(main, autostart: false, () => {
    for command in ["init db", "init db"] + store_commands {
      input = lines("a", 0, 2)
      expect run_command(command.replace(" db", " {path}"), input: input)
        == run_command(command.replace(" db", " twin"), input: input)
      expect store_files("db") == store_files("twin")
    }

    expect succeed("read {path} a").stdout == history("a", 2)
  })
}

test "a damaged series is never printed, even after a move, and the others still read"
    with scenarios {
  with_store("", () => {
    add_lines(lines("a", 0, 2) + lines("b", 0, 2))
    expect run_command("check db") == CommandResult { stderr: "every series is intact\n" }
    flip_bit("pages", each(0, 15, 31))
    if each(false, true) { add_lines(lines("a", 2, 100)) }
    expect run_command("read db a") == failure(4, "the series a is damaged")
    expect succeed("read db b").stdout == history("b", 2)
    expect run_command("check db")
      == CommandResult { ..failure(4, "found damage in 1 series"), stdout: "a\n" }
  })
}

test "damage anywhere in the catalog stops every command" (position: u16, cut: Bool)
    with scenarios {
  with_store("", () => {
    add_lines(lines("a", 0, 40))
    catalog = store_files("db").catalog
    at = Int(position) % catalog.size
    if cut { write_file("db/catalog", catalog[..at]) } else { flip_bit("catalog", at) }
    for command in store_commands {
      expect run_command(command) == failure(4, "the catalog is damaged or missing")
    }
  })
}

test "a file of pages that was cut short isn't added to, and what's left still reads"
    with scenarios {
  with_store("", () => {
    add_lines(lines("a", 0, 2) + lines("b", 0, 40))
    write_file("db/pages", store_files("db").pages[..4100])
    expect succeed("read db a").stdout == history("a", 2)
    expect run_command("read db b") == failure(4, "the series b is damaged")
    cut_short = "the file of pages has been cut short"
    expect run_command(each("add db", "merge db", "set db --idle-days 9")) == failure(4, cut_short)
    expect run_command("check db")
      == CommandResult { ..failure(4, "{cut_short}; found damage in 1 series"), stdout: "b\n" }
  })
}

test "a store that has lost its file of pages is damaged" with scenarios {
  with_store("", () => {
    add_lines(lines("a", 0, 2))
    remove_file("db/pages")
    for command in store_commands {
      expect run_command(command) == failure(4, "the file of pages is missing")
    }
  })
}

data Harm { flipped_at: u16?, cut_at: u16?, is_removed: Bool }

test "whatever the damage, check exits with 4 and names just the series that can't be read" (
  harm: Harm,
) with scenarios {
  counts = [("a", 2), ("b", 300), ("c", 30), ("d", 100)]
  with_store("", () => {
    for (name, count) in counts { add_lines(lines(name, 0, count)) }
    size = store_files("db").pages.size
    if harm.flipped_at is some(at) { flip_bit("pages", Int(at) % size) }
    if harm.cut_at is some(at) {
      write_file("db/pages", store_files("db").pages[..Int(at) % size])
    }

    if harm.is_removed { remove_file("db/pages") }

    var unreadable = ""
    for (name, count) in counts {
      found = run_command("read db {name}")
      if found.exit_code != 0 { unreadable.add("{name}\n") }
      expect (found.exit_code, found.stdout) == (0, history(name, count))
        or (found.exit_code, found.stdout) == (4, "")
    }

    // A store that has lost the whole file can't be opened, so only that is reported.
    checked = run_command("check db")
    expect checked.stdout == if harm.is_removed { "" } else { unreadable }
    expect checked.exit_code == if unreadable == "" and harm.cut_at is none { 0 } else { 4 }
  })
}

test "a batch that's cut off inside a line stores nothing, and can be sent again" with scenarios {
  with_store("", () => {
    unfinished = failure(1, "line 2: it has no newline, so the input may have been cut off")
    expect run_command(
      "add db",
      input: "bella 2026-01-01T06:00:00Z 11.5\ndaisy 2026-01-01T06:10:00Z 1",
    ) == unfinished
    add_lines("bella 2026-01-01T06:00:00Z 11.5\r\ndaisy 2026-01-01T06:10:00Z 11.25\r\n\u{feff}  ")
    write_file("evening.txt", "bella 2026-01-01T18:00:00Z 10.25\ndaisy 2026-01-01T18:1")
    expect run_command("add db evening.txt") == unfinished
    expect succeed("read db bella").stdout == "2026-01-01T06:00:00Z 11.5\n"
    expect succeed("read db daisy").stdout == "2026-01-01T06:10:00Z 11.25\n"
  })
}

test "a bad line is reported before an unfinished one that follows it" with scenarios {
  with_store("", () => {
    expect run_command("add db", input: "a soon 1\nb 2026")
      == failure(1, "line 1: expected a time such as 2026-03-01T06:30:00Z")
  })
}

test "a line is whole however it's split between reads" with scenarios {
  with_store("", () => {
    adding = scenarios.start_command("add db")
    for byte in "\u{feff}{lines("a", 0, 2)}".replace("\n", "\r\n").bytes {
      adding.type_bytes([byte])
      scenarios.wait(10ms)
    }

    adding.close_input()
    expect adding.wait_for_exit(10s) == 0
    add_lines(" ".repeat(200_000) + lines("a", 2, 4))
    expect succeed("read db a").stdout == history("a", 4)
  })
}

test "wherever the input is cut, add stores all of its whole lines or refuses the last" (
  exports: Exports,
  position: u16,
  is_from_file: Bool,
) with scenarios {
  var whole = ""
  for i, export in exports { whole.add(export.contents(2 * i)) }
  input = whole.bytes[..whole.size - Int(position) % (whole.size + 1)]
  finished = input[..(input.find_last('\n') else -1) + 1]
  is_refused = not input[finished.size..].replace("\u{feff}", "").trim().is_empty()

  with_store("", () => {
    _ = succeed("init expected")
    write_file("in", input)
    found = if is_from_file { run_command("add db in") } else { run_command("add db", input) }
    if is_refused {
      number = finished.count(byte => byte == '\n') + 1
      expect found
        == failure(1, "line {number}: it has no newline, so the input may have been cut off")
    } else {
      expect found.exit_code == 0 and found == run_command("add expected", finished)
    }

    expect store_files("db") == store_files("expected")
  })
}

test "an invisible character doesn't start a second series" with scenarios {
  with_store("", () => {
    add_lines("bella 2026-01-01T06:00:00Z 11.5\ndaisy 2026-01-01T06:10:00Z 11.25\n")
    expect run_command(
      "add db",
      input: "daisy 2026-01-01T18:10:00Z 9\nbella\u{200b} 2026-01-01T18:00:00Z 10.25\n",
    ) == failure(1, "line 2: the series' name has an invisible character")

    // A joiner is allowed, and an accent that's typed two ways makes two series.
    add_lines(
      "\u{feff}ros\u{e9} 2026-01-01T18:20:00Z 7\nrose\u{301} 2026-01-01T18:20:00Z 8\n"
        + "zar\u{200c}gol 2026-01-01T18:30:00Z 9.5\n"
    )
    expect succeed("read db daisy").stdout == "2026-01-01T06:10:00Z 11.25\n"
    expect succeed("list db").stdout == """
      bella active readings=1 last=2026-01-01T06:00:00Z pages=0:0 reserved=0
      daisy active readings=1 last=2026-01-01T06:10:00Z pages=0:1 reserved=0
      rose\u{301} active readings=1 last=2026-01-01T18:20:00Z pages=0:3 reserved=0
      ros\u{e9} active readings=1 last=2026-01-01T18:20:00Z pages=0:2 reserved=0
      zar\u{200c}gol active readings=1 last=2026-01-01T18:30:00Z pages=0:4 reserved=0

      """
  })
}

test "a series that was stored under an invisible name still reads, but takes no lines"
    with scenarios {
  name = "bel{each("\u{ad}", "\u{200b}", "\u{2060}", "\u{feff}")}la"
  with_store("", () => {
    var earlier = Batch.new()
    earlier.add(name, readings.Reading { time: Moment.epoch(), value: 7.0 })
    _ = scenarios.main_host().run_function(() => store.add(db(), earlier))

    expect run_command("add db", input: lines(name, 0, 1))
      == failure(1, "line 1: the series' name has an invisible character")
    expect succeed("list db").stdout.starts_with("{name} active readings=1 ")
    expect succeed("read db {name}").stdout == "1970-01-01T00:00:00Z 7\n"
    _ = succeed("check db")
    flip_bit("pages", 0)
    expect run_command("check db").stdout == "{name}\n"
  })
}

test "check goes on past a series that the disk won't read" with scenarios {
  with_store("", () => {
    add_lines(lines("a", 0, 2) + lines("b", 0, 2) + lines("c", 0, 2))
    flip_bit("pages", 1024)
    expect run_failing("check db", ["Disk.read_at, 1"]) == CommandResult {
      ..failure(4, "found damage in 1 series; couldn't read 1 series: {disk_error}"),
      stdout: "a\nc\n",
    }
  })
}

test "what the disk refuses isn't damage, and still stops read" with scenarios {
  (arguments, call, stdout, message) = each(
    ("check db", "Disk.read_at, 2", "b\n", "couldn't read 1 series: {disk_error}"),
    ("check db", "Disk.size, 1", "", "couldn't read the file's size: {disk_error}"),
    ("read db a", "Disk.read_at, 1", "", "{disk_error}"),
  )
  with_store("", () => {
    add_lines(lines("a", 0, 2) + lines("b", 0, 2))
    expect run_failing(arguments, [call]) == CommandResult { ..failure(3, message), stdout }
  })
}

data Ailment { is_changed: Bool, is_refused: Bool }
data Ailments { series: [Ailment; 4], is_cut_short: Bool, is_size_refused: Bool }

test "whatever the disk refuses, check names just the series that didn't read back intact" (
  ailments: Ailments,
) with scenarios {
  with_store("--reserve-days 1", () => {
    // The file has them out of order, and b in two runs.
    add_lines(lines("b", 0, 250) + lines("d", 0, 2) + lines("c", 0, 2) + lines("a", 0, 2))
    add_lines(lines("b", 250, 300))
    var names = "", damaged = 0, reads = 0, refused = List<Text>()
    for i, (name, first_byte, runs) in [
      ("a", 5120, 1),
      ("b", 0, 2),
      ("c", 4608, 1),
      ("d", 4096, 1),
    ] {
      ailment = ailments.series[i]
      reads += runs
      if ailment.is_changed { flip_bit("pages", first_byte) }
      if ailment.is_refused { refused.push("Disk.read_at, {reads}") }
      if ailment.is_changed and not ailment.is_refused { damaged += 1 }
      if ailment.is_changed or ailment.is_refused { names.add("{name}\n") }
    }

    // The last byte holds no reading, so only the file's size shows this cut.
    contents = store_files("db").pages
    if ailments.is_cut_short { write_file("db/pages", contents[..contents.size - 1]) }
    is_cut_seen = ailments.is_cut_short and not ailments.is_size_refused
    calls = if ailments.is_size_refused { refused + ["Disk.size, 1"] } else { refused }

    checked = run_failing("check db", calls)
    expect checked.stdout == names
    expect checked.exit_code
      == if damaged > 0 or is_cut_seen { 4 } else if calls.is_empty() { 0 } else { 3 }
    expect checked.stderr.contains("found damage in {damaged} series") == (damaged > 0)
    expect checked.stderr.contains("couldn't read {refused.size} series") == (refused.size > 0)
    expect checked.stderr.contains("has been cut short") == is_cut_seen
    expect checked.stderr.contains(disk_error) == (calls.size > 0)
  })
}
