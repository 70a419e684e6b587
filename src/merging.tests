// These tests run `merge` through the real main, on a simulated machine.
import time
import server/scenarios { CommandResult, run_command, write_file }
import ./helpers {
  add_lines, disk_error, failure, flip_bit, history, lines, run_failing, store_files, succeed,
  with_store,
}

fn conflict(line_number: Int, reading: Str, stored: Str, given: Str) -> CommandResult {
  failure(
    1,
    "line {line_number}: conflict: {reading} is {stored} in the store and {given} here, "
      + "so nothing was merged",
  )
}

fn disagreement(line_number: Int) -> CommandResult {
  failure(
    1,
    "line {line_number}: it's in conflict with an earlier line for the same series and time",
  )
}

test "late, repeated and corrected readings are merged" with scenarios {
  with_store("", () => {
    export = """
      bella 2026-01-02T06:00:00Z 120
      daisy 2026-01-01T06:10:00Z 0
      bella 2026-01-01T06:00:00Z 11.5

      bella 2026-01-01T07:00:00+01:00 11.50
      dasy 2026-03-01T18:10:00Z 9
      bella 2026-01-01T12:00:00Z 8

      """
    expect run_command("merge db", input: export)
      == CommandResult { stderr: "added 5, replaced 0, withdrew 0, skipped 1, started 3 runs\n" }
    expect run_command(
      "merge db",
      input: "bella 2026-01-03T06:00:00Z 13\nbella 2026-01-02T06:00:00Z 12\n",
    ) == conflict(2, "bella at 2026-01-02T06:00:00Z", "120", "12")

    withdrawals = """
      dasy 2026-03-01T18:10:00Z -
      rosie 2026-01-01T06:20:00Z -
      daisy 2026-01-01T06:10:00Z -0

      """
    expect run_command("merge db --replace", input: withdrawals)
      == CommandResult { stderr: "added 0, replaced 0, withdrew 1, skipped 2\n" }
    expect succeed("list db").stdout == """
      bella active readings=3 last=2026-01-02T06:00:00Z pages=0:0 reserved=0
      daisy active readings=1 last=2026-01-01T06:10:00Z pages=0:1 reserved=0

      """

    contradiction = """
      bella 2026-01-04T06:00:00Z 14
      bella 2026-01-02T06:00:00Z -
      bella 2026-01-02T06:00:00Z 12

      """
    expect run_command("merge db --replace", input: contradiction) == disagreement(3)

    fixes = """
      bella 2026-01-02T06:00:00Z 12
      bella 2026-01-01T18:00:00Z 10.25
      bella 2026-01-01T12:00:00Z -
      daisy 2026-01-01T12:00:00Z 8
      bella 2025-12-31T18:00:00Z 9.75
      bella 2026-01-01T06:00:00Z 11.5
      bella 2026-01-02T06:00:00Z 12.0

      """
    write_file("fixes.txt", fixes)
    expect run_command("merge db fixes.txt --replace")
      == CommandResult { stderr: "added 3, replaced 1, withdrew 1, skipped 2, made 1 move\n" }
    expect succeed("read db bella").stdout == """
      2025-12-31T18:00:00Z 9.75
      2026-01-01T06:00:00Z 11.5
      2026-01-01T18:00:00Z 10.25
      2026-01-02T06:00:00Z 12

      """
  })
}

test "a bad line is reported first, then damage, and then the first conflict" with scenarios {
  conflicts = lines("a", 2, 3)
    + "b 2020-01-01T08:00:00Z 1\na 2020-01-01T00:00:00Z 2\nb 2020-01-01T00:00:00Z 3\n"
  damaged = lines("c", 1, 2)
  (more, expected) = each(
    ("", conflict(2, "b at 2020-01-01T08:00:00Z", "98000001", "1")),
    (damaged, failure(4, "the series c is damaged")),
    (damaged + "a 2020-01-01T00:00:00Z 4\na soon 1\n", disagreement(6)),
    (damaged + "d 2020-01-01T00:00:00Z -\n", failure(1, "line 6: expected a number as the value")),
    ("d 9999-01-01T00:00:00Z 1\n", failure(1, "line 5: the time is more than a day in the future")),
  )
  with_store("", () => {
    add_lines(lines("a", 0, 2) + lines("b", 0, 2) + lines("c", 0, 2))
    flip_bit("pages", 1024)
    before = store_files("db")
    expect run_command("merge db", input: conflicts + more) == expected
    expect store_files("db") == before
  })
}

test "a negative value that's cut off after its sign withdraws nothing" with scenarios {
  with_store("", () => {
    add_lines(lines("a", 0, 1))
    expect run_command("merge db --replace", input: "a 2020-01-01T00:00:00Z -")
      == failure(1, "line 1: it has no newline, so the input may have been cut off")
    expect succeed("read db a").stdout == history("a", 1)
  })
}

test "a damaged series takes only later readings, and stays damaged" with scenarios {
  with_store("", () => {
    add_lines(lines("a", 1, 3) + lines("b", 1, 3))
    flip_bit("pages", each(0, 15, 31))
    for line in [lines("a", 0, 1), lines("a", 2, 4), "a 2020-01-01T09:00:00Z -\n"] {
      expect run_command("merge db --replace", input: line) == failure(4, "the series a is damaged")
    }

    later = lines("a", 4, each(5, 100)) + lines("a", 3, 4) + "a 2020-01-01T17:00:00Z -\n"
    _ = succeed("merge db --replace", later + lines("b", 0, 1))
    expect run_command("check db").stdout == "a\n"
    expect succeed("read db b").stdout == history("b", 3)
  })
}

test "a series that was cut off with the file is named as damaged" with scenarios {
  with_store("", () => {
    add_lines(lines("a", 1, 3))
    write_file("db/pages", store_files("db").pages[..20])
    expect run_command("merge db", input: lines("a", 0, 1)) == failure(4, "the series a is damaged")
  })
}

test "a read that the disk refuses stops a merge, but isn't damage" with scenarios {
  with_store("", () => {
    add_lines(lines("a", 0, 2))
    write_file("in", lines("a", 1, 3))
    expect run_failing("merge db in", ["Disk.read_at, 1"]) == failure(3, disk_error)
    expect succeed("read db a").stdout == history("a", 2)
  })
}

test "withdrawing a mistyped year makes the herd active again, but not a cow that was sold"
    with scenarios {
  with_store("", () => {
    add_lines(lines("sold", 0, 3) + lines("a", 300, 303) + lines("b", 300, 303))
    add_lines("b 2021-04-11T00:00:00Z 7\n")
    expect succeed("stats db").stdout.contains("\nidle-series 2\n")
    _ = succeed(
      "merge db --replace",
      "b 2021-04-11T00:00:00Z -\nb 2020-04-11T00:00:00Z 7\nsold 2020-01-01T00:00:00Z 1\n",
    )
    expect succeed("list db").stdout == """
      a active readings=3 last=2020-04-10T16:00:00Z pages=0:1 reserved=0
      b active readings=4 last=2020-04-11T00:00:00Z pages=0:3 reserved=0
      sold idle readings=3 last=2020-01-01T16:00:00Z pages=0:4 reserved=0

      """
    add_lines(lines("a", 303, 394))
    expect succeed("list db").stdout.contains("b idle")
  })
}

test "a skipped line doesn't even decide which series is placed first" with scenarios {
  with_store("", () => {
    _ = succeed(
      "merge db --replace",
      "b 2019-01-01T00:00:00Z -\n" + lines("a", 0, 1) + lines("b", 0, 1),
    )
    expect succeed("list db").stdout.contains("pages=0:0 reserved=0\nb ")
  })
}

test "a reading that was stored while the machine's clock was a year fast can be withdrawn"
    with scenarios {
  with_store("", () => {
    today = Clock.now()
    next_year = "bella {time.Timestamp.of(today + 24h * 365)}"
    add_lines("bella {time.Timestamp.of(today - 2h)} 11\ndaisy {time.Timestamp.of(today - 2h)} 9\n")
    before = succeed("list db").stdout
    scenarios.move_clock(24h * 365)
    add_lines("{next_year} 12\n")
    scenarios.move_clock(24h * -365)
    expect succeed("list db").stdout.contains("daisy idle")

    expect run_command("merge db --replace", input: "{next_year} -\n")
      == CommandResult { stderr: "added 0, replaced 0, withdrew 1, skipped 0, made 1 move\n" }
    expect succeed("list db").stdout == before.replace("pages=0:0", "pages=0:2")
    add_lines("bella {time.Timestamp.of(today)} 12\n")
  })
}

test "only a withdrawal may be in the future, and only with --replace" with scenarios {
  in_future = "the time is more than a day in the future"
  with_store("", () => {
    add_lines("bella 2026-01-01T06:00:00Z 11.5\ndaisy 2026-01-01T06:10:00Z 9\n")
    expect run_command(
      "merge db --replace",
      input: "bella 2999-01-01T06:00:00Z -\nrosie 9999-12-31T23:59:59Z -\ndaisy 2026-01-01T18:10:00Z 9.5\n",
    ) == CommandResult { stderr: "added 1, replaced 0, withdrew 0, skipped 2\n" }

    before = store_files("db")
    expect run_command(
      "merge db --replace",
      input: "bella 2026-01-01T06:00:00Z -\nbella 2999-01-01T06:00:00Z {each("12", "x")}\n",
    ) == failure(1, "line 2: {in_future}")
    expect run_command(each("merge db", "add db"), input: "bella 2999-01-01T06:00:00Z -\n")
      == failure(1, "line 1: {in_future}")
    expect store_files("db") == before
  })
}
