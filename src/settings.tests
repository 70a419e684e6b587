// These tests run `set` through the real main, on a simulated machine.
import server/scenarios { CommandResult, run_command }
import ./helpers { add_lines, failure, flip_bit, history, lines, store_files, succeed, with_store }

const saved = CommandResult { stderr: "saved the settings\n" }

fn shown_settings() -> Text { succeed("stats db").stdout.lines()[..3].join(" ") }

test "set replaces the settings that it's given, and they apply at once" with scenarios {
  with_store("--reserve-days 90 --idle-days 10", () => {
    add_lines("bella 2026-01-01T06:00:00Z 11.5\ndaisy 2026-02-15T06:00:00Z 9\n")
    expect run_command("set db --idle-days 46 --max-runs 6") == saved
    expect run_command("set db --idle-days 5 --reserve-days 0").exit_code == 2
    expect run_command("set db").exit_code == 2
    expect succeed("stats db").stdout.replace("\n", " ")
      == "max-runs 6 reserve-days 90 idle-days 46 series 2 idle-series 0 readings 2 runs 2 "
        + "most-runs 1 pages 1 shared-pages 1 used-pages 0 reserved-pages 0 free-pages 0 "
        + "reclaimable-pages 0 "

    expect run_command("set db --idle-days=45 --reserve-days=90 --max-runs=3") == saved
    expect succeed("list db").stdout == """
      bella idle readings=1 last=2026-01-01T06:00:00Z pages=0:0 reserved=0
      daisy active readings=1 last=2026-02-15T06:00:00Z pages=0:1 reserved=0

      """
  })
}

test "a setting that's left out keeps its value, and a default can be given" with scenarios {
  (option, expected) = each(
    ("--max-runs 4", "max-runs 4 reserve-days 8 idle-days 9"),
    ("--reserve-days 180", "max-runs 7 reserve-days 180 idle-days 9"),
    ("--idle-days 30", "max-runs 7 reserve-days 8 idle-days 30"),
    ("--idle-days 9", "max-runs 7 reserve-days 8 idle-days 9"),
  )
  with_store("--max-runs 7 --reserve-days 8 --idle-days 9", () => {
    expect run_command("set db {option}") == saved
    expect shown_settings() == expected
  })
}

test "set refuses the values that init does, and then changes nothing" with scenarios {
  option = each("--max-runs", "--reserve-days", "--idle-days")
  value = each("0", "-1", "1.5", "soon", "", "9223372036854775808")
  with_store("", () => {
    before = store_files("db")
    refusal = run_command("set db --max-runs 2 --idle-days 2 {option}={value}")
    expect refusal.exit_code == 2 and refusal.stdout == "" and refusal.stderr.contains(option)
    expect refusal.stderr.lines()[0]
      == run_command("init other {option}={value}").stderr.lines()[0].replace("init", "set")
    expect store_files("db") == before
  })
}

test "set needs an option, whether or not there's a store" with scenarios {
  with_store("", () => {
    refusal = run_command(each("set db", "set other"))
    expect refusal.exit_code == 2 and refusal.stderr.contains("give at least one of --max-runs")
  })
}

test "the largest values work" with scenarios {
  most = Int.max_value()
  with_store("", () => {
    add_lines(lines("a", 0, 100) + lines("b", 0, 100))
    _ = succeed("set db --max-runs {most} --reserve-days {most} --idle-days {most}")
    add_lines(lines("a", 100, 600))
    expect succeed("read db a").stdout == history("a", 600)
    expect succeed("stats db").stdout.contains("\nidle-series 0\n")
  })
}

test "a new reserve-days sizes later reservations, and not those that are made" with scenarios {
  with_store("", () => {
    add_lines(lines("a", 0, 600))
    before = succeed("list db").stdout
    _ = succeed("set db --reserve-days 1")
    expect succeed("list db").stdout == before and before.ends_with("pages=0-4 reserved=2\n")
    add_lines(lines("b", 0, 600))
    expect succeed("list db").stdout.ends_with("pages=5-7 reserved=0\n")
  })
}

test "a new idle-days decides which reservations a later batch takes back" with scenarios {
  (days, pages) = each((10, "pages=0-2 reserved=0"), (41, "pages=0-4 reserved=2"))
  with_store("--idle-days {each(10, 41)}", () => {
    add_lines(lines("a", 0, 600))
    _ = succeed("set db --idle-days {days}")
    add_lines(lines("b", 620, 720))  // This ends 40 days after a does.
    expect succeed("list db").stdout.lines()[0].ends_with(pages)

    // It's active again, but what was taken back isn't returned.
    _ = succeed("set db --idle-days 41")
    expect succeed("list db").stdout.lines()[0]
      == "a active readings=600 last=2020-07-18T16:00:00Z {pages}"
  })
}

// Gives a and b three runs each, and c two.
fn add_in_turns() {
  add_lines(lines("a", 0, 250) + lines("b", 0, 250) + lines("c", 0, 250))
  add_lines(lines("a", 250, 500) + lines("b", 250, 500) + lines("c", 250, 500))
  add_lines(lines("a", 500, 750) + lines("b", 500, 750))
}

test "a lower max-runs moves just the series that have more, and later batches keep to it"
    with scenarios {
  with_store("--reserve-days 1", () => {
    add_in_turns()
    expect run_command("set db --max-runs 3") == saved
    expect run_command("set db --max-runs 2")
      == CommandResult { stderr: "saved the settings, made 2 moves\n" }
    expect succeed("list db").stdout == """
      a active readings=750 last=2020-09-06T16:00:00Z pages=8-10 reserved=0
      b active readings=750 last=2020-09-06T16:00:00Z pages=11-13 reserved=0
      c idle readings=500 last=2020-06-15T08:00:00Z pages=2,5 reserved=0

      """
    expect run_command("read db a")
      == CommandResult { stdout: history("a", 750), stderr: "750 readings, 0 jumps\n" }

    // This needs more than the two pages that are free behind its last run.
    expect succeed("add db", lines("c", 500, 1100)).stderr.ends_with("made 1 move\n")
    expect succeed("read db c").stdout == history("c", 1100)
  })
}

test "a damaged series is moved like any other, and stays damaged" with scenarios {
  with_store("--reserve-days 1", () => {
    add_in_turns()
    flip_bit("pages", each(0, 3 * 4096, 6 * 4096))
    expect succeed("set db --max-runs 1").stderr == "saved the settings, made 3 moves\n"
    expect run_command("check db")
      == CommandResult { ..failure(4, "found damage in 1 series"), stdout: "a\n" }
    expect succeed("read db b").stdout == history("b", 750)
  })
}
