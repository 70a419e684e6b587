// Exports that change while they're read. These tests run the real main, on a simulated machine.
import file_details
import io
import system { FileTime }
import server/scenarios { CommandResult, run_command, write_file }
import ./helpers { StoreFiles, failure, on_disk, run_disturbed, store_files, succeed, with_store }

fn milking(day: Int, value: Str) -> Text {
  List.filled_by(300, i => "cow-{1000 + i} 2026-01-0{day}T06:00:00Z {value}\n").join("")
}

// What may become of January 1's export, which was last modified at time 1. With no new time, it
// gets the one that the disk gives it.
table Rewrite     | contents: Text                            | modified: Int? {
  overwritten     | milking(2, "29.75")                       | 2
  overwritten_now | milking(2, "29.75")                       | none
  misaligned      | " " + milking(2, "29.75")[..10_499]       | 2
  touched         | milking(1, "11.25")                       | 2
  backdated       | milking(2, "29.75")                       | 0
  grown           | milking(1, "11.25") + milking(2, "29.75") | 1
  cut             | milking(1, "11.25")[..7000]               | 1
  emptied         | ""                                        | 1
}

fn write_export(path: Str, contents: Str, modified: Int?) {
  write_file(path, contents)
  time = FileTime.from_seconds(modified else return)
  on_disk(() => file_details.set_times("./{path}", time, time))
}

fn Rewrite.carry_out(self, is_moved_in: Bool) {
  write_export(if is_moved_in { "next" } else { "in" }, @contents, @modified)
  if is_moved_in { on_disk(() => io.rename("next", "in")) }
}

// What a command said, and the files that it left.
type Outcome = (CommandResult, StoreFiles)

fn start_again() {
  on_disk(() => io.remove_tree("db"))
  _ = succeed("init db")
  write_export("in", milking(1, "11.25"), 1)
}

test "wherever an export changes, one version is taken whole or it's refused as changed"
    with scenarios {
  set_time_limit(120s)
  (rewrite, is_moved_in) = (each(Rewrite.all), each(false, true))
  command = each("add db in", "merge db in --replace")
  with_store("", () => {
    refused =
      (failure(3, "the input changed while it was read, so nothing was stored"), store_files("db"))
    start_again()
    as_it_was = (run_command(command), store_files("db"))
    expect succeed("read db cow-1113").stdout == "2026-01-01T06:00:00Z 11.25\n"
    start_again()
    rewrite.carry_out(is_moved_in)
    as_it_became = (run_command(command), store_files("db"))
    if rewrite.contents == milking(2, "29.75") {
      expect succeed("read db cow-1113").stdout == "2026-01-02T06:00:00Z 29.75\n"
    }

    // The change comes before the export is read, then while it is, and then afterward.
    var outcomes = List<Outcome>()
    for n in 1..1000 {
      start_again()
      outcome = run_disturbed(command, n, () => rewrite.carry_out(is_moved_in)) else break
      outcomes.push((outcome, store_files("db")))
    }

    var expected: List<Outcome> = [as_it_became, as_it_was]
    if not is_moved_in { expected.insert(1, refused) }
    expected.dedup()
    outcomes.dedup()
    expect outcomes == expected
  })
}
