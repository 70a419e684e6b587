// Exports that change while they're read. These tests run the real main, on a simulated machine.
import server/scenarios { run_command, write_file }
import ./helpers { run_disturbed, with_store }

fn milking(day: Int, value: Str) -> Text {
  List.filled_by(300, i => "cow-{1000 + i} 2026-01-0{day}T06:00:00Z {value}\n").join("")
}

test "an export that's overwritten while it's read isn't stored as a mixture" with scenarios {
  with_store("", () => {
    write_file("in", milking(1, "11.25"))
    _ = run_disturbed("add db in", each(1..=12), () => write_file("in", milking(2, "29.75")))
    found = run_command("read db cow-1113").stdout
    expect found is "" | "2026-01-01T06:00:00Z 11.25\n" | "2026-01-02T06:00:00Z 29.75\n"
  })
}
