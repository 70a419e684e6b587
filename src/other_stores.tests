// A command never harms another store. These tests run the real main, on a simulated machine.
import io
import server/scenarios { run_command, write_file }
import ./helpers { add_lines, history, lines, on_disk, run_disturbed, succeed, with_store }

test "a store that's restored during a batch keeps its readings" with scenarios {
  with_store("", () => {
    add_lines(lines("bella", 0, 1))
    _ = succeed("init new")
    _ = succeed("add new", lines("daisy", 0, 1))
    write_file("in", lines("bella", 1, 2))
    added = run_disturbed("add db in", each(1..=30), () => on_disk(() => {
      io.rename("db", "old")
      io.rename("new", "db")
    })) else return

    expect run_command("read db daisy").stdout == history("daisy", 1)
    expect added.exit_code == 0
    expect run_command("read old bella").stdout == history("bella", 2)
      or run_command("read db bella").stdout == lines("bella", 1, 2).replace("bella ", "")
  })
}
