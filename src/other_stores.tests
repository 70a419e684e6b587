// A command never harms another store. These tests run the real main, on a simulated machine.
import file_details
import io
import server/scenarios { main_host, run_command, write_file }
import ./helpers {
  StoreFiles, failure, history, lines, on_disk, run_disturbed, store_files, succeed, with_store,
}

// Returns none if the folder has neither of a store's files.
fn store_files_if_any(folder: Str) -> StoreFiles? {
  has_either =
    ["catalog", "pages"].any(name => main_host().run_function(() => io.exists("./{folder}/{name}")))
  if has_either { store_files(folder) } else { none }
}

// Makes a folder with just these files, in place of any that has its name.
fn lay_out(folder: Str, files: StoreFiles?) {
  on_disk(() => {
    io.remove_tree("./{folder}")
    io.make_folders("./{folder}")
  })

  store = files else return
  write_file("{folder}/catalog", store.catalog)
  write_file("{folder}/pages", store.pages)
}

// Returns a store in which `a` has two runs, and another series lies between them.
fn store_with(other: Str, count: Int) -> StoreFiles {
  _ = succeed("init {other} --reserve-days 1")
  _ = succeed("add {other}", lines("a", 0, 250) + lines(other, 0, count))
  _ = succeed("add {other}", lines("a", 250, 260 + count))
  store_files(other)
}

// Each of these writes to the pages of such a store.
const writers: List<Text> = ["add db late", "merge db early", "set db --max-runs 1"]

fn write_exports() {
  write_file("late", lines("a", 600, 610) + lines("b", 1, 2))
  write_file("early", lines("a", -2, 0))
}

// The ways in which `db` may come to mean the store `new`. Its first store is left in `old`, or
// removed.
type Restore = moves | switches_link | removes

fn Restore.prepare(self, first: StoreFiles?, second: StoreFiles) {
  on_disk(() => for name in ["db", "old"] { io.remove_tree("./{name}") })
  lay_out(if self == :switches_link { "old" } else { "db" }, first)
  lay_out("new", second)
  if self == :switches_link { on_disk(() => file_details.make_symlink("old", "db")) }
}

fn Restore.carry_out(self) {
  on_disk(() => if self == :switches_link {
    io.remove("db")
    file_details.make_symlink("new", "db")
  } else {
    io.rename("db", "old")
    io.rename("new", "db")
    if self == :removes { io.remove_tree("old") }
  })
}

test "wherever its store is replaced, a command does its whole job on one and spares the other"
    with scenarios {
  restore = each(Restore.all)
  command = each(writers + ["init db", "read db a", "list db", "stats db", "check db"])
  with_store("", () => {
    write_exports()
    first = if command == "init db" { none } else { some(store_with("b", 1)) }
    second = store_with("c", 300)

    // These are the two right outcomes. Only the first store has `b`, and only the second has `c`.
    lay_out("db", first)
    (on_first, first_after) = (succeed(command), store_files("db"))
    if command == "add db late" { expect succeed("read db b").stdout == history("b", 2) }
    lay_out("db", second)
    (on_second, second_after) = (run_command(command), store_files("db"))
    expect on_second.exit_code == if command == "init db" { 1 } else { 0 }
    expect succeed("read db c").stdout == history("c", 300)
    if command == "add db late" {
      expect succeed("read db b").stdout == lines("b", 1, 2).replace("b ", "")
    }

    is_gone = restore == :removes
    for n in 1..1000 {
      restore.prepare(first, second)
      outcome = run_disturbed(command, n, () => restore.carry_out()) else return
      found = (outcome, store_files_if_any("old"), store_files("db"))
      expect found == (on_first, if is_gone { none } else { some(first_after) }, second)
        or found == (on_second, if is_gone { none } else { first }, second_after)
        or (is_gone and outcome.exit_code == 3 and found.2 == second)
    }

    panic("the command never ended")
  })
}

// As `cp -al db bak` does.
fn link_snapshot() {
  on_disk(() => {
    io.make_folders("bak")
    for name in ["catalog", "pages"] { file_details.make_hard_link("db/{name}", "bak/{name}") }
  })
}

const linked = failure(
  3,
  "the file of pages has another hard link, so nothing was changed; "
    + "remove the other link, or copy the store with cp -r and use the copy",
)

test "stores that share their pages can be read but not changed, until one is gone" with scenarios {
  (used, other) = each(("db", "bak"), ("bak", "db"))

  // The last three would do little or nothing, or be refused for another reason.
  command = each(writers + ["add db newcomers", "set db --idle-days 9", "merge db", "add db early"])
  readers = ["read db a", "list db", "stats db", "check db", "init db"]
  with_store("", () => {
    write_exports()
    write_file("newcomers", List.filled_by(20, i => lines("cow-{i}", 0, 1)).join(""))
    files = store_with("b", 1)
    lay_out("db", files)
    answers = readers.map(reader => run_command(reader))
    link_snapshot()

    expect run_command(command.replace(" db", " {used}")) == linked
    expect readers.map(reader => run_command(reader.replace(" db", " {used}"))) == answers
    expect store_files("db") == files and store_files("bak") == files
    expect succeed("check db").stdout == ""

    on_disk(() => io.remove_tree("./{other}"))
    expect run_command(command.replace(" db", " {used}"))
      == run_command(command.replace(" db", " b"))
    expect store_files(used) == store_files("b")
  })
}

test "wherever a snapshot is linked during a command, both stores stay intact" with scenarios {
  command = each(writers)
  with_store("", () => {
    write_exports()
    files = store_with("b", 1)
    before = succeed("read b a")
    done = succeed(command.replace(" db", " b"))
    after = succeed("read b a")
    for n in 1..1000 {
      on_disk(() => io.remove_tree("bak"))
      lay_out("db", files)
      outcome = run_disturbed(command, n, () => link_snapshot()) else return
      expect (outcome, store_files("db")) == (linked, files)
        or (outcome, store_files("db")) == (done, store_files("b"))

      // These would take the room that the command has left, or cut off what it has added.
      for folder in ["db", "bak"] { _ = run_command("add {folder}", input: lines("c", 0, 300)) }
      expect succeed("read db a") == if outcome == done { after } else { before }
      expect [before, after].has(succeed("read bak a"))
      for folder in ["db", "bak"] { _ = succeed("check {folder}") }
    }

    panic("the command never ended")
  })
}
