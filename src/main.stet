// histories COMMAND STORE ...
import cli
import file_details
import io
import system
import time
import ./batch { Batch }
import ./catalog { Catalog, Late }
import ./edits { Edits }
import ./input { BadLine, InputChanged, read_lines }
import ./merging { Conflict }
import ./pages
import ./readings { cell_bytes }
import ./reports
import ./settings { SettingChanges, Settings }
import ./store { Findings, StoreError }

// Keeps many growing series, each in a few contiguous runs of pages.
type Command =
  | init(store: cli.File, Settings)  // make an empty store
  | set(store: cli.File, SettingChanges)  // change some of a store's settings
  | add(store: cli.File, file: cli.FileOrDash?)  // add lines of SERIES TIME VALUE, all or none
  | merge(store: cli.File, file: cli.FileOrDash?, MergeOptions)  // add lines in any order of time
  | read(store: cli.File, series: Text)  // print a series, and report its jumps
  | list(store: cli.File)  // print where each series is
  | stats(store: cli.File)  // print how the pages are used
  | check(store: cli.File)  // read every series, and name any that are damaged or unreadable

Command is cli.Cli

data MergeOptions {
  replace: Bool,  // replace stored values that differ, and let the value - withdraw a reading
}

MergeOptions is cli.Cli

// No command, even one that's added later, changes a store in any way that the claims in store.stet
// don't cover.
claim never uses files except [
  files.read,
  store.create,
  store.set,
  store.add,
  store.merge,
  store.lock,
  store.open_folder,
  io.Folder.open_or_create,
]

const cut_short_message = "the file of pages has been cut short"

table Exit  | code: u8 {
  refused   | 1
  io_failed | 3
  damaged   | 4
}

fn set(folder: io.Folder, changes: SettingChanges) {
  claim if succeeds { store.set(folder, changes) returned _ }
  claim before io.print_error(_) { store.set(folder, changes) returned _ }

  io.print_error(reports.set_summary(store.set(folder, changes)))
}

spec fn was_opened_at(folder: io.Folder, path: Path) -> Bool {
  any store.open_folder(at, _) returned opened { at == path and identical(opened, folder) }
}

fn add(store_path: Path, input_path: Path?) {
  // A batch is acknowledged only once it's stored.
  claim if succeeds { store.add returned _ }
  claim before io.print_error(_) { store.add returned _ }
  claim before store.add(into, _) { was_opened_at(into, store_path) and read_lines returned _ }

  // This comes first, so that slow input doesn't hold the lock.
  var batch = Batch.new()
  read_lines(input_path, (line, _) => batch.add_line(line, Clock.now()))
  plan = store.add(store.open_folder(store_path, to_edit: true), batch)
  io.print_error(reports.batch_summary(plan))
}

fn merge(store_path: Path, input_path: Path?, may_replace: Bool) {
  claim if succeeds { store.merge returned _ }
  claim before io.print_error(_) { store.merge returned _ }
  claim before store.merge(into, _) { was_opened_at(into, store_path) and read_lines returned _ }
  claim before store.merge(_, edits) { edits.may_replace == may_replace }

  var edits = Edits.new(may_replace)
  read_lines(input_path, (line, number) => edits.add_line(line, number, Clock.now()))
  (merged, plan) = store.merge(store.open_folder(store_path, to_edit: true), edits)
  io.print_error(reports.merge_summary(merged, plan))
}

fn read(folder: io.Folder, name: Str) {
  // Nothing is printed until the whole series has been read and has matched its checksum.
  claim before io.with_stdout(_) { store.Snapshot.read(name: name) returned _ }

  // The snapshot ends here, so that a slow reader of the output doesn't hold up a batch.
  fetched = store.open(folder).read(name)
  io.with_stdout(print => {
    for cell in fetched.cells.chunks(cell_bytes) {
      reading = readings.decode(cell) else fail StoreError.damaged_series(name)
      print("{reading}\n")
    }
  })

  io.print_error(reports.read_summary(fetched))
}

fn print_report(folder: io.Folder, describe: fn(Catalog) -> Text) {
  text = describe(store.open(folder).catalog)
  io.with_stdout(print => print(text))
}

spec fn as_lines(names: [Text]) -> [u8] { names.flat_map(name => "{name}\n".bytes) }

fn print_names(names: [Text]) {
  claim if succeeds { io.printed() == as_lines(names) }

  io.with_stdout(print => for name in names { print("{name}\n") })
}

fn check(folder: io.Folder) {
  // Once the store is open, only lost output keeps it from printing what was found.
  claim store.open failed
    or print_names failed
    or any store.Snapshot.find_damage(_) returned found { io.printed() == as_lines(found.names()) }

  claim if succeeds {
    any store.Snapshot.find_damage(_) returned found {
      found.damaged.is_empty() and found.unreadable.is_empty() and not found.is_cut_short
    }
  }

  findings = store.open(folder).find_damage()
  print_names(findings.names())
  if findings != Findings {} { fail findings }
  io.print_error("every series is intact")
}

// Since the store was locked, its file of pages has been seen to have no second name.
spec fn has_own_pages() -> Bool {
  io.Folder.lock(shared: false) returned _ and after io.Folder.lock(_, _, _) returned _ {
    any file_details.metadata_in(_, name) returned found {
      name == store.pages_name and (found?.links else 0) <= 1
    }
  }
}

fn run(command: Command) {
  // A path may come to lead to another store at any moment. So a command opens one folder, and
  // reaches a store's files only through that. `open_or_create` counts as an `open_to_edit`.
  claim io.Folder.open_to_edit.calls.size + io.Folder.open_to_read.calls.size <= 1
  claim never uses files except [
    read_lines,
    io.Folder.open_or_create,
    io.Folder.open_to_edit,
    io.Folder.open_to_read,
    io.Folder.exists,
    io.Folder.stat,
    io.Folder.read,
    io.Folder.save,
    io.Folder.sync,
    io.Folder.lock,
    io.Folder.open,
    io.Folder.open_to_write,
    io.File.lock,
    io.File.size,
    io.File.read_exact,
    io.File.write_at,
    io.File.resize,
    io.File.sync,
    file_details.metadata_in,
    file_details.metadata_of,
  ]

  // Pages that another store shares are never changed.
  claim before io.File.write_at(_, _, _) { has_own_pages() }
  claim before io.File.resize(_, _) { has_own_pages() }

  // The other commands only read.
  claim before store.create(_, settings) { command is :init(_, asked) and settings == asked }
  claim before store.set(_, changes) { command is :set(_, asked) and changes == asked }
  claim before store.add(_, _) { command is :add(_, _) }
  claim before store.merge(_, edits) {
    command is :merge(_, _, options) and edits.may_replace == options.replace
  }

  match command {
    :init(store_arg, settings) => store.create(io.Folder.open_or_create(store_arg.path()), settings)
    :set(store_arg, changes) => set(store.open_folder(store_arg.path(), to_edit: true), changes)
    :add(store_arg, input_arg) => add(store_arg.path(), input_arg?.path())
    :merge(store_arg, input_arg, options) =>
      merge(store_arg.path(), input_arg?.path(), options.replace)
    :read(store_arg, name) => read(store.open_folder(store_arg.path()), name)
    :list(store_arg) => print_report(store.open_folder(store_arg.path()), reports.listing)
    :stats(store_arg) => print_report(store.open_folder(store_arg.path()), reports.stats)
    :check(store_arg) => check(store.open_folder(store_arg.path()))
  }
}

fn report(exit: Exit, message: Str) -> u8 {
  io.report(exit.code, "histories: {system.unquoted_line(message)}")
}

fn report_store_error(error: StoreError, command: Command) -> u8 {
  match error {
    :missing => report(:refused, "there's no store in that folder; make one with init")
    :removed => report(:io_failed, "the store was removed while this command was using it")
    :already_exists => report(:refused, "that folder already has a store's files")
    :no_such_series(name) => report(:refused, "there's no series named {name}")
    :damaged_catalog => report(:damaged, "the catalog is damaged or missing")
    :missing_pages => report(:damaged, "the file of pages is missing")
    :linked_pages => report(
      :io_failed,
      "the file of pages has another hard link, so nothing was changed; "
        + "remove the other link, or copy the store with cp -r and use the copy",
    )
    :damaged_series(name) => report(:damaged, "the series {name} is damaged")
    :unconfirmed(cause) if command is :set(_, _) =>
      report(:io_failed, "the settings may or may not be changed: {cause}")
    :unconfirmed(cause) => report(:io_failed, "the batch may or may not be stored: {cause}")
  }
}

fn report_conflict(conflict: Conflict) -> u8 {
  Conflict { line_number, name, stored, given, .. } = conflict
  report(
    :refused,
    "line {line_number}: conflict: {name} at {time.Timestamp.of(conflict.time)} "
      + "is {stored} in the store and {given} here, so nothing was merged",
  )
}

fn report_findings(found: Findings) -> u8 {
  var problems = List<Text>()
  if found.is_cut_short { problems.push(cut_short_message) }
  if not found.damaged.is_empty() { problems.push("found damage in {found.damaged.size} series") }
  if found.disk_error is some(error) {
    what = if found.unreadable.is_empty() {
      "the file's size"
    } else {
      "{found.unreadable.size} series"
    }

    problems.push("couldn't read {what}: {error}")
  }

  has_damage = found.is_cut_short or not found.damaged.is_empty()
  report(if has_damage { :damaged } else { :io_failed }, problems.join("; "))
}

fn main() -> u8 {
  command = cli.read<Command>("histories") catch e { return cli.report(e) }
  run(command) catch failure {
    return match failure {
      BadLine(line) => report(:refused, "line {line.number}: {line.error.message}")
      InputChanged(_) =>
        report(:io_failed, "the input changed while it was read, so nothing was stored")
      Late(late) => report(
        :refused,
        "{late.name} already has readings up to {time.Timestamp.of(late.last)}, so nothing was added",
      )
      Conflict(conflict) => report_conflict(conflict)
      StoreError(error) => report_store_error(error, command)
      Findings(found) => report_findings(found)
      pages.TooShort(_) => report(:damaged, cut_short_message)
      io.Error(error) => report(:io_failed, "{error}")
    }
  }

  0
}
