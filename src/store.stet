// A store is a folder with two files: `pages` has the readings, and `catalog` says where they are.
//
// A change, which is an `add`, a `merge` or a `set`, only writes to cells in which the saved
// catalog has no reading. It syncs them, and then replaces the catalog in one rename. So wherever
// it's killed, there's nothing to recover.
//
// A command opens the folder once and does everything through it, since its path may come to lead
// to another store at any moment.
import bytes
import crc
import file_details
import io
import ./audit
import ./batch { Batch }
import ./catalog { Catalog }
import ./edits { Edits }
import ./merging { Merge }
import ./pages { Fetched }
import ./plan { Plan }
import ./read_back { has_added, is_intact, reads_the_same, stored }
import ./readings { Reading, cell_bytes }
import ./settings { SettingChanges, Settings }

const magic = "histories 1\n"
pub const pages_name = "pages"
const catalog_name = "catalog"

pub type StoreError =
  | missing
  | removed  // Its folder was there when the command opened it.
  | already_exists
  | no_such_series(Text)
  | damaged_catalog
  | missing_pages
  | linked_pages
  | damaged_series(Text)
  | unconfirmed(io.Error)  // Saving the catalog failed, perhaps after it had been replaced.

pub fn open_folder(path: Path, to_edit: Bool = false) -> io.Folder {
  claim never uses files except [io.Folder.open_to_edit, io.Folder.open_to_read]

  {
    if to_edit { io.Folder.open_to_edit(path) } else { io.Folder.open_to_read(path) }
  } catch io.Error { reason: :missing, .. } {
    fail StoreError.missing
  }
}

// What a missing file means. It isn't damage if the whole folder has been removed.
fn unless_removed(folder: io.Folder, error: StoreError) -> StoreError {
  if file_details.metadata_of(folder).links == 0 { :removed } else { error }
}

// An empty file doesn't count, since a `create` that was killed may leave one.
fn has_pages(folder: io.Folder) -> Bool { folder.stat(pages_name) is some(stat) and stat.size > 0 }

fn load_catalog(folder: io.Folder) -> Catalog {
  claim if succeeds { audit.is_well_formed(result) }
  claim if succeeds {
    any io.Folder.read(from, name, _) returned contents {
      identical(from, folder) and name == catalog_name and decode_catalog(contents) == result
    }
  }

  saved = folder.read(catalog_name) catch io.Error { reason: :missing, .. } {
    fail unless_removed(folder, if has_pages(folder) { :damaged_catalog } else { :missing })
  }

  decode_catalog(saved) else fail StoreError.damaged_catalog
}

fn encode_catalog(catalog: Catalog) -> List<u8> {
  // What's saved loads again unchanged.
  claim if audit.is_well_formed(catalog) { decode_catalog(result) == catalog }

  body = bytes.encode(catalog)
  concat([magic, crc.crc32(0, body).le_bytes(), body])
}

fn decode_catalog(saved: [u8]) -> Catalog? {
  // A catalog that doesn't match its checksum is never used.
  claim if result is not none {
    saved.size >= magic.size + 4 and saved.le32(magic.size) == crc.crc32(0, saved[magic.size + 4..])
  }

  checked = try saved.strip_prefix(magic)
  checksum = try checked.le32(0)
  if crc.crc32(0, checked[4..]) != checksum { return none }
  catalog = try bytes.try_decode<Catalog>(checked[4..])
  if audit.is_sound(catalog) { catalog } else { none }
}

fn save_catalog(folder: io.Folder, catalog: Catalog) {
  proved require audit.is_well_formed(catalog)
  claim never uses files except [io.Folder.save]
  claim io.Folder.save.calls.size <= 1
  claim if succeeds {
    io.Folder.save(folder, catalog_name, encode_catalog(catalog), durable: true) returned _
  }

  folder.save(catalog_name, encode_catalog(catalog))
}

// Readers that keep overlapping would never leave the folder's lock free for a batch. So a command
// holds a lock on the file of pages while it waits for that one, which keeps later readers behind.
fn join_queue(folder: io.Folder, shared: Bool) -> io.File {
  // Only a file that's open for writing can have an exclusive lock.
  file = if shared {
    folder.open(pages_name)
  } else {
    folder.open_to_write(pages_name, create: false)
  }

  file.lock(shared: shared)
  file
}

// It's the folder that's locked, since each save would leave behind a lock on the catalog.
fn lock(folder: io.Folder, shared: Bool) -> io.Lock {
  claim if succeeds { io.Folder.lock(folder, shared: shared) returned _ }
  claim never uses files except [files.read, io.Folder.open_to_write, io.File.lock, io.Folder.lock]
  claim before io.Folder.open_to_write(create: creates) { not creates }

  // With no file of pages, there's nothing to read and so nobody to queue behind.
  _place = some(join_queue(folder, shared)) catch io.Error { reason: :missing, .. } { none }
  folder.lock(shared: shared)
}

// Another store that shares the pages has its own catalog and lock, so its readings may be wherever
// this one sees free room. A link that's made after this check is safe, since it comes with the
// saved catalog or the next, and a commit spares the readings of both.
fn refuse_linked_pages(folder: io.Folder) {
  claim never uses files except [file_details.metadata_in]

  if file_details.metadata_in(folder, pages_name) is some(found) and found.links > 1 {
    fail StoreError.linked_pages
  }
}

pub fn create(folder: io.Folder, settings: Settings) {
  // It never replaces a catalog, or makes an empty one for pages that may hold readings.
  claim never uses files except [
    files.read,
    lock,
    io.Folder.sync,
    io.Folder.open_to_write,
    save_catalog,
  ]
  claim before save_catalog(into, _) {
    identical(into, folder)
      and lock(folder, shared: false) returned _
      and io.Folder.exists(folder, catalog_name) returned false
      and has_pages(folder) returned false
  }

  // The limits that the store keeps are the ones that were asked for.
  claim before save_catalog(_, catalog) { catalog.settings == settings }
  claim if succeeds { save_catalog(folder) returned _ }

  _lock = lock(folder, shared: false)
  if folder.exists(catalog_name) {
    folder.sync()  // The run that made it may have stopped before its name was durable.
    fail StoreError.already_exists
  }

  // Pages without a catalog may be all that's left of a store, and a batch would cut them off.
  if has_pages(folder) { fail StoreError.already_exists }
  _ = folder.open_to_write(pages_name)
  save_catalog(folder, Catalog.new(settings))
}

// A store's saved catalog, and the lock that keeps other commands from replacing it.
type Locked { catalog: Catalog, lock: io.Lock }
  claim audit.is_well_formed(@catalog)

fn lock_and_load(folder: io.Folder, shared: Bool) -> Locked {
  claim never uses files except [lock, load_catalog]
  claim before load_catalog(from) {
    identical(from, folder) and lock(folder, shared: shared) returned _
  }

  claim if succeeds {
    last load_catalog(from) returned saved
      and identical(from, folder)
      and identical(saved, result.catalog)
  }

  held = lock(folder, shared)
  Locked { catalog: load_catalog(folder), lock: held }
}

// `add`, `merge` and `set` all begin with this, and end with `commit`.
fn begin_change(folder: io.Folder) -> Locked {
  claim never uses files except [lock_and_load, io.Folder.sync, refuse_linked_pages]

  // The catalog is read and synced under the lock, so no other change can rename it in between.
  claim before load_catalog(from) {
    identical(from, folder) and lock(folder, shared: false) returned _
  }

  claim before io.Folder.sync(_, _) { lock(folder, shared: false) returned _ }
  claim if succeeds { has_begun(folder, result.catalog) }

  locked = lock_and_load(folder, shared: false)

  // The last change may have been killed just after its rename. That has to be durable before the
  // pages that it freed are reused, or a power cut could bring back a catalog that points to them.
  // Syncing the catalog's file wouldn't do, since it's the name that changed.
  folder.sync()
  refuse_linked_pages(folder)
  locked
}

// The folder has been locked and synced, and `saved` is the catalog that was last loaded from it.
spec fn has_begun(folder: io.Folder, saved: Catalog) -> Bool {
  lock(folder, shared: false) returned _
    and io.Folder.sync(folder, "") returned _
    and (last load_catalog(from) returned loaded
      and identical(from, folder)
      and identical(loaded, saved))
}

// The file of pages went from one image to the other, by the writes so far. It's only read where it
// isn't written, so `before` is what it held at the start.
spec fn pages_went(folder: io.Folder, before: [u8], after: [u8]) -> Bool {
  io.holds(folder.name_of(pages_name), before) and pages.is_left_by_writes(before, after)
}

pub fn add(folder: io.Folder, batch: Batch) -> Plan {
  // By the catalog that's saved, every series reads back with its old readings and then its new
  // ones.
  claim before save_catalog(_, next) {
    last load_catalog returned saved and every before: List<u8> {
      every after: List<u8> {
        if pages_went(folder, before, after) { has_added(batch, saved, before, next, after) }
      }
    }
  }

  claim if succeeds { commit returned _ }
  claim never uses files except [begin_change, commit]
  claim before commit(into, saved, next, plan) {
    identical(into, folder)
      and has_begun(folder, saved)
      and any Catalog.add(made, _) returned planned { identical(made, next) and planned == plan }
  }

  locked = begin_change(folder)
  var next = copy locked.catalog
  plan = next.add(batch)
  proof read_back.adding_appends(plan, batch, locked.catalog, next)
  commit(folder, locked.catalog, next, plan)
  plan
}

pub fn merge(folder: io.Folder, edits: Edits) -> (Merge, Plan) {
  // By the catalog that's saved, every series reads back with its old readings and the edits.
  claim before save_catalog(_, next) {
    last load_catalog returned saved
      and last merging.resolve returned merged
      and every before: List<u8> {
        every after: List<u8> {
          if pages_went(folder, before, after) {
            merging.is_faithful(merged.revision, edits, saved, before)
              and read_back.has_revised(merged.revision, saved, before, next, after)
          }
        }
      }
  }

  claim if succeeds { commit returned _ }
  claim never uses files except [begin_change, files.read, commit]
  claim before commit(into, saved, next, plan) {
    identical(into, folder)
      and has_begun(folder, saved)
      and any Catalog.revise(made, _) returned planned { identical(made, next) and planned == plan }
  }

  snapshot = with_pages(folder, begin_change(folder))
  merged = merging.resolve(edits, snapshot)
  var next = copy snapshot.catalog
  plan = next.revise(merged.revision)
  spec kept = snapshot.catalog.without(merged.revision.dropped)
  proof read_back.adding_revises(plan, merged.revision, snapshot.catalog, kept, next)
  commit(folder, snapshot.catalog, next, plan)
  (merged, plan)
}

// The settings are in the catalog, so they switch together with any moves.
pub fn set(folder: io.Folder, changes: SettingChanges) -> Plan {
  // By the catalog that's saved, every series reads back as it did.
  claim before save_catalog(_, next) {
    last load_catalog returned saved and every before: List<u8> {
      every after: List<u8> {
        if pages_went(folder, before, after) { reads_the_same(saved, before, next, after) }
      }
    }
  }

  // All of the changes are in one save, and are made to the settings that the store has by then.
  claim save_catalog.calls.size <= 1
  claim before save_catalog(_, next) {
    last load_catalog returned saved and next.settings == saved.settings.changed_by(changes)
  }

  claim if succeeds { commit returned _ }
  claim never uses files except [begin_change, commit]
  claim before commit(into, saved, next, plan) {
    identical(into, folder)
      and has_begun(folder, saved)
      and any Catalog.change_settings(made, _) returned planned {
        identical(made, next) and planned == plan
      }
  }

  locked = begin_change(folder)
  var next = copy locked.catalog
  plan = next.change_settings(locked.catalog.settings.changed_by(changes))
  proof read_back.moving_keeps(plan, locked.catalog, next)
  commit(folder, locked.catalog, next, plan)
  plan
}

// Writes the plan, and then switches from the catalog `saved` to `next`.
fn commit(folder: io.Folder, saved: Catalog, next: Catalog, plan: Plan) {
  proved require audit.is_well_formed(saved) and every step in plan.steps { step.is_balanced() }

  // The lemmas in read_back.stet lead from this to the first claim of each caller.
  claim before save_catalog(_, _) {
    every before: List<u8> {
      every after: List<u8> {
        if pages_went(folder, before, after) { read_back.carries_out(plan, saved, before, after) }
      }
    }
  }

  // No byte of a reading that the saved catalog points to is written over or cut off. This holds
  // before each call, so it holds wherever the batch is killed.
  claim never uses files except [
    io.Folder.open_to_write,
    unless_removed,
    pages.prepare,
    pages.write,
    io.File.sync,
    save_catalog,
  ]
  claim before io.File.write_at(_, at, data) { saved.has_no_reading_in(at, at + data.size) }
  claim before io.File.resize(_, size) { saved.has_no_reading_in(size, Int.max_value()) }

  // Only the plan's steps are written, and nothing else in the batch undoes one.
  claim before pages.write(_, step) {
    plan.steps.has(step) and audit.spares_readings(step, saved) and audit.writes_are_apart(plan)
  }

  claim before pages.prepare(file, committed, end) {
    file.name == folder.name_of(pages_name)
      and committed == saved.end
      and end == next.end
      and pages.prepare never called
      and pages.write never called
      and io.File.sync never called
  }

  // Nothing is written for a catalog that would give the same room to two series.
  claim before io.Folder.open_to_write(_, _, _, _, _) { audit.is_well_formed(next) }

  // The pointers are switched only once every copy has been made, and then synced.
  claim before io.File.sync(file) {
    file.name == folder.name_of(pages_name)
      and pages.prepare returned _
      and every step in plan.steps { pages.write(step: step) returned _ }
  }

  claim before pages.write(file, _) {
    file.name == folder.name_of(pages_name) and io.File.sync never called
  }

  claim before save_catalog(into, catalog) {
    identical(into, folder) and identical(catalog, next) and io.File.sync returned _
  }

  claim if succeeds { save_catalog(folder) returned _ }

  if not (audit.is_safe_to_write(plan, saved) and audit.is_sound(next)) {
    panic("a batch was placed on top of other readings, so none of it was written")
  }

  file = folder.open_to_write(pages_name, create: false) catch io.Error { reason: :missing, .. } {
    fail unless_removed(folder, :missing_pages)
  }

  pages.prepare(file, saved.end, next.end)
  for i, step in plan.steps {
    invariant every io.File.write_at(_, at, data) returned _ {
      saved.has_no_reading_in(at, at + data.size)
    }

    invariant every before: List<u8> {
      every after: List<u8> {
        if io.holds(file.name, before) and pages.has_every_write(after) {
          every done in plan.steps[..i] { pages.is_written(done, before, after) }
        }
      }
    }

    pages.write(file, step)
  }

  prove every io.File.resize(_, size) returned _ { size == saved.end * cell_bytes }
  prove every before: List<u8> {
    every after: List<u8> {
      if pages_went(folder, before, after) { read_back.carries_out(plan, saved, before, after) }
    }
  }

  file.sync()
  save_catalog(folder, next) catch e { fail StoreError.unconfirmed(e) }
}

// A locked store whose series can be read. No other command changes it until this is dropped.
pub type Snapshot { pub readonly catalog: Catalog, file: io.File, lock: io.Lock }
  claim audit.is_well_formed(@catalog)

pub spec fn Snapshot.holds(self, held: [u8]) -> Bool { io.holds(@file.name, held) }

fn with_pages(folder: io.Folder, take locked: Locked) -> Snapshot {
  claim if succeeds { result.file.name == folder.name_of(pages_name) }
  claim if succeeds { identical(result.catalog, (old locked).catalog) }

  file = folder.open(pages_name) catch io.Error { reason: :missing, .. } {
    fail unless_removed(folder, :missing_pages)
  }

  Locked { catalog, lock: held } = take locked
  Snapshot { catalog, file, lock: held }
}

// Opens a store for reading, which other commands may do at the same time.
pub fn open(folder: io.Folder) -> Snapshot {
  claim before load_catalog(from) {
    identical(from, folder) and lock(folder, shared: true) returned _
  }

  claim if succeeds { result.file.name == folder.name_of(pages_name) }
  claim if succeeds {
    last load_catalog returned saved and identical(saved, result.catalog)
  }

  with_pages(folder, lock_and_load(folder, shared: true))
}

pub fn Snapshot.read(self, name: Str) -> Fetched {
  claim if succeeds {
    @catalog.series.get(name) is some(one) and crc.crc32(0, result.cells) == one.checksum
  }

  // It gives what the series' cells hold, oldest first, and the jumps between its runs.
  claim never uses files except [pages.fetch]
  claim every held: List<u8> {
    if succeeds and io.holds(@file.name, held) { result.cells == stored(@catalog, held, name) }
  }

  claim if succeeds {
    result.jumps == pages.jumps_in(@catalog.series[name].layout.used_spans())
  }

  // A series that's intact is refused only if the disk fails.
  claim every held: List<u8> {
    if io.holds(@file.name, held)
        and @catalog.series.has(name)
        and held.size >= @catalog.end * cell_bytes
        and is_intact(@catalog, held, name) {
      succeeds or fails io.Error
    }
  }

  series = @catalog.series.get(name) else fail StoreError.no_such_series(name)
  fetched = pages.fetch(@file, series.layout.used_spans()) catch pages.TooShort(_) {
    fail StoreError.damaged_series(name)
  }

  if crc.crc32(0, fetched.cells) != series.checksum { fail StoreError.damaged_series(name) }
  fetched
}

// A merge relies on the order of the readings, and on the catalog's time for the last of them.
pub fn Snapshot.readings(self, name: Str) -> List<Reading> {
  claim if succeeds {
    readings.rise(result) and result.last() is some(last) and last.time == @catalog.last_time(name)
  }

  claim every held: List<u8> {
    if succeeds and io.holds(@file.name, held) {
      is_intact(@catalog, held, name) and every was: List<Reading> {
        stored(@catalog, held, name) != readings.encoded(was) or identical(result, was)
      }
    }
  }

  decoded = readings.decode_series(@read(name).cells) else fail StoreError.damaged_series(name)
  if decoded.last()?.time != @catalog.series[name].pace.last_time() {
    fail StoreError.damaged_series(name)
  }

  decoded
}

// What's wrong with a store. One that's intact has the defaults.
pub data Findings {
  damaged: List<Text> = [],
  unreadable: List<Text> = [],   // The disk refused these, so they may or may not be damaged.
  is_cut_short: Bool = false,    // Such a file may have lost only empty pages, and so no series.
  disk_error: io.Error? = none,  // the first refusal, of a series or of the file's size
}

// The series that didn't read back intact.
pub fn Findings.names(self) -> List<Text> {
  claim result.is_sorted() and is_permutation(result, @damaged + @unreadable)

  (@damaged + @unreadable).sorted()
}

// Tries to read every series.
pub fn Snapshot.find_damage(self) -> Findings {
  // Whatever the disk does, it reaches the end and keeps what it found.
  claim succeeds
  claim every name, _ in @catalog.series {
    result.damaged.has(name) or result.unreadable.has(name) or Snapshot.read(name: name) returned _
  }

  claim every name in result.damaged { Snapshot.read(name: name) failed StoreError(_) }
  claim every name in result.unreadable { Snapshot.read(name: name) failed io.Error(_) }

  var found = Findings {}
  for name in @catalog.series.keys().sorted() {
    _ = @read(name) catch failure {
      match failure {
        StoreError(_) => found.damaged.push(name)
        io.Error(error) => {
          found.unreadable.push(name)
          found.disk_error = found.disk_error else error
        }
      }
    }
  }

  found.is_cut_short = (@file.size() < @catalog.end * cell_bytes) catch error {
    found.disk_error = found.disk_error else error
    false
  }

  found
}
