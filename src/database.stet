// A database is a folder. Writers take turns by a lock on it, and commit by replacing its catalog.
// Readers take no lock.
import bytes
import io
import ./catalog { Catalog, Settings, Table, keeps_edit_counts }
import ./checksums
import ./folders { Folder }
import ./frequencies { Coverage }
import ./kept_edits
import ./pages
import ./problems { Problem }
import ./schema { Column }
import ./statistics
import ./table_files { TableFile, WritableFile }
import ./values { Row }

// Returns the catalog as it was last committed.
pub fn load(path: Path) -> Catalog { catalog_in(open_to_read(path)) }

fn open_to_read(path: Path) -> Folder {
  folders.open_to_read(path) catch io.Error { reason: :missing, .. } { fail no_database() }
}

fn catalog_in(folder: Folder) -> Catalog {
  if find_catalog(folder) is some(catalog) { return catalog }

  // The database may have been removed to make way for another.
  folder.check_in_place()
  fail no_database()
}

fn no_database() -> Problem {
  Problem.refused("there's no database here: create a table first")
}

fn find_catalog(folder: Folder) -> Catalog? {
  stored = folder.read("catalog") catch io.Error { reason: :missing, .. } { return none }

  payload = checksums.verified(stored) else fail Problem.damaged("the catalog is damaged")
  bytes.try_decode<Catalog>(payload)
    else fail Problem.damaged("the catalog isn't in a format that this version reads")
}

// A table as it was at one moment, whatever is committed afterward.
pub data Snapshot { table: Table, file: TableFile }

pub fn snapshot(path: Path, name: Str) -> Snapshot {
  folder = open_to_read(path)
  var table = catalog_in(folder).table(name)
  loop {
    file = table_files.open_to_read(folder, table.file_number) catch failure {
      // A writer may have moved or dropped the table since the catalog was read.
      latest = catalog_in(folder).table(name)
      if latest.file_number == table.file_number { fail failure }
      table = latest
      continue
    }

    return Snapshot { table, file }
  }
}

pub fn Snapshot.each_row<E>(self, handle: fn(Row) fails E) {
  for page in @table.pages {
    for row in page.read_rows(@file, @table.width()) { handle(row) }
  }
}

// The right to change the database, which lasts until it's dropped.
pub type Writer { folder: Folder, lock: io.Lock, pub readonly catalog: Catalog }

pub fn writer(path: Path) -> Writer {
  folder = folders.open_to_edit(path) catch io.Error { reason: :missing, .. } { fail no_database() }
  lock = folder.lock()

  // The last writer may have stopped before its catalog was durable. This one may find nothing left
  // to do, and its answer has to outlast a power cut too.
  folder.sync()
  catalog = catalog_in(folder)
  Writer { folder, lock, catalog }
}

// Makes the database if there's none.
pub fn writer_or_new(path: Path) -> Writer {
  folder = folders.open_or_create(path)
  lock = folder.lock()
  if find_catalog(folder) is some(catalog) { return Writer { folder, lock, catalog } }

  // A new catalog would have these files overwritten or removed.
  if not table_files.list(folder).all(number => table_files.is_empty(folder, number)) {
    fail Problem.damaged("there are table files here, but the catalog is missing")
  }

  Writer { folder, lock, catalog: Catalog.empty() }
}

fn Writer.commit(edit self, take catalog: Catalog) {
  // What's checked is the step from the last catalog to this one, and this one is what's saved.
  claim before io.Folder.save(_, _, saved, _, durable) {
    last keeps_edit_counts(was, now) returned true
      and identical(was, old @catalog)
      and identical(now, old catalog)
      and saved == checksums.with_checksum(bytes.encode(now))
      and durable
  }

  // A file is only removed once the saved catalog has no use for it.
  claim before table_files.remove(_, number) {
    io.Folder.save returned _
      and every table in (old catalog).tables { table.file_number != number }
  }

  claim if succeeds {
    io.Folder.save returned _ and identical(@catalog, old catalog)
  }

  if not keeps_edit_counts(@catalog, catalog) { panic("a command lost count of its edits") }
  @folder.save("catalog", checksums.with_checksum(bytes.encode(catalog)))
  @catalog = catalog

  // The change has been made, so this mustn't fail the command. The next commit tries again.
  @remove_unused_files() catch error { report_unused_file(error) }
}

fn report_unused_file(error: io.Error) { Log.line("statcat: an unused file is left: {error}") }

fn Writer.remove_unused_files(self) {
  // It tries every unused file, whatever becomes of the others.
  claim after table_files.list(_) returned listed {
    every number in listed {
      @catalog.tables.any(table => table.file_number == number)
        or table_files.remove(_, number) called
    }
  }

  used = Set.of(@catalog.tables.map(table => table.file_number))
  for number in table_files.list(@folder) {
    if used.has(number) { continue }
    table_files.remove(@folder, number) catch error { report_unused_file(error) }
  }
}

pub fn Writer.drop_table(edit self, name: Str) {
  var catalog = copy @catalog
  catalog.drop(name)
  @commit(catalog)
}

pub fn Writer.create_table(edit self, name: Str, columns: [Column]) {
  var catalog = copy @catalog
  table = catalog.create(name, columns)
  table_files.create(@folder, table.file_number, replacing: none).sync()
  @commit(catalog)
}

// Lets `change` add blocks to a table's file and point the table at them, and commits the outcome.
// If it fails, nothing is committed.
pub fn Writer.change_table<T: Owned, E>(
  edit self,
  name: Str,
  change: fn(edit Table, edit WritableFile) -> T fails E,
) -> T {
  claim before Writer.commit(_, next) { is_ready_to_commit(old @catalog, next) }
  claim if succeeds { Writer.commit(_, _) returned _ }

  var table = @catalog.table(name)
  var file = table_files.open_to_write(@folder, table.file_number, table.file_end)
  outcome = change(edit table, edit file)
  next = @prepare_commit(table, edit file)
  @commit(next)
  outcome
}

// Commits new statistics for a table, along with any new settings that they're made with.
pub fn Writer.sample_table(edit self, name: Str, settings: Settings? = none) -> Coverage {
  claim before Writer.commit(_, next) { is_ready_to_commit(old @catalog, next) }
  claim if succeeds { Writer.commit(_, _) returned _ }

  var table = @catalog.table(name)
  table.settings = settings else table.settings

  // A sample replaces all but the rows, so it can mend a short file if they're whole. All of them
  // are checked, since it may not draw from every page.
  rows = table.pages.map(page => page.block)
  var file = table_files.open_to_mend(@folder, table.file_number, table.file_end, needed: rows)
  coverage = statistics.renew(edit table, edit file)
  next = @prepare_commit(table, edit file)
  @commit(next)
  coverage
}

// Returns the catalog with this table in it, once its blocks are on the disk. The table moves first
// if too much of its file is unused. The caller keeps the file, so that it's locked until the
// commit.
fn Writer.prepare_commit(self, take table: Table, edit file: WritableFile) -> Catalog {
  from self

  var catalog = copy @catalog
  if is_wasteful(file.end, table.live_bytes()) {
    file = @move_table(edit table, file, catalog.new_file_number())
  }

  table.record_file_end(file.end)
  catalog.put(table)
  file.sync()
  catalog
}

// A catalog isn't committed until the file that it names has been synced up to its committed end,
// even if the table has moved. main.stet claims that no block is written after that.
spec fn is_ready_to_commit(was: Catalog, now: Catalog) -> Bool {
  last WritableFile.sync(synced) returned _ and is_only_change(was, now, synced)
}

// Each table is as it was, or else is in this file and ends where it does.
spec fn is_only_change(was: Catalog, now: Catalog, file: WritableFile) -> Bool {
  now.tables.size == was.tables.size and every at, table in now.tables {
    identical(table, was.tables[at])
      or (table.file_number == file.number and table.file_end == file.end)
  }
}

const tolerated_waste_bytes = 256 * 1024

// Waiting until half of a file is unused means that copying never costs more than the edits did.
fn is_wasteful(file_bytes: Size, live_bytes: Size) -> Bool {
  file_bytes - live_bytes > max(live_bytes, tolerated_waste_bytes)
}

// Moves the table to a new file, and returns that.
fn Writer.move_table(self, edit table: Table, source: WritableFile, number: Int) -> WritableFile {
  from self

  var target = table_files.create(@folder, number, replacing: source.number)
  moved_pages = pages.repack(source.contents, table.pages, edit target)
  moved_statistics =
    table.last_sample.map(last => target.append(source.contents.read(last.statistics)))
  moved_log = kept_edits.repack(table, source.contents, edit target)
  table.record_move(number, moved_pages, moved_statistics, moved_log)
  target
}
