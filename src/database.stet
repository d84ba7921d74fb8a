// A database is a folder. Writers take turns by a lock on it, and commit by replacing its catalog.
// Readers take no lock.
import bytes
import io
import ./catalog { Catalog, Table }
import ./checksums
import ./pages
import ./problems { Problem }
import ./schema { Column }
import ./table_files { TableFile }
import ./values { Row }

// Returns the catalog as it was last committed.
pub fn load(folder: Path) -> Catalog { find_catalog(folder) else fail no_database() }

fn no_database() -> Problem {
  Problem.refused("there's no database here: create a table first")
}

fn find_catalog(folder: Path) -> Catalog? {
  stored = io.read("{folder}/catalog") catch io.Error { reason: :missing, .. } { return none }
  payload = checksums.verified(stored) else fail Problem.damaged("the catalog is damaged")
  bytes.try_decode<Catalog>(payload)
    else fail Problem.damaged("the catalog isn't in a format that this version reads")
}

// A table as it was at one moment, whatever is committed afterward.
pub data Snapshot { table: Table, file: TableFile }

pub fn snapshot(folder: Path, name: Str) -> Snapshot {
  table = load(folder).table(name)
  Snapshot { file: table_files.open_to_read(folder, table.file_number, table.file_end), table }
}

pub fn Snapshot.each_row<E>(self, handle: fn(Row) fails E) {
  for page in @table.pages {
    for row in pages.read_rows(@file, page) { handle(row) }
  }
}

// The right to change the database, which lasts until it's dropped.
pub type Writer { folder: Path, lock: io.Lock, pub readonly catalog: Catalog }

pub fn writer(folder: Path) -> Writer {
  lock = io.lock("{folder}/") catch io.Error { reason: :missing, .. } { fail no_database() }
  Writer { folder, lock, catalog: load(folder) }
}

// Makes the database if there's none.
pub fn writer_or_new(folder: Path) -> Writer {
  io.make_folders(folder)
  lock = io.lock("{folder}/")
  Writer { folder, lock, catalog: find_catalog(folder) else Catalog.empty() }
}

fn Writer.commit(edit self, take catalog: Catalog) {
  io.save("{@folder}/catalog", checksums.with_checksum(bytes.encode(catalog)))
  @catalog = catalog
}

pub fn Writer.create_table(edit self, name: Str, columns: [Column]) {
  var catalog = copy @catalog
  table = catalog.create(name, columns)
  table_files.create(@folder, table.file_number).sync()
  @commit(catalog)
}

// Lets `change` add blocks to a table's file and point the table at them, and commits the outcome.
// If it fails, nothing is committed.
pub fn Writer.change_table<T: Owned, E>(
  edit self,
  name: Str,
  change: fn(edit Table, edit TableFile) -> T fails E,
) -> T {
  var catalog = copy @catalog, table = catalog.table(name)
  var file = table_files.open_to_write(@folder, table.file_number, table.file_end)
  outcome = change(edit table, edit file)
  table.record_file_end(file.end)
  catalog.put(table)
  file.sync()
  @commit(catalog)
  outcome
}
