// A database is a folder. Writers take turns by a lock on it, and commit by replacing its catalog.
// Readers take no lock.
import bytes
import io
import ./catalog { Catalog }
import ./checksums
import ./problems { Problem }
import ./schema { Column }

// Returns the catalog as it was last committed.
pub fn load(folder: Path) -> Catalog {
  find_catalog(folder) else fail Problem.refused("there's no database here: create a table first")
}

fn find_catalog(folder: Path) -> Catalog? {
  stored = io.read("{folder}/catalog") catch io.Error { reason: :missing, .. } { return none }
  payload = checksums.verified(stored) else fail Problem.damaged("the catalog is damaged")
  bytes.try_decode<Catalog>(payload)
    else fail Problem.damaged("the catalog isn't in a format that this version reads")
}

fn commit(folder: Path, catalog: Catalog) {
  io.save("{folder}/catalog", checksums.with_checksum(bytes.encode(catalog)))
}

// Adds an empty table, and makes the database if it's the first.
pub fn create_table(folder: Path, name: Str, columns: [Column]) {
  io.make_folders(folder)
  _lock = io.lock("{folder}/")
  var catalog = find_catalog(folder) else Catalog.empty()
  catalog.create(name, columns)
  commit(folder, catalog)
}
