// What the database knows about its tables. The catalog is saved whole, so a change to it happens
// all at once.
import bytes { Bytes }
import ./problems { Problem }
import ./schema { Column }

pub type Table { pub readonly name: Text, pub readonly columns: List<Column> }

pub Table is Bytes

pub type Catalog { pub readonly tables: List<Table> = [] }

pub Catalog is Bytes { is_saved = true }

pub fn Catalog.empty() -> Catalog { Catalog {} }

pub fn Catalog.create(edit self, name: Str, columns: [Column]) {
  schema.check_name(name)
  if @tables.any(table => table.name == name) {
    fail Problem.refused("there's already a table named {name}")
  }

  @tables.push(Table { name, columns })
}
