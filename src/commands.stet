// What each command does, once its arguments have been read.
import ./database
import ./schema

pub fn create(folder: Path, name: Str, definitions: [Text]) {
  database.create_table(folder, name, schema.parse_columns(definitions))
  Console.print("created {name}")
}

pub fn tables(folder: Path) {
  for table in database.load(folder).tables {
    definitions = table.columns.map(column => "{column.name}:{column.kind.name}")
    Console.print("{table.name} {definitions.join(" ")}")
  }
}
