// Names and columns.
import ./problems { Problem }

pub type Kind = int | text
pub data Column { name: Text, kind: Kind }

pub const name_characters = ascii_set_where(c => c is 'a'..='z' | 'A'..='Z' | '0'..='9' | '_')

// Refuses a name that a condition couldn't spell.
pub fn check_name(name: Str) {
  is_word = name.get(0) is some(first)
    and not first.is_digit()
    and name.skip(0, name_characters) == name.size
  if not is_word or name.equals_no_case_ascii("not") {
    fail Problem.refused(
      "\"{name}\" can't be a name: use letters, digits and _, with no digit first, and not \"not\""
    )
  }
}

// Reads a definition such as "town:text".
pub fn parse_column(definition: Str) -> Column {
  (name, kind_name) = definition.cut(':')
  check_name(name)
  kind = Kind.from_name(kind_name else "")
    else fail Problem.refused("write the column {name} as {name}:int or {name}:text")
  Column { name, kind }
}

pub fn parse_columns(definitions: [Text]) -> List<Column> {
  var columns = List<Column>()
  for definition in definitions {
    column = parse_column(definition)
    if columns.any(each => each.name == column.name) {
      fail Problem.refused("there are two columns named {column.name}")
    }

    columns.push(column)
  }

  columns
}

pub fn find_column(columns: [Column], name: Str) -> Size {
  columns.find_where(column => column.name == name)
    else fail Problem.refused("there's no column named {name}")
}

expect parse_columns(["id:int", "_Town2:text"])
  == [Column { name: "id", kind: :int }, Column { name: "_Town2", kind: :text }]

test "a bad definition is refused" {
  definition = each("id", "id:", "id:float", ":int", "2x:int", "a b:int", "é:int", "NOT:int")
  expect parse_columns([definition]) fails Problem.refused(_)
  expect parse_columns(["id:int", "id:text"]) fails Problem.refused(_)
}
