// What a table's cells hold.
import bytes { Bytes }
import ./problems { Problem }
import ./schema { Column }

pub type Value = int(Int) | text(Text)

// A row has a cell for each column, which is none if the value is missing.
pub data Row { cells: List<Value?> }

pub Row is Bytes { is_saved = true }

// A stored row has no cells for the columns that were added after it was written. This gives it
// them, for a table that now has `width` columns.
pub fn Row.widen(edit self, width: Size) {
  claim is_widened(old self, self, width)

  @cells.grow_to(width, none)
}

// Rule 10: the row has every cell that was stored, in its place, and the others are missing.
pub spec fn is_widened(stored: Row, row: Row, width: Size) -> Bool {
  row.cells.size == max(stored.cells.size, width) and every at, cell in row.cells {
    if at < stored.cells.size { identical(cell, stored.cells[at]) } else { cell is none }
  }
}

test "a widened row keeps its cells, and the new ones are missing" (row: Row, added: u8) {
  var wide = copy row
  wide.widen(row.cells.size + added)
  expect wide.cells == row.cells + List<Value?>.filled(added, none)
}

// Reads a value as it's written in a CSV file, without quotes.
pub fn parse(column: Column, text: Str) -> Value {
  match column.kind {
    :text => :text(text)
    :int => :int(text.to_int() else fail not_an_integer(column, text))
  }
}

fn not_an_integer(column: Column, text: Str) -> Problem {
  Problem.refused("{column.name} holds 64-bit integers, and \"{text}\" isn't one")
}

// The reverse of `parse`.
pub fn Value.plain_text(self) -> Text {
  match self {
    :int(number) => "{number}"
    :text(text) => text
  }
}

// The value as a condition spells it.
pub fn Value.literal(self) -> Text {
  match self {
    :int(number) => "{number}"
    :text(text) => "'{text.replace("'", "''")}'"
  }
}

// Texts are ordered by their bytes, and come after all the integers.
pub fn Value.is_before(self, other: Value) -> Bool {
  match self {
    :int(number) => other is not :int(other_number) or number < other_number
    :text(text) => other is :text(other_text) and text < other_text
  }
}

pub fn first() -> Value { :int(Int.min_value()) }

// The very next value in that order, with nothing in between.
pub fn Value.next(self) -> Value {
  match self {
    :int(number) => if number == Int.max_value() { :text("") } else { :int(number + 1) }
    :text(text) => :text("{text}\u{0}")
  }
}

// Orders cells, with the missing ones first.
pub fn is_cell_before(cell: Value?, other: Value?) -> Bool {
  other is some(later) and (cell is not some(earlier) or earlier.is_before(later))
}
