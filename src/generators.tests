// Generated counts, cells and conditions for the tests. There are few values, so that they often
// meet.
import ./conditions { Condition, Operator, Test }
import ./values { Row, Value }

pub type Few = Int where 0 <= it <= 3

pub table Number | number: Int {
  lowest         | Int.min_value()
  zero           | 0
  one            | 1
  two            | 2
  four           | 4
  highest        | Int.max_value()
}

pub table Word | word: Str {
  empty        | ""
  a            | "a"
  after_a      | "a\u{0}"
  ab           | "ab"
  accented     | "é"
}

pub fn Number.value(self) -> Value { :int(@number) }

pub fn Word.value(self) -> Value { :text(@word) }

// One generated value for each kind of column.
pub data Pick { number: Number, word: Word }

// Column 1 holds texts, and the others hold integers.
pub fn Pick.value_for(self, column: Size) -> Value {
  if column == 1 { @word.value() } else { @number.value() }
}

pub type AnyTest = compare(Operator, Pick) | between(Pick, Pick) | one_of(Pick, Pick) | is_missing

pub fn AnyTest.on(self, column: Size) -> Test {
  match self {
    :compare(operator, pick) => :compare(operator, pick.value_for(column))
    :between(low, high) => :between(low.value_for(column), high.value_for(column))
    :one_of(a, b) => :one_of(Set.of([a.value_for(column), b.value_for(column)]))
    :is_missing => :is_missing
  }
}

pub type ColumnIndex = Int where 0 <= it <= 2

pub type AnyCondition =
  | cell(ColumnIndex, AnyTest)
  | negated(AnyCondition)
  | both(AnyCondition, AnyCondition)
  | either(AnyCondition, AnyCondition)

// Columns from `width` on are folded onto the earlier ones.
pub fn AnyCondition.within(self, width: Size) -> Condition {
  match self {
    :cell(column, test) => :cell(column % width, test.on(column % width))
    :negated(inner) => :negated(inner.within(width))
    :both(a, b) => :all_of([a.within(width), b.within(width)])
    :either(a, b) => :any_of([a.within(width), b.within(width)])
  }
}

pub data AnyRow { picks: [Pick?; 3] }

pub fn AnyRow.row(self) -> Row {
  Row { cells: List.filled_by(3, column => @picks[column].map(pick => pick.value_for(column))) }
}
