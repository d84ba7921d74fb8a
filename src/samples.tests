// Generated cells and conditions for the tests. There are few values, so that they often meet.
import ./conditions { Condition, Operator, Test }
import ./values { Row, Value }

pub table Number | number: Int {
  lowest         | Int.min_value()
  zero           | 0
  one            | 1
  two            | 2
  four           | 4
  highest        | Int.max_value()
}

pub table Word | word: Str {
  empty        | ""
  a            | "a"
  after_a      | "a\u{0}"
  ab           | "ab"
  accented     | "é"
}

pub fn Number.value(self) -> Value { :int(@number) }

pub fn Word.value(self) -> Value { :text(@word) }

// One generated value for each kind of column.
pub data Pick { number: Number, word: Word }

// Column 1 holds texts, and the others hold integers.
pub fn Pick.value_for(self, column: Size) -> Value {
  if column == 1 { @word.value() } else { @number.value() }
}

pub type AnyTest = compare(Operator, Pick) | between(Pick, Pick) | one_of(Pick, Pick) | is_missing

pub fn AnyTest.on(self, column: Size) -> Test {
  match self {
    :compare(operator, pick) => :compare(operator, pick.value_for(column))
    :between(low, high) => :between(low.value_for(column), high.value_for(column))
    :one_of(a, b) => :one_of(Set.of([a.value_for(column), b.value_for(column)]))
    :is_missing => :is_missing
  }
}
