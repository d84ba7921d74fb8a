// Conditions on rows, which mean what they do in SQL.
import ./schema { Column }
import ./values { Row, Value }

// A symbol comes before any that it starts with, since the parser tries them in order.
pub table Operator | symbol: Str {
  at_most          | "<="
  at_least         | ">="
  unequal          | "!="
  equal            | "="
  less             | "<"
  greater          | ">"
}

// What's asked of one cell.
pub type Test =
  | compare(Operator, Value)
  | between(low: Value, high: Value)
  | one_of(Set<Value>)
  | is_missing

pub type Condition =
  | cell(column: Size, Test)
  | negated(Condition)
  | all_of(List<Condition>)
  | any_of(List<Condition>)

pub fn every_row() -> Condition { :all_of([]) }

pub fn Condition.matches(self, row: Row) -> Bool { @is_known_to_be(true, row) }

// A comparison with a missing value is unknown, which is neither true nor false.
fn Condition.is_known_to_be(self, truth: Bool, row: Row) -> Bool {
  match self {
    :cell(column, test) => match row.cells[column] {
      some(value) => test.passes(value) == truth
      none => truth and test is :is_missing
    }
    :negated(inner) => inner.is_known_to_be(not truth, row)
    :all_of(parts) if truth => parts.all(part => part.is_known_to_be(true, row))
    :all_of(parts) => parts.any(part => part.is_known_to_be(false, row))
    :any_of(parts) if truth => parts.any(part => part.is_known_to_be(true, row))
    :any_of(parts) => parts.all(part => part.is_known_to_be(false, row))
  }
}

fn Test.passes(self, value: Value) -> Bool {
  match self {
    :compare(:equal, other) => value == other
    :compare(:unequal, other) => value != other
    :compare(:less, other) => value.is_before(other)
    :compare(:at_least, other) => not value.is_before(other)
    :compare(:greater, other) => other.is_before(value)
    :compare(:at_most, other) => not other.is_before(value)
    :between(low, high) => not value.is_before(low) and not high.is_before(value)
    :one_of(listed) => listed.has(value)
    :is_missing => false
  }
}

// The condition as it would be typed.
pub fn Condition.spelled(self, columns: [Column]) -> Text {
  match self {
    :cell(column, test) => "{columns[column].name} {test.spelled()}"
    :negated(:cell(column, :is_missing)) => "{columns[column].name} is not null"
    :negated(inner) => "not {inner.spelled_as_part(columns)}"
    :all_of(parts) => parts.map(part => part.spelled_as_part(columns)).join(" and ")
    :any_of(parts) => parts.map(part => part.spelled_as_part(columns)).join(" or ")
  }
}

fn Condition.spelled_as_part(self, columns: [Column]) -> Text {
  if self is :all_of(_) | :any_of(_) { "({@spelled(columns)})" } else { @spelled(columns) }
}

fn Test.spelled(self) -> Text {
  match self {
    :compare(operator, value) => "{operator.symbol} {value.literal()}"
    :between(low, high) => "between {low.literal()} and {high.literal()}"
    :one_of(listed) => "in ({listed.map(value => value.literal()).join(", ")})"
    :is_missing => "is null"
  }
}
