import ./generators { AnyCondition, AnyRow }
import ./values { Row }

// Returns whether the shape matches, and checks that each part's condition agrees with its shape.
fn shape_matches(term: Term, row: Row) -> Bool {
  is_match = match term.shape {
    :column(column, set) => set.has(row.cells[column])
    :group(:all, parts) => not parts.map(part => shape_matches(part, row)).has(false)
    :group(:any, parts) => parts.map(part => shape_matches(part, row)).has(true)
  }

  expect is_match == term.condition.matches(row)
  is_match
}

test "a term matches the same rows as its condition" (shape: AnyCondition, picks: AnyRow) {
  condition = shape.within(3)
  expect shape_matches(of_condition(condition), picks.row()) == condition.matches(picks.row())
}

test "any condition on one column becomes one set" (shape: AnyCondition) {
  expect of_condition(shape.within(1)).shape is :column(0, _)
}

test "a column's tests are merged across brackets" {
  (a, b) = (Condition.cell(0, :is_missing), Condition.cell(1, :is_missing))
  term = of_condition(:all_of([a, :negated(:any_of([b, a]))]))
  expect term.shape is :group(:all, parts)
    and parts.map(part => part.condition)
      == [Condition.all_of([a, :negated(a)]), Condition.negated(b)]
}
