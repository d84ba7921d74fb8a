import ./conditions { Condition }
import ./generators { AnyTest, Number, Pick }
import ./values { Row }

type Tests = List<(AnyTest, Bool)> where it.size >= 1

test "a set has just the cells that its condition matches" (
  tests: Tests,
  pick: Pick?,
  is_text: Bool,
) {
  column = Int(is_text)
  cell = pick.map(each => each.value_for(column))
  row = Row { cells: [cell, cell] }
  sets = tests.map(((test, truth)) => where_test_is(truth, test.on(column)))
  parts = tests.map(((test, truth)) => {
    plain = Condition.cell(column, test.on(column))
    if truth { plain } else { Condition.negated(plain) }
  })

  expect union(sets).has(cell) == Condition.any_of(parts).matches(row)
  expect intersection(sets).has(cell) == Condition.all_of(parts).matches(row)
}

fn range(from: Int, to: Int) -> Range { Range { from: :int(from), to: :int(to) } }

test "a range is divided at the set's edges" {
  set = where_test_is(true, :one_of(Set.of([
    Value.int(7),
    Value.int(2),
    Value.int(3),
    Value.int(9),
  ])))
  expect set.divide(range(3, 9))
    == Division { inside: [range(3, 4), range(7, 8)], outside: [range(4, 7), range(8, 9)] }
}

expect union([only(:int(1)), only(:int(5))]).separate_values() == 2
expect only(:int(1)).other_values().separate_values() is none

expect intersection([starting_at(:int(5)), starting_at(:int(6)).other_values()])
  == ValueSet { ..only(:int(5)), named: Set() }
