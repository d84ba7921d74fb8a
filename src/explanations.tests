import ./catalog { Settings }
import ./samples { AnyCondition, AnyRow }
import ./statistics

const columns: List<Column> = [
  Column { name: "a", kind: :int },
  Column { name: "b", kind: :text },
  Column { name: "c", kind: :int },
]

test "each step's true count is that of its own condition" (
  picks: List<AnyRow>,
  shape: AnyCondition,
) {
  rows = picks.map(pick => pick.row())
  condition = shape.within(3)
  estimate = estimates.estimate(condition, statistics.of_sample(rows, 3, rows.size, Settings {}))
  var explanation = of_estimate(estimate)
  for row in rows { explanation.count(row) }

  expect explanation.steps[0].estimate.condition == condition
  for step in explanation.steps {
    expect step.actual == rows.count(row => step.estimate.condition.matches(row))
  }

  // The values include a zero byte, which mustn't reach a terminal.
  expect not explanation.text(columns, rows.size, none).contains("\u{0}")
}
