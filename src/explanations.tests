import ./catalog { Settings }
import ./conditions { Condition }
import ./generators { AnyCondition, AnyRow }
import ./statistics

const columns: List<Column> = [
  Column { name: "a", kind: :int },
  Column { name: "b", kind: :text },
  Column { name: "c", kind: :int },
]

test "each step's true count is that of its own condition" (
  picks: List<AnyRow>,
  shape: AnyCondition,
) {
  rows = picks.map(pick => pick.row())
  condition = shape.within(3)
  estimate = estimates.estimate(condition, statistics.of_sample(rows, 3, rows.size, Settings {}))
  var explanation = of_estimate(estimate)
  for row in rows { explanation.count(row) }

  expect explanation.steps[0].estimate.condition == condition
  for step in explanation.steps {
    expect step.actual == rows.count(row => step.estimate.condition.matches(row))
  }

  // The values include a zero byte, which mustn't reach a terminal.
  expect not explanation.text(columns, rows.size, none).contains("\u{0}")
}

// A kept edit, as the row before and after it.
data AnyEdit { before: AnyRow?, after: AnyRow? }

fn AnyEdit.as_kept(self) -> KeptEdit? {
  match (@before, @after) {
    (some(before), some(after)) => :changed(before.row(), after.row())
    (some(before), none) => :deleted(before.row())
    (none, some(after)) => :inserted(after.row())
    (none, none) => none
  }
}

fn is_match(condition: Condition, pick: AnyRow?) -> Bool {
  pick is some(present) and condition.matches(present.row())
}

// A plain model: start from the rows at the sample, count the gains and losses, scale those up to
// the edit count, and take the nearest number that's possible. Returns the corrections of this step
// and all below it.
fn by_the_rule(
  estimate: Estimate,
  kept: [AnyEdit],
  corrector: Corrector,
  rows_now: Int,
) -> List<Correction> {
  condition = estimate.condition
  gains =
    kept.count(each => is_match(condition, each.after) and not is_match(condition, each.before))
  losses =
    kept.count(each => is_match(condition, each.before) and not is_match(condition, each.after))
  [gained, lost] = [gains, losses].map(count => {
    (F64(count * corrector.edit_count) / F64(kept.size)).round().to_int() else panic("it's small")
  }) else panic("there are two")

  when_sampled = estimate.rows(corrector.rows_then)
  parts = estimate.parts.map(part => by_the_rule(part, kept, corrector, rows_now))
  possible = List.filled_by(rows_now + 1, rows => rows).filter(rows => parts.all(part => {
    if estimate.reason is :combined(:all, _) { rows <= part[0].rows } else { rows >= part[0].rows }
  }))

  rows = possible.min_by(each => (each - (when_sampled + gained - lost)).abs())
    else panic("some number is possible")
  [Correction { when_sampled, gained, lost, rows }] + parts.flat_map(part => part)
}

type RowCount = Int where 0 <= it <= 40

test "each step is corrected as a plain model does it" (
  picks: List<AnyRow>,
  shape: AnyCondition,
  edits: List<AnyEdit>,
  unsampled: RowCount,
  unkept: RowCount,
  rows_now: RowCount,
) {
  kept = edits.filter(each => each.as_kept() is not none)
  if picks.is_empty() or kept.is_empty() { return }  // Then there's no correction.

  rows = picks.map(pick => pick.row())
  corrector = Corrector {
    rows_then: rows.size + unsampled,
    kept: kept.size,
    edit_count: kept.size + unkept,
  }

  known = statistics.of_sample(rows, 3, corrector.rows_then, Settings {})
  estimate = estimates.estimate(shape.within(3), known)
  var explanation = of_estimate(estimate)
  for kept_edit in kept.filter_map(each => each.as_kept()) { explanation.count_edit(kept_edit) }
  expect explanation.corrections(corrector, rows_now)
    == by_the_rule(estimate, kept, corrector, rows_now)
}
