import ./catalog { Settings }
import ./samples { AnyCondition, AnyRow }
import ./values { Row }

fn count(rows: [Row], condition: Condition) -> Int { rows.count(row => condition.matches(row)) }

test "an estimate on one column is exact if every value is common" (
  picks: List<AnyRow>,
  shape: AnyCondition,
) {
  rows = picks.map(pick => pick.row())
  known = statistics.of_sample(rows, 3, rows.size, Settings {})
  condition = shape.within(1)
  expect estimate(condition, known).rows(rows.size) == count(rows, condition)
}

type Few = Int where 0 <= it <= 3

test "coarse statistics give an estimate for any condition" (
  picks: List<AnyRow>,
  shape: AnyCondition,
  common: Few,
  buckets: Few,
  unsampled: u16,
  rows_now: u16,
) {
  rows = picks.map(pick => pick.row())
  var settings = Settings {}
  (settings.detail.common, settings.detail.buckets) = (common, buckets + 1)
  known = statistics.of_sample(rows, 3, rows.size + unsampled, settings)
  whole = estimate(shape.within(3), known)
  expect 0 <= whole.rows(rows_now) <= rows_now

  // An "and" is no more than any of its parts, and an "or" is no less.
  for part in whole.parts {
    if whole.reason is :combined(:all) {
      expect whole.rows(rows_now) <= part.rows(rows_now)
    } else {
      expect whole.rows(rows_now) >= part.rows(rows_now)
    }
  }
}
