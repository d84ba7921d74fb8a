import ./column_statistics { Detail }
import ./generators { AnyRow, Few }

test "the setting for pairs never changes a column's statistics" (
  picks: List<AnyRow>,
  pairs: Few,
  common: Few,
  buckets: Few,
  unsampled: u8,
) {
  // Repeating the rows makes their columns related.
  rows = picks.flat_map(pick => List.filled(10, pick.row()))
  detail = Detail { common, buckets: buckets + 1 }
  with_none = of_sample(rows, 3, rows.size + unsampled, Settings { detail, pairs: 0 })
  with_some = of_sample(rows, 3, rows.size + unsampled, Settings { detail, pairs: pairs + 1 })
  expect with_none.columns == with_some.columns and with_none.coverage == with_some.coverage
}

test "widened statistics are those of the widened rows" (
  picks: List<AnyRow>,
  added: Few,
  common: Few,
  unsampled: u8,
) {
  var rows = picks.flat_map(pick => List.filled(10, pick.row()))
  settings = Settings { detail: Detail { common } }
  var known = of_sample(rows, 3, rows.size + unsampled, settings)
  known.widen(3 + added)
  for edit row in rows { row.widen(3 + added) }
  expect known == of_sample(rows, 3 + added, rows.size + unsampled, settings)
}
