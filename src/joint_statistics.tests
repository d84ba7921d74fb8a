import ./generators { AnyRow, Few }

const any_relation = Relation { predictor: 0, predicted: 1, basis: :values, strength: 1.0 }

pub fn is_within(cell: Value?, side: Span?) -> Bool {
  (some(value), some(span)) = (cell, side) else return cell is none and side is none
  not value.is_before(span.low) and not span.high.is_before(value)
}

test "every pair is counted as common or lies in a bucket" (
  picks: List<AnyRow>,
  common: Few,
  buckets: Few,
  unsampled: u8,
) {
  pairs = picks.map(pick => Pair { first: pick.row().cells[0], second: pick.row().cells[1] })
  coverage = Coverage { sampled: pairs.size, table_rows: pairs.size + unsampled }
  joint = summarize(any_relation, pairs, coverage, Detail { common, buckets: buckets + 1 })
  for each in joint.common { expect each.rows == pairs.count(pair => pair == each.item) }

  others = pairs.filter(pair => not joint.common.any(each => each.item == pair))
  for pair in others {
    expect joint.buckets.any(
      each => is_within(pair.first, each.first) and is_within(pair.second, each.second)
    )
  }

  for each in joint.buckets {
    expect others.count(
      pair => is_within(pair.first, each.first) and is_within(pair.second, each.second)
    ) >= each.rows
  }
}

test "buckets follow a diagonal" {
  pairs = List.filled_by(40, n => Pair { first: Value.int(n), second: Value.int(100 - n) })
  joint = summarize(
    any_relation,
    pairs,
    Coverage { sampled: 40, table_rows: 40 },
    Detail { common: 0, buckets: 1 },
  )
  expect joint.buckets.map(each => (each.first?.low, each.second?.high, each.rows))
    == [10, 0, 30, 20].map(n => (some(Value.int(n)), some(Value.int(100 - n)), Size(10)))
}
