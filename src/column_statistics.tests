import random

fn cells_of(numbers: [Int?]) -> List<Value?> {
  numbers.map(number => number.map(n => Value.int(n)))
}

fn bucket(low: Int, high: Int, distinct: Positive, rows: Size) -> Bucket {
  Bucket { span: Span { low: :int(low), high: :int(high), distinct }, rows }
}

test "a column is split into missing values, common values and buckets" {
  cells = cells_of([9, none, 4, 1, 9, 3, 4, 9, 7, 3, none, 8])
  summary =
    summarize(cells, Coverage { sampled: 12, table_rows: 12 }, Detail { common: 2, buckets: 2 })
  expect summary.missing == 2 and summary.distinct == 6
  expect summary.common
    == [Common { item: Value.int(9), rows: 3 }, Common { item: Value.int(3), rows: 2 }]
  expect summary.buckets == [bucket(1, 4, 2, 3), bucket(7, 8, 2, 2)]
}

type UpToSix = Int where 0 <= it <= 6

test "each count is true of the sample" (
  numbers: List<UpToSix?>,
  common: UpToSix,
  buckets: UpToSix,
  unsampled: u8,
) {
  cells = cells_of(numbers.map(number => number))
  coverage = Coverage { sampled: cells.size, table_rows: cells.size + unsampled }
  summary = summarize(cells, coverage, Detail { common, buckets: buckets + 1 })
  expect summary.common.size <= common and summary.buckets.size <= buckets + 1
  for each in summary.common { expect each.rows == cells.count(cell => cell == each.item) }

  var others = numbers.filter_map(number => number).sorted()
  seen = Set.of(others).size
  expect seen <= summary.distinct <= seen + unsampled

  // Each bucket has the next rows in order, and no value in it is seen more than a common one.
  others.retain(number => not summary.common.any(each => each.item == :int(number)))
  for each in summary.common {
    expect others.all(number => others.count(other => other == number) <= each.rows)
  }

  for each in summary.buckets {
    expect (each.span.low, each.span.high) == (:int(others[0]), :int(others[each.rows - 1]))
    others.remove_range(0, each.rows)
  }

  expect others.is_empty()
}

test "distinct values are estimated within a tenth, and luck makes no common values" {
  distinct = each(5_000, 100_000)
  var rng = random.new(1)
  cells = cells_of(List.filled_by(10_000, _ => rng.below(distinct)))
  summary = summarize(cells, Coverage { sampled: 10_000, table_rows: 1_000_000 }, Detail {})
  expect (summary.distinct - distinct).abs() <= distinct / 10
  expect summary.common.is_empty()
}

test "a column with no repeats is taken to be unique" {
  cells = cells_of(List.filled_by(500, index => index * 1000))
  expect summarize(cells, Coverage { sampled: 500, table_rows: 70_000 }, Detail {}).distinct
    == 70_000
}

test "the widest span doesn't overflow" {
  ends = [Value.int(each(Int.min_value(), 0, 1)), Value.int(Int.max_value())]
  expect Span.around(ends, Coverage { sampled: 2, table_rows: 2 }).distinct == 2
}
