import ./column_statistics { Detail }
import ./conditions { Test }
import ./generators { AnyTest, Pick }
import ./value_sets
import ./values { Value }

// The rows that a test is estimated to match, where the cells are a sample of `table_rows` rows.
fn estimate(cells: [Value?], table_rows: Size, detail: Detail, test: Test) -> Int {
  coverage = Coverage { sampled: cells.size, table_rows }
  column = column_statistics.summarize(cells, coverage, detail)
  for_column(column, coverage, value_sets.where_test_is(true, test)).matching.of_rows(table_rows)
}

const ten_buckets = Detail { common: 1, buckets: 10 }

test "evenly spread integers are estimated exactly, around a common one" {
  var cells: List<Value?> = List.filled_by(1000, index => Value.int(index))
  cells.grow_by(300, Value.int(5000))
  cells.grow_by(50, none)
  expect estimate(cells, 1350, ten_buckets, :between(:int(130), :int(459))) == 330
  expect estimate(cells, 1350, ten_buckets, :compare(:at_least, :int(990))) == 310
  expect estimate(cells, 1350, ten_buckets, :one_of(Set.of([Value.int(7), Value.int(5000)]))) == 301
  expect estimate(cells, 1350, ten_buckets, :compare(:unequal, :int(7))) == 1299
  expect estimate(cells, 1350, ten_buckets, :compare(:less, :int(0))) == 0
  expect estimate(cells, 1350, ten_buckets, :is_missing) == 50
}

test "a common value gets nothing more from the bucket around it" {
  cells: List<Value?> = [1, 2, 3, 3, 3, 3, 4, 5].map(number => Value.int(number))
  expect estimate(cells, 8, Detail { common: 1, buckets: 1 }, :compare(:equal, :int(3))) == 4
  expect estimate(cells, 8, Detail { common: 1, buckets: 1 }, :compare(:unequal, :int(3))) == 4
}

test "a value at the edge of two buckets isn't counted twice" {
  cells: List<Value?> = List.filled_by(110, index => Value.int(index / 10))
  for value in 0..=10 {
    expect estimate(cells, 110, Detail { common: 0, buckets: 2 }, :compare(:equal, :int(value)))
      == 10
  }
}

test "texts are placed within their bucket" {
  cells: List<Value?> = List.filled_by(1000, index => Value.text("user{(index + 50).zero_pad(4)}"))
  expect 19
    <= estimate(cells, 1000, ten_buckets, :between(:text("user0190"), :text("user0209")))
    <= 21
  expect 190
    <= estimate(cells, 10_000, ten_buckets, :between(:text("user0190"), :text("user0209")))
    <= 210
  expect estimate(cells, 1000, ten_buckets, :compare(:equal, :text("user0200"))) == 1
  expect estimate(cells, 1000, ten_buckets, :compare(:unequal, :text("user0200"))) == 999
}

test "a value between two buckets is absent only if the sample is complete" {
  cells: List<Value?> = List.filled_by(100, index => Value.int(index * 10))
  expect estimate(cells, 100, ten_buckets, :compare(:equal, :int(95))) == 0
  expect estimate(cells, 1000, ten_buckets, :compare(:equal, :int(95))) == 1
}

test "a range is wrong by no more than the buckets at its two ends" (
  picks: List<Pick?>,
  is_text: Bool,
  low: Pick,
  high: Pick,
  has_common: Bool,
) {
  column = Int(is_text)
  cells = picks.map(pick => pick.map(each => each.value_for(column)))
  test = AnyTest.between(low, high).on(column)
  actual = cells.count(cell => value_sets.where_test_is(true, test).has(cell))
  guess = estimate(cells, cells.size, Detail { common: Int(has_common), buckets: 6 }, test)
  expect (guess - actual).abs() <= 2 * (cells.size.ceil_div(6) - Int(not cells.is_empty()))
}
