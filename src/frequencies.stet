// Counting in a sorted sample, whether it holds single values or pairs of them.

pub type Positive = Int where it >= 1

// How much of a table a sample holds.
pub data Coverage { sampled: Size, table_rows: Size } where sampled <= table_rows

pub fn Coverage.is_complete(self) -> Bool { @sampled == @table_rows }

// Estimates how many different items the table has, among its rows that are like these. This is
// Haas and Stokes's estimator: the more items were seen only once, the more were never seen.
pub fn estimate_distinct<T: Equal + Copy>(sorted: [T], coverage: Coverage) -> Size {
  runs = equal_runs(sorted)
  if runs.is_empty() or coverage.is_complete() { return runs.size }

  seen_once = F64(runs.count(run => run.size == 1))
  rate = F64(coverage.sampled) / F64(coverage.table_rows)
  rows = F64(sorted.size)
  estimate = rows * F64(runs.size) / (rows - seen_once + seen_once * rate)
  estimate.round().to_int(runs.size, coverage.table_rows)
    else panic("the estimate is between the items seen and the table's rows")
}

// Cuts the items into stretches of equal ones.
pub fn equal_runs<T: Equal + Copy>(sorted: [T]) -> List<[T]> {
  from sorted
  claim result.sum(run => run.size) == sorted.size
  claim every run in result { run.size >= 1 }

  var runs = List<[T]>(), start: Size = 0
  while start < sorted.size {
    var end = start + 1
    while end < sorted.size and sorted[end] == sorted[start] { end += 1 }
    runs.push(sorted[start..end])
    start = end
  }

  runs
}

// Cuts the items into `limit` parts of equal size, with the remainder spread over the first few. If
// there aren't that many items, each is a part.
pub fn equal_parts<T>(items: [T], limit: Positive) -> List<[T]> {
  from items
  claim result.size == min(limit, items.size)
  claim result.sum(part => part.size) == items.size
  claim every part in result {
    1 <= part.size and result[0].size - 1 <= part.size <= result[0].size
  }

  var parts = List<[T]>(), start: Size = 0
  count = min(limit, items.size)
  if count == 0 { return parts }

  (least, extra) = (items.size / count, items.size % count)
  for index in 0..count {
    invariant parts.size == index and start == index * least + min(index, extra)
    invariant parts.sum(part => part.size) == start
    invariant every at, part in parts { part.size == least + Int(at < extra) }

    size = least + Int(index < extra)
    parts.push(items[start..start + size])
    start += size
  }

  parts
}

// An item that has its own count in the statistics.
pub data Common<T> { item: T, rows: Size }

// Returns up to `limit` common items, with the most common first, and all the other rows in order.
pub fn split_common<T: Equal + Copy>(
  sorted: [T],
  limit: Size,
  coverage: Coverage,
) -> (List<Common<T>>, List<T>) {
  claim result.0.sum(each => each.rows) + result.1.size == sorted.size

  runs = equal_runs(sorted)
  chosen =
    choose_common(runs.map(run => run.size), limit, coverage, estimate_distinct(sorted, coverage))
  var common = List<Common<T>>(), others = List<T>()
  for index, run in runs {
    invariant common.sum(each => each.rows) + others.size == runs[..index].sum(each => each.size)

    if chosen.has(index) {
      common.push(Common { item: run[0], rows: run.size })
    } else {
      others.extend(run)
    }
  }

  common.sort_by(each => -each.rows)
  (common, others)
}

// Returns the positions of the counts that are worth keeping.
fn choose_common(counts: [Size], limit: Size, coverage: Coverage, distinct: Size) -> Set<Int> {
  has_room_for_all = counts.size <= limit and (coverage.is_complete() or not counts.has(1))
  least = if has_room_for_all { 1 } else { least_common_count(counts.sum(), distinct, coverage) }
  var positions = List.filled_by(counts.size, index => index)
  positions.retain(index => counts[index] >= least)
  positions.sort_by(index => -counts[index])
  Set.of(positions.first_items(limit))
}

// A count of this size is usually within a fifth of the truth.
const trusted_count = 25

// A few of many equally rare items are drawn several times by luck, and would be overestimated if
// they were kept. So a small count has to stand well clear of the average.
fn least_common_count(rows: Int, distinct: Size, coverage: Coverage) -> Int {
  if coverage.is_complete() or distinct == 0 { return 2 }
  average = rows.ceil_div(distinct)
  min(average + (16 * average).isqrt() + 4, trusted_count)
}
