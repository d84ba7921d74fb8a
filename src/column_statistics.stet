// What a sample says about one column.
import bytes { Bytes }
import ./frequencies { Common, Coverage, Positive }
import ./value_sets { Range }
import ./values { Value }

// The lowest and highest of some sampled values, and an estimate of how many different ones they
// stand for in the table.
pub data Span { low: Value, high: Value, distinct: Positive }

pub fn Span.around(sorted: [Value], coverage: Coverage) -> Span {
  require not sorted.is_empty()

  (low, high) = (sorted[0], sorted[sorted.size - 1])
  distinct = frequencies.estimate_distinct(sorted, coverage)
  if room_between(low, high) is some(room) and room < distinct {
    return Span { low, high, distinct: room }
  }

  Span { low, high, distinct }
}

pub fn Span.bounds(self) -> Range { Range { from: @low, to: @high.next() } }

// How many values there are from `low` to `high`, unless there are too many to count.
fn room_between(low: Value, high: Value) -> Int? {
  if low == high { return 1 }
  (:int(first), :int(last)) = (low, high) else return none
  (try last.checked_sub(first)).checked_add(1)
}

// Neighboring buckets may share the value at their edge, so that they can have equal rows.
pub data Bucket { span: Span, rows: Size }

// All but `distinct` count rows of the sample, and not of the table.
pub type ColumnStatistics {
  pub readonly sampled: Size,
  pub readonly missing: Size,
  pub readonly common: List<Common<Value>>,
  pub readonly buckets: List<Bucket>,  // The values that aren't common, in order.
  pub readonly distinct: Size,
}
  // Rule 1: every sampled row is counted once.
  claim @missing + @common.sum(each => each.rows) + @buckets.sum(each => each.rows) == @sampled
  // Rule 2: the buckets hold equal numbers of rows, give or take one.
  claim every bucket in @buckets { @buckets[0].rows - 1 <= bucket.rows <= @buckets[0].rows }

pub ColumnStatistics is Bytes

// How many common values and buckets a column may have.
pub data Detail { common: Size = 100, buckets: Positive = 100 }

pub fn summarize(cells: [Value?], coverage: Coverage, detail: Detail) -> ColumnStatistics {
  claim result.sampled == cells.size
  claim result.missing == cells.count(cell => cell is none)

  var present = List<Value>(), missing: Size = 0
  for cell in cells {
    if cell is some(value) { present.push(value) } else { missing += 1 }
  }

  present.sort_with((a, b) => a.is_before(b))

  (common, others) = frequencies.split_common(present, detail.common, coverage)
  buckets = frequencies.equal_parts(others, detail.buckets)
    .map(part => Bucket { span: Span.around(part, coverage), rows: part.size })
  distinct = common.size + frequencies.estimate_distinct(others, coverage)
  ColumnStatistics { sampled: cells.size, missing, common, buckets, distinct }
}

// What `summarize` gives for a column that has no value in any of the sampled rows.
pub fn all_missing(sampled: Size) -> ColumnStatistics {
  claim result.sampled == sampled and result.missing == sampled

  ColumnStatistics { sampled, missing: sampled, common: [], buckets: [], distinct: 0 }
}
