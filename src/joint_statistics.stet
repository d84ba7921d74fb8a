// What a sample says about two related columns.
import bytes { Bytes }
import ./column_statistics { Detail, Span }
import ./frequencies { Common, Coverage, Positive }
import ./neighbors
import ./relations { Relation }
import ./values { Value, is_cell_before }

// A row's cells in the relation's predictor column and its predicted one.
pub data Pair { first: Value?, second: Value? }

// A bucket with two sides. A side is none if that column is missing in all of the rows.
pub data PairBucket { first: Span?, second: Span?, distinct: Positive, rows: Size }

pub type Side = first | second

pub type JointStatistics {
  pub readonly relation: Relation,
  pub readonly sampled: Size,
  pub readonly common: List<Common<Pair>>,
  pub readonly buckets: List<PairBucket>,
  // The side that's like a postal code, if each town on the other side has its codes together.
  pub readonly codes: Side? = none,
}
  // As in rule 1, every sampled row is counted once.
  claim @common.sum(each => each.rows) + @buckets.sum(each => each.rows) == @sampled

pub JointStatistics is Bytes

pub fn summarize(
  relation: Relation,
  take pairs: List<Pair>,
  coverage: Coverage,
  detail: Detail,
) -> JointStatistics {
  claim result.sampled == (old pairs).size
  claim identical(result.relation, relation)

  pairs.sort_with((a, b) => a.is_before(b))
  (common, others) = frequencies.split_common(pairs, detail.common, coverage)

  // A span can't hold missing values, so the rows that lack a side have their own buckets.
  (no_first, has_first) = partition(others, pair => pair.first is none)
  (neither, only_second) = partition(no_first, pair => pair.second is none)
  (only_first, both) = partition(has_first, pair => pair.second is none)
  buckets = grid(neither, coverage, 1)
    + grid(only_second, coverage, grid_side(detail, only_second.size, others.size))
    + grid(only_first, coverage, grid_side(detail, only_first.size, others.size))
    + grid(both, coverage, grid_side(detail, both.size, others.size))
  codes = side_with_codes(relation, pairs)
  JointStatistics { relation, sampled: pairs.size, common, buckets, codes }
}

fn side_with_codes(relation: Relation, sorted: [Pair]) -> Side? {
  if (try relation.value_predictor) == relation.predictor {
    return if neighbors.do_codes_lie_together(sorted) { :first } else { none }
  }

  var swapped = sorted.map(pair => Pair { first: pair.second, second: pair.first })
  swapped.sort_with((a, b) => a.is_before(b))
  if neighbors.do_codes_lie_together(swapped) { :second } else { none }
}

fn Pair.is_before(self, other: Pair) -> Bool {
  if @first == other.first {
    is_cell_before(@second, other.second)
  } else {
    is_cell_before(@first, other.first)
  }
}

// Returns the pairs that pass the test, and those that don't.
fn partition(pairs: [Pair], passes: fn(Pair) -> Bool) -> (List<Pair>, List<Pair>) {
  claim result.0.size + result.1.size == pairs.size

  var passed = List<Pair>(), failed = List<Pair>()
  for pair in pairs {
    if passes(pair) { passed.push(pair) } else { failed.push(pair) }
  }

  (passed, failed)
}

// Two columns get about four times the buckets of one, shared out by rows.
fn grid_side(detail: Detail, rows: Size, all_rows: Size) -> Positive {
  if rows == 0 { return 1 }
  share = detail.buckets.mul_div(rows, all_rows, :floor) else panic("rows is part of all_rows")
  max(2 * share.isqrt(), 1)
}

// Cuts sorted pairs into strips by their first cells, and each strip into buckets by their second.
// Where the columns move together, the buckets come out small and far apart. They hold too few rows
// to bear slivers of a neighbor's pair, so equal pairs stay together.
fn grid(sorted: [Pair], coverage: Coverage, side: Positive) -> List<PairBucket> {
  claim result.sum(bucket => bucket.rows) == sorted.size

  var buckets = List<PairBucket>()
  for strip in parts_of_whole_runs(sorted, side) {
    var by_second = copy strip
    by_second.sort_with((a, b) => is_cell_before(a.second, b.second))
    buckets.append(parts_of_whole_runs(by_second, side).map(part => bucket_around(part, coverage)))
  }

  buckets
}

// Cuts the pairs into at most `limit` parts of about the same size, but never between equal ones.
fn parts_of_whole_runs(pairs: [Pair], limit: Positive) -> List<[Pair]> {
  from pairs
  claim result.sum(part => part.size) == pairs.size

  var parts = List<[Pair]>(), start: Size = 0
  while start < pairs.size {
    var end = start + (pairs.size - start).ceil_div(limit - parts.size)
    while end < pairs.size and pairs[end] == pairs[end - 1] { end += 1 }
    parts.push(pairs[start..end])
    start = end
  }

  parts
}

// Equal pairs have to be next to each other.
fn bucket_around(pairs: [Pair], coverage: Coverage) -> PairBucket {
  claim result.rows == pairs.size

  first = span_around(pairs.filter_map(pair => pair.first), coverage)
  second = span_around(pairs.filter_map(pair => pair.second), coverage)
  distinct = frequencies.estimate_distinct(pairs, coverage)
  combinations = (first?.distinct else 1).checked_mul(second?.distinct else 1)
  PairBucket {
    first,
    second,
    distinct: if combinations is some(most) and most < distinct { most } else { distinct },
    rows: pairs.size,
  }
}

fn span_around(take present: List<Value>, coverage: Coverage) -> Span? {
  if present.is_empty() { return none }
  present.sort_with((a, b) => a.is_before(b))
  Span.around(present, coverage)
}
