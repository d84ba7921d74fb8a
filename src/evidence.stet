// How much of a sample a set of values matches, going by the sample's statistics alone.
import ./column_statistics { ColumnStatistics, Span }
import ./fractions { Amount, Fraction, Weighted }
import ./frequencies { Coverage }
import ./joint_statistics { JointStatistics, Pair, PairBucket, Side }
import ./value_sets { Range, ValueSet, are_separate_values }
import ./values { Value }

// Each group of sampled rows with the fraction of it that matches, and what they come to.
pub data Evidence {
  missing: Weighted,
  common: List<Weighted>,
  buckets: List<Weighted>,
  matching: Fraction,
}

pub fn for_column(column: ColumnStatistics, coverage: Coverage, set: ValueSet) -> Evidence {
  exceptions = exceptions_in(column)
  missing = Weighted { rows: column.missing, matching: all_or_none(set.has_missing) }
  common = column.common.map(each => Weighted {
    rows: each.rows,
    matching: all_or_none(set.has_value(each.item)),
  })

  buckets = List.filled_by(column.buckets.size, index => Weighted {
    rows: column.buckets[index].rows,
    matching: in_span(span_with_gap(column, coverage, index), set, exceptions),
  })

  Evidence { missing, common, buckets, matching: fractions.average([missing] + common + buckets) }
}

// The values that don't have an average value's rows in a bucket. A common one has none there, and
// one that's at the edge of two buckets has about half in each.
data Exceptions { common: Set<Value> = Set(), shared: Set<Value> = Set() }

fn exceptions_in(column: ColumnStatistics) -> Exceptions {
  var exceptions = Exceptions { common: Set.of(column.common.map(each => each.item)) }
  for index in 1..column.buckets.size {
    edge = column.buckets[index].span.low
    if edge == column.buckets[index - 1].span.high { exceptions.shared.add(edge) }
  }

  exceptions
}

// The rows whose two cells are in the two sets.
pub fn for_pair(joint: JointStatistics, first: ValueSet, second: ValueSet) -> Evidence {
  missing = Weighted { rows: 0, matching: fractions.zero() }  // A pair holds its own missing cells.
  common = joint.common.map(each => Weighted {
    rows: each.rows,
    matching: all_or_none(has_pair(first, second, each.item)),
  })

  counted = joint.common.map(each => each.item).filter(pair => has_pair(first, second, pair))
  asked = towns_with_ranges(joint, first, second)
  buckets = joint.buckets.map(bucket => Weighted {
    rows: bucket.rows,
    matching: asked?.in_reached(bucket) else in_pair_bucket(bucket, first, second, counted),
  })

  Evidence { missing, common, buckets, matching: fractions.average([missing] + common + buckets) }
}

fn has_pair(first: ValueSet, second: ValueSet, pair: Pair) -> Bool {
  first.has(pair.first) and second.has(pair.second)
}

// A condition that names towns and gives ranges of codes, where each town's codes lie together.
data TownsWithRanges { towns: read ValueSet, ranges: ValueSet, codes: Side }

fn towns_with_ranges(
  joint: JointStatistics,
  first: ValueSet,
  second: ValueSet,
) -> TownsWithRanges? {
  from first, second

  codes = try joint.codes
  towns = if codes is :first { second } else { first }
  if not towns.whole().is_all_named() { return none }
  ranges = if codes is :first { first.given_ranges() } else { second.given_ranges() }
  TownsWithRanges { towns, ranges, codes }
}

// A range that's asked for with a town is probably that town's own, and not an even slice of each
// town in the bucket. So all of the towns' rows count. Returns none for a bucket out of its reach.
fn TownsWithRanges.in_reached(self, bucket: PairBucket) -> Fraction? {
  (code_span, town_span) = match @codes {
    :first => (try bucket.first, try bucket.second)
    :second => (try bucket.second, try bucket.first)
  }

  (reached, _) = @ranges.divide(bounds_of(code_span))
  if reached.is_empty() { none } else { in_span(town_span, @towns, Exceptions {}) }
}

// `counted_elsewhere` has the common pairs that match.
fn in_pair_bucket(
  bucket: PairBucket,
  first: ValueSet,
  second: ValueSet,
  counted_elsewhere: [Pair],
) -> Fraction {
  (in_first, in_second) = (in_side(bucket.first, first), in_side(bucket.second, second))
  (some(firsts), some(seconds)) = (
    values_in_side(bucket.first, first),
    values_in_side(bucket.second, second),
  ) else return in_first.times(in_second)

  // Few of the combinations in a bucket occur, but one that's asked for by name probably does. So
  // it gets the rows of an average pair, and not the much smaller product of its sides.
  counted = counted_elsewhere.count(
    pair => side_has(bucket.first, pair.first) and side_has(bucket.second, pair.second)
  )
  named = firsts * seconds - counted
  fractions.ratio(min(named, bucket.distinct), bucket.distinct).at_most(in_first).at_most(in_second)
}

fn in_side(side: Span?, set: ValueSet) -> Fraction {
  if side is some(span) { in_span(span, set, Exceptions {}) } else { all_or_none(set.has_missing) }
}

// How many of the set's cells lie within the side, if they're all separate ones.
fn values_in_side(side: Span?, set: ValueSet) -> Size? {
  span = side else return Int(set.has_missing)
  (inside, _) = set.divide(bounds_of(span))
  (ranges, _) = set.whole().divide(bounds_of(span))

  // What's left of a range wasn't asked for by name, however little it is.
  if are_separate_values(ranges) { inside.size } else { none }
}

fn side_has(side: Span?, cell: Value?) -> Bool {
  span = side else return cell is none
  cell is some(value) and not value.is_before(span.low) and not span.high.is_before(value)
}

fn all_or_none(is_match: Bool) -> Fraction {
  if is_match { fractions.one() } else { fractions.zero() }
}

// A partial sample misses the values between two buckets, so they go with the later one, unless
// that holds a single value.
fn span_with_gap(column: ColumnStatistics, coverage: Coverage, index: Size) -> Span {
  var span = copy column.buckets[index].span
  if index == 0 or coverage.is_complete() or span.low == span.high { return span }

  after_previous = column.buckets[index - 1].span.high.next()
  if after_previous.is_before(span.low) { span.low = after_previous }
  span
}

fn bounds_of(span: Span) -> Range { Range { from: span.low, to: span.high.next() } }

// The fraction of a span's rows that are in the set.
fn in_span(span: Span, set: ValueSet, exceptions: Exceptions) -> Fraction {
  (inside, outside) = set.divide(bounds_of(span))
  if inside.is_empty() or outside.is_empty() { return all_or_none(outside.is_empty()) }
  if set.cut_from() is some(whole) { return in_cut_ranges(span, set, whole, exceptions) }

  // All but a few values, as in "x != 5", is the rest of what those few would match.
  if are_separate_values(outside) and not are_separate_values(inside) {
    return in_ranges(span, outside, exceptions).rest()
  }

  in_ranges(span, inside, exceptions)
}

// The same for a set that's `whole` with some values taken out. It's counted in the way that
// `whole` would be, whatever pieces are left, so that taking out a value can only lower it.
fn in_cut_ranges(span: Span, set: ValueSet, whole: ValueSet, exceptions: Exceptions) -> Fraction {
  (ranges, gaps) = whole.divide(bounds_of(span))
  var by_width = fractions.zero()
  for range in ranges {
    by_width = by_width.plus_up_to_one(in_pieces(span, set.divide(range).0, exceptions))
  }

  // The gaps are separate values too if the condition happens to rule each of them out by name.
  named_gaps = gaps.flat_map(gap => set.divide(gap).1)
  if are_separate_values(ranges) or not are_separate_values(named_gaps) { return by_width }

  taken_out = ranges.flat_map(range => set.divide(range).1)
  (left, _) = set.divide(bounds_of(span))
  by_rest = in_ranges(span, named_gaps + taken_out, exceptions)
    .rest()
    .at_least(in_ranges(span, left, exceptions).at_most(in_halves(2, span, exceptions)))
    .at_most(in_ranges(span, named_gaps, exceptions).rest())
  if are_separate_values(gaps) { by_rest } else { by_rest.at_most(by_width) }
}

// What's left of one range has one value's rows at least, unless it's known to have fewer.
fn in_pieces(span: Span, pieces: [Range], exceptions: Exceptions) -> Fraction {
  one_value = in_halves(2, span, exceptions)
  apart = in_ranges(span, pieces, exceptions)
  if apart.parts < one_value.parts { apart } else { width_in(span, pieces).at_least(one_value) }
}

// The fraction of a span's rows that this many halves of an average value have.
fn in_halves(count: Size, span: Span, exceptions: Exceptions) -> Fraction {
  require count <= 2

  shared_edges = Int(exceptions.shared.has(span.low)) + Int(exceptions.shared.has(span.high))
  fractions.ratio(count, max(2 * i128(span.distinct) - shared_edges, 2))
}

// Each of a span's values is taken to have as many rows as any other, and to be evenly spaced.
fn in_ranges(span: Span, ranges: [Range], exceptions: Exceptions) -> Fraction {
  (half_value, one_value) = (in_halves(1, span, exceptions), in_halves(2, span, exceptions))
  var matching = fractions.zero()
  for range in ranges {
    in_range = if not range.is_one_value() {
      width_in(span, [range]).at_least(one_value)
    } else if exceptions.common.has(range.from) {
      fractions.zero()
    } else if exceptions.shared.has(range.from) {
      half_value
    } else {
      one_value
    }

    matching = matching.plus_up_to_one(in_range)
  }

  matching
}

// How much of the way from a span's lowest value to its highest the ranges cover.
fn width_in(span: Span, ranges: [Range]) -> Fraction {
  bounds = bounds_of(span)
  low = position(span, bounds.from)
  width = Amount(position(span, bounds.to) - low)
  covered = ranges.sum(range => position(span, range.to) - position(span, range.from))

  // Texts' positions are rough, and may be out of order if they have bytes that the span's lack.
  fractions.ratio(min(max(covered, 0), width), width)
}

// Puts a value that's within a span's bounds on a number line. A zero byte that `span_with_gap`
// added says nothing of what the texts are like, so it's left out.
fn position(span: Span, value: Value) -> i128 {
  match (value, span.low, span.high) {
    (:int(number), _, _) => number
    (:text(text), :text(low), :text(high)) => text_position(text, low.trim_suffix("\u{0}"), high)
    // The end of a span that has the highest integer.
    (:text(_), _, _) => i128(Int.max_value()) + 1
  }
}

const alphabets: List<(u8, u8)> = [('0', '9'), ('A', 'Z'), ('a', 'z')]

// Reads the first few bytes after the bounds' shared prefix as the digits of a number. The digits
// are just the kinds of bytes that the bounds have there, so "x200" is next to "x199".
fn text_position(text: [u8], low: [u8], high: [u8]) -> Int {
  var shared = 0
  while shared < low.size and low.get(shared) == high.get(shared) { shared += 1 }

  seen = low[shared..].first_items(text_digits) + high[shared..].first_items(text_digits)
  var first = seen.min() else 0, last = seen.max() else 0
  for (from, to) in alphabets {
    if from <= first <= to { first = from }
    if from <= last <= to { last = to }
  }

  var number = 0
  for at in shared..shared + text_digits {
    digit = (text.get(at) else first).clamp(first, last) - first
    number = number * (Int(last - first) + 1) + digit
  }

  number
}

// This many bytes fit in an Int.
const text_digits = 7

// What planners assume of a table that has no statistics: each value has one row in 200, and a
// range has a third of them.
pub fn without_statistics(set: ValueSet) -> Fraction {
  whole = set.cut_from() else return guess(set)

  // As in a bucket, it's counted in the way that `whole` would be.
  if whole.other_values().separate_values() is some(count) {
    return rare_values(count + set.values_taken_out() + Int(not set.has_missing)).rest()
  }

  guess(set).at_most(guess(whole))
}

fn guess(set: ValueSet) -> Fraction {
  if set.separate_values() is some(count) { return rare_values(count + Int(set.has_missing)) }
  if set.other_values().separate_values() is some(count) {
    return rare_values(count + Int(not set.has_missing)).rest()
  }

  fractions.ratio(1, 3)
}

fn rare_values(count: Size) -> Fraction { fractions.ratio(min(count, 200), 200) }
