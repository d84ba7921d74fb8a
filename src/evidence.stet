// How much of a sample a set of values matches, going by the sample's statistics alone.
import ./column_statistics { ColumnStatistics, Span }
import ./fractions { Amount, Fraction, Weighted }
import ./frequencies { Coverage }
import ./value_sets { Range, ValueSet }
import ./values { Value }

// Each group of sampled rows with the fraction of it that matches, and what they come to.
pub data Evidence {
  missing: Weighted,
  common: List<Weighted>,
  buckets: List<Weighted>,
  matching: Fraction,
}

pub fn for_column(column: ColumnStatistics, coverage: Coverage, set: ValueSet) -> Evidence {
  common_values = Set.of(column.common.map(each => each.item))
  missing = Weighted { rows: column.missing, matching: all_or_none(set.has_missing) }
  common = column.common.map(each => Weighted {
    rows: each.rows,
    matching: all_or_none(set.has_value(each.item)),
  })

  buckets = List.filled_by(column.buckets.size, index => Weighted {
    rows: column.buckets[index].rows,
    matching: in_span(span_with_gap(column, coverage, index), set, common_values),
  })

  Evidence { missing, common, buckets, matching: fractions.average([missing] + common + buckets) }
}

fn all_or_none(is_match: Bool) -> Fraction {
  if is_match { fractions.one() } else { fractions.zero() }
}

// A partial sample misses the values between two buckets, so they go with the later one, unless
// that holds a single value.
fn span_with_gap(column: ColumnStatistics, coverage: Coverage, index: Size) -> Span {
  var span = copy column.buckets[index].span
  if index == 0 or coverage.is_complete() or span.low == span.high { return span }

  after_previous = column.buckets[index - 1].span.high.next()
  if after_previous.is_before(span.low) { span.low = after_previous }
  span
}

fn bounds_of(span: Span) -> Range { Range { from: span.low, to: span.high.next() } }

// The fraction of a span's rows that are in the set. The values in `counted_elsewhere` have no rows
// in the span.
fn in_span(span: Span, set: ValueSet, counted_elsewhere: Set<Value>) -> Fraction {
  (inside, outside) = set.divide(bounds_of(span))
  if inside.is_empty() or outside.is_empty() { return all_or_none(outside.is_empty()) }

  // All but a few values, as in "x != 5", is the rest of what those few would match.
  if are_separate_values(outside) and not are_separate_values(inside) {
    return in_ranges(span, outside, counted_elsewhere).rest()
  }

  in_ranges(span, inside, counted_elsewhere)
}

fn are_separate_values(ranges: [Range]) -> Bool { ranges.all(range => range.is_one_value()) }

// Each of a span's values is taken to have as many rows as any other, and to be evenly spaced.
fn in_ranges(span: Span, ranges: [Range], counted_elsewhere: Set<Value>) -> Fraction {
  one_value = fractions.ratio(1, span.distinct)
  var matching = fractions.zero()
  for range in ranges {
    if not range.is_one_value() {
      matching = matching.plus_up_to_one(width_in(span, range).at_least(one_value))
    } else if not counted_elsewhere.has(range.from) {
      matching = matching.plus_up_to_one(one_value)
    }
  }

  matching
}

// How much of the way from a span's lowest value to its highest the range covers.
fn width_in(span: Span, range: Range) -> Fraction {
  bounds = bounds_of(span)
  low = position(span, bounds.from)
  width = Amount(position(span, bounds.to) - low)
  covered = position(span, range.to) - position(span, range.from)

  // Texts' positions are rough, and may be out of order if they have bytes that the span's lack.
  fractions.ratio(min(max(covered, 0), width), width)
}

// Puts a value that's within a span's bounds on a number line. A zero byte that `span_with_gap`
// added says nothing of what the texts are like, so it's left out.
fn position(span: Span, value: Value) -> i128 {
  match (value, span.low, span.high) {
    (:int(number), _, _) => number
    (:text(text), :text(low), :text(high)) => text_position(text, low.trim_suffix("\u{0}"), high)
    // The end of a span that has the highest integer.
    (:text(_), _, _) => i128(Int.max_value()) + 1
  }
}

const alphabets: List<(u8, u8)> = [('0', '9'), ('A', 'Z'), ('a', 'z')]

// Reads the first few bytes after the bounds' shared prefix as the digits of a number. The digits
// are just the kinds of bytes that the bounds have there, so "x200" is next to "x199".
fn text_position(text: [u8], low: [u8], high: [u8]) -> Int {
  var shared = 0
  while shared < low.size and low.get(shared) == high.get(shared) { shared += 1 }

  seen = low[shared..].first_items(text_digits) + high[shared..].first_items(text_digits)
  var first = seen.min() else 0, last = seen.max() else 0
  for (from, to) in alphabets {
    if from <= first <= to { first = from }
    if from <= last <= to { last = to }
  }

  var number = 0
  for at in shared..shared + text_digits {
    digit = (text.get(at) else first).clamp(first, last) - first
    number = number * (Int(last - first) + 1) + digit
  }

  number
}

// This many bytes fit in an Int.
const text_digits = 7

// What planners assume of a table that has no statistics: each value has one row in 200, and a
// range has a third of them.
pub fn without_statistics(set: ValueSet) -> Fraction {
  if set.separate_values() is some(count) { return rare_values(count + Int(set.has_missing)) }
  if set.other_values().separate_values() is some(count) {
    return rare_values(count + Int(not set.has_missing)).rest()
  }

  fractions.ratio(1, 3)
}

fn rare_values(count: Size) -> Fraction { fractions.ratio(min(count, 200), 200) }
