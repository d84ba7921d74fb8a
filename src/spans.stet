// How much of a span, which is a bucket or one side of a joint bucket, a set of values matches.
import ./column_statistics { Span }
import ./fractions { Fraction, all_or_none }
import ./value_sets { Division, Range, ValueSet, are_separate_values }
import ./values { Value }
import ./widths { width_in }

// The values that don't have an average value's rows in a bucket. A common one has none there, and
// one that's at the edge of two buckets has about half in each.
pub data Exceptions { common: Set<Value> = Set(), shared: Set<Value> = Set() }

// The fraction of a span's rows that are in the set.
pub fn matching(span: Span, set: ValueSet, exceptions: Exceptions = Exceptions {}) -> Fraction {
  Division { inside, outside } = set.divide(span.bounds())
  if inside.is_empty() or outside.is_empty() { return all_or_none(outside.is_empty()) }
  if set.is_cut() { return in_cut_ranges(span, set, exceptions) }

  // All but a few values, as in "x != 5", is the rest of what those few would match.
  if are_separate_values(outside) and not are_separate_values(inside) {
    return in_ranges(span, outside, exceptions).rest()
  }

  in_ranges(span, inside, exceptions)
}

// The same for a set whose ranges have been cut. It's counted in the way that
// the uncut set would be, whatever pieces are left, so that taking out a value can only lower it.
fn in_cut_ranges(span: Span, set: ValueSet, exceptions: Exceptions) -> Fraction {
  Division { inside: ranges, outside: gaps } = set.uncut().divide(span.bounds())
  var by_width = fractions.zero()
  for range in ranges {
    by_width = by_width.plus_up_to_one(in_pieces(span, set.divide(range).inside, exceptions))
  }

  // The gaps are separate values too if the condition happens to rule each of them out by name.
  named_gaps = gaps.flat_map(gap => set.divide(gap).outside)
  if are_separate_values(ranges) or not are_separate_values(named_gaps) { return by_width }

  taken_out = ranges.flat_map(range => set.divide(range).outside)
  left = set.divide(span.bounds()).inside
  by_rest = in_ranges(span, named_gaps + taken_out, exceptions)
    .rest()
    .at_least(in_ranges(span, left, exceptions).at_most(in_halves(2, span, exceptions)))
    .at_most(in_ranges(span, named_gaps, exceptions).rest())
  if are_separate_values(gaps) { by_rest } else { by_rest.at_most(by_width) }
}

// What's left of one range has one value's rows at least, unless it's known to have fewer.
fn in_pieces(span: Span, pieces: [Range], exceptions: Exceptions) -> Fraction {
  one_value = in_halves(2, span, exceptions)
  apart = in_ranges(span, pieces, exceptions)
  if apart.parts < one_value.parts { apart } else { width_in(span, pieces).at_least(one_value) }
}

// The fraction of a span's rows that this many halves of an average value have.
fn in_halves(count: Size, span: Span, exceptions: Exceptions) -> Fraction {
  require count <= 2

  shared_edges = Int(exceptions.shared.has(span.low)) + Int(exceptions.shared.has(span.high))
  fractions.ratio(count, max(2 * i128(span.distinct) - shared_edges, 2))
}

// Each of a span's values is taken to have as many rows as any other, and to be evenly spaced.
fn in_ranges(span: Span, ranges: [Range], exceptions: Exceptions) -> Fraction {
  (half_value, one_value) = (in_halves(1, span, exceptions), in_halves(2, span, exceptions))
  var total = fractions.zero()
  for range in ranges {
    in_range = if not range.is_one_value() {
      width_in(span, [range]).at_least(one_value)
    } else if exceptions.common.has(range.from) {
      fractions.zero()
    } else if exceptions.shared.has(range.from) {
      half_value
    } else {
      one_value
    }

    total = total.plus_up_to_one(in_range)
  }

  total
}
