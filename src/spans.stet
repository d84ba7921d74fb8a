// How much of a span, which is a bucket or one side of a joint bucket, a set of values matches.
import ./column_statistics { Span }
import ./fractions { Amount, Fraction, all_or_none }
import ./value_sets { Division, Range, ValueSet, are_separate_values }
import ./values { Value }
import ./widths { width_in }

// The values that don't have an average value's rows in a bucket. A common one has none there, and
// one that's at the edge of two buckets has about half in each.
pub data Exceptions { common: Set<Value> = Set(), shared: Set<Value> = Set() }

// The fraction of a span's rows that are in the set.
pub fn matching(span: Span, set: ValueSet, exceptions: Exceptions = Exceptions {}) -> Fraction {
  Division { inside, outside } = set.divide(span.bounds())
  if inside.is_empty() or outside.is_empty() { return all_or_none(outside.is_empty()) }

  spread = Spread { span, exceptions }
  if set.is_cut() { return spread.in_cut_set(set, left: inside) }
  if is_all_but_a_few(inside, outside) { spread.all_but(outside) } else { spread.in_ranges(inside) }
}

// A set that has all but a few of a span's values, as "x != 5" does, is counted by those few.
fn is_all_but_a_few(ranges: [Range], gaps: [Range]) -> Bool {
  are_separate_values(gaps) and not are_separate_values(ranges)
}

// How a span's rows are taken to be spread. Its values are evenly spaced, and each has as many rows
// as any other, apart from the exceptions. Each Fraction below is of those rows.
data Spread { span: read Span, exceptions: read Exceptions }

// Twice the number of values, since one at an edge that's shared only counts as a half.
fn Spread.halves(self) -> Amount {
  claim result >= 2

  shared_edges = Int(@exceptions.shared.has(@span.low)) + Int(@exceptions.shared.has(@span.high))
  max(2 * i128(@span.distinct) - shared_edges, 2)
}

fn Spread.one_value(self) -> Fraction { fractions.ratio(2, @halves()) }

fn Spread.half_a_value(self) -> Fraction { fractions.ratio(1, @halves()) }

fn Spread.in_ranges(self, ranges: [Range]) -> Fraction {
  (half_a_value, one_value) = (@half_a_value(), @one_value())
  var total = fractions.zero()
  for range in ranges {
    in_range = if not range.is_one_value() {
      width_in(@span, [range]).at_least(one_value)
    } else if @exceptions.common.has(range.from) {
      fractions.zero()
    } else if @exceptions.shared.has(range.from) {
      half_a_value
    } else {
      one_value
    }

    total = total.plus_up_to_one(in_range)
  }

  total
}

fn Spread.all_but(self, gaps: [Range]) -> Fraction { @in_ranges(gaps).rest() }

// Rule 13: a set whose ranges have been cut is counted in the way that the uncut set would be,
// whatever pieces are `left`, so that a cut can only lower it.
fn Spread.in_cut_set(self, set: ValueSet, left: [Range]) -> Fraction {
  Division { inside: ranges, outside: gaps } = set.uncut().divide(@span.bounds())
  var by_width = fractions.zero(), cuts = List<Range>()
  for range in ranges {
    divided = set.divide(range)
    by_width = by_width.plus_up_to_one(@in_pieces(divided.inside))
    cuts.extend(divided.outside)
  }

  // A wide gap comes apart into separate values if the condition rules out each of them by name.
  named_gaps = gaps.flat_map(gap => set.divide(gap).outside)
  if not is_all_but_a_few(ranges, named_gaps) { return by_width }

  // Each cut is charged a value's rows, though it may not occur, so many cuts could leave nothing.
  // What's left keeps one value's rows, unless it's known to have fewer.
  least = @in_ranges(left).at_most(@one_value())

  // That mustn't lift it above what it has without the cuts, as when the gaps take every row.
  by_gaps = @all_but(named_gaps + cuts).at_least(least).at_most(@all_but(named_gaps))

  // If it took the cuts' names to break up the gaps, the uncut set is counted by its width, which
  // may come to less.
  if is_all_but_a_few(ranges, gaps) { by_gaps } else { by_gaps.at_most(by_width) }
}

// What's left of one range has one value's rows at least, unless it's known to have fewer. That's
// once for the range, and not for each of its pieces.
fn Spread.in_pieces(self, pieces: [Range]) -> Fraction {
  (apart, one_value) = (@in_ranges(pieces), @one_value())
  if apart.parts < one_value.parts { apart } else { width_in(@span, pieces).at_least(one_value) }
}
