// How much of a sample the tests of two related columns match, going by their joint statistics.
import ./column_statistics { Span }
import ./evidence { Evidence }
import ./fractions { Fraction, Weighted, all_or_none }
import ./joint_statistics { JointStatistics, Pair, PairBucket, Side }
import ./spans
import ./value_sets { ValueSet, are_separate_values }
import ./values { Value }

// The rows whose two cells are in the two sets.
pub fn for_pair(joint: JointStatistics, first: ValueSet, second: ValueSet) -> Evidence {
  missing = Weighted { rows: 0, matching: fractions.zero() }  // A pair holds its own missing cells.
  common = joint.common.map(each => Weighted {
    rows: each.rows,
    matching: all_or_none(has_pair(first, second, each.item)),
  })

  counted = joint.common.map(each => each.item).filter(pair => has_pair(first, second, pair))
  asked = towns_with_ranges(joint, first, second)
  buckets = joint.buckets.map(bucket => Weighted {
    rows: bucket.rows,
    matching: asked?.in_reached(bucket) else in_pair_bucket(bucket, first, second, counted),
  })

  Evidence { missing, common, buckets, matching: fractions.average([missing] + common + buckets) }
}

fn has_pair(first: ValueSet, second: ValueSet, pair: Pair) -> Bool {
  first.has(pair.first) and second.has(pair.second)
}

// A condition that names towns and gives ranges of codes, where each town's codes lie together.
data TownsWithRanges { towns: read ValueSet, ranges: ValueSet, codes: Side }

fn towns_with_ranges(
  joint: JointStatistics,
  first: ValueSet,
  second: ValueSet,
) -> TownsWithRanges? {
  from first, second

  codes = try joint.codes
  towns = if codes is :first { second } else { first }
  if not towns.uncut().is_all_named() { return none }
  ranges = if codes is :first { first.given_ranges() } else { second.given_ranges() }
  TownsWithRanges { towns, ranges, codes }
}

// A range that's asked for with a town is probably that town's own, and not an even slice of each
// town in the bucket. So all of the towns' rows count. Returns none for a bucket out of its reach.
fn TownsWithRanges.in_reached(self, bucket: PairBucket) -> Fraction? {
  (code_span, town_span) = match @codes {
    :first => (try bucket.first, try bucket.second)
    :second => (try bucket.second, try bucket.first)
  }

  reached = @ranges.divide(code_span.bounds()).inside
  if reached.is_empty() { none } else { spans.matching(town_span, @towns) }
}

// `counted_elsewhere` has the common pairs that match.
fn in_pair_bucket(
  bucket: PairBucket,
  first: ValueSet,
  second: ValueSet,
  counted_elsewhere: [Pair],
) -> Fraction {
  (in_first, in_second) = (in_side(bucket.first, first), in_side(bucket.second, second))
  (some(firsts), some(seconds)) = (
    values_in_side(bucket.first, first),
    values_in_side(bucket.second, second),
  ) else return in_first.times(in_second)

  // Few of the combinations in a bucket occur, but one that's asked for by name probably does. So
  // it gets the rows of an average pair, and not the much smaller product of its sides.
  counted = counted_elsewhere.count(
    pair => side_has(bucket.first, pair.first) and side_has(bucket.second, pair.second)
  )
  named = firsts * seconds - counted
  fractions.ratio(min(named, bucket.distinct), bucket.distinct).at_most(in_first).at_most(in_second)
}

fn in_side(side: Span?, set: ValueSet) -> Fraction {
  if side is some(span) { spans.matching(span, set) } else { all_or_none(set.has_missing) }
}

// How many of the set's cells lie within the side, if they're all separate ones.
fn values_in_side(side: Span?, set: ValueSet) -> Size? {
  span = side else return Int(set.has_missing)
  inside = set.divide(span.bounds()).inside
  ranges = set.uncut().divide(span.bounds()).inside

  // What's left of a range wasn't asked for by name, however little it is.
  if are_separate_values(ranges) { inside.size } else { none }
}

fn side_has(side: Span?, cell: Value?) -> Bool {
  span = side else return cell is none
  cell is some(value) and not value.is_before(span.low) and not span.high.is_before(value)
}
