// How much of a sample a set of one column's values matches, going by the statistics alone.
import ./column_statistics { ColumnStatistics, Span }
import ./fractions { Fraction, Weighted, all_or_none }
import ./frequencies { Coverage }
import ./spans { Exceptions }
import ./value_sets { ValueSet }

// Each group of sampled rows with the fraction of it that matches, and what they come to.
pub data Evidence {
  missing: Weighted,
  common: List<Weighted>,
  buckets: List<Weighted>,
  matching: Fraction,
}

pub fn for_column(column: ColumnStatistics, coverage: Coverage, set: ValueSet) -> Evidence {
  exceptions = exceptions_in(column)
  missing = Weighted { rows: column.missing, matching: all_or_none(set.has_missing) }
  common = column.common.map(each => Weighted {
    rows: each.rows,
    matching: all_or_none(set.has_value(each.item)),
  })

  buckets = List.filled_by(column.buckets.size, index => Weighted {
    rows: column.buckets[index].rows,
    matching: spans.matching(span_with_gap(column, coverage, index), set, exceptions),
  })

  Evidence { missing, common, buckets, matching: fractions.average([missing] + common + buckets) }
}

fn exceptions_in(column: ColumnStatistics) -> Exceptions {
  var exceptions = Exceptions { common: Set.of(column.common.map(each => each.item)) }
  for index in 1..column.buckets.size {
    edge = column.buckets[index].span.low
    if edge == column.buckets[index - 1].span.high { exceptions.shared.add(edge) }
  }

  exceptions
}

// A partial sample misses the values between two buckets, so they go with the later one, unless
// that holds a single value.
fn span_with_gap(column: ColumnStatistics, coverage: Coverage, index: Size) -> Span {
  var span = copy column.buckets[index].span
  if index == 0 or coverage.is_complete() or span.low == span.high { return span }

  after_previous = column.buckets[index - 1].span.high.next()
  if after_previous.is_before(span.low) { span.low = after_previous }
  span
}
