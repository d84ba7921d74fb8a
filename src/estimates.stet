// Row estimates, with the reasoning behind them. They come from statistics, and never from rows.
import ./conditions { Condition }
import ./evidence { Evidence }
import ./fractions { Fraction }
import ./statistics { Statistics }
import ./terms { Joiner, Term }

pub data Estimate {
  condition: Condition,
  matching: Fraction,
  reason: Reason,
  parts: List<Estimate> = [],
}

pub type Reason = no_statistics | sampled(Evidence) | combined(Joiner)

// Statistics are fractions of the table, so an estimate follows the size that the table has now.
pub fn Estimate.rows(self, table_rows: Size) -> Int {
  claim 0 <= result <= table_rows

  @matching.of_rows(table_rows)
}

pub fn estimate(condition: Condition, known: Statistics?) -> Estimate {
  for_term(terms.of_condition(condition), known)
}

fn for_term(term: Term, known: Statistics?) -> Estimate {
  condition = term.condition
  match term.shape {
    :column(column, set) => if known is some(usable) and usable.coverage.sampled > 0 {
      found = evidence.for_column(usable.columns[column], usable.coverage, set)
      Estimate { condition, matching: found.matching, reason: :sampled(found) }
    } else {
      Estimate { condition, matching: evidence.without_statistics(set), reason: :no_statistics }
    }
    :group(joiner, members) => {
      parts = members.map(member => for_term(member, known))
      matching = combine(joiner, parts.map(part => part.matching))
      Estimate { condition, matching, reason: :combined(joiner), parts }
    }
  }
}

// Each factor is a fraction of the rows that the ones before it have left undecided.
fn combine(joiner: Joiner, factors: [Fraction]) -> Fraction {
  var undecided = fractions.one()
  for factor in factors {
    undecided = undecided.times(if joiner is :all { factor } else { factor.rest() })
  }

  if joiner is :all { undecided } else { undecided.rest() }
}
