// Row estimates, with the reasoning behind them. They come from statistics, and never from rows.
import ./conditions { Condition }
import ./evidence { Evidence }
import ./fractions { Fraction, Overlap }
import ./guesses
import ./joint_evidence
import ./joint_statistics { JointStatistics }
import ./relations { Relation }
import ./statistics { Statistics }
import ./terms { Joiner, Term }
import ./value_sets { ValueSet }

pub data Estimate {
  condition: Condition,
  matching: Fraction,
  reason: Reason,
  parts: List<Estimate> = [],
}

pub type Reason = no_statistics | sampled(Evidence) | combined(Joiner, List<Factor>)

// A group's parts are taken in turn. A factor is the fraction that its part leaves undecided, of
// the rows that were undecided before it. Those are the rows that match every part so far in an
// "and", and that match no part so far in an "or".
pub data Factor { undecided: Fraction, link: Link? }

// How joint statistics tie a part to an earlier one. `both` is the evidence's fraction, once it
// has been made to agree with the two parts' own.
pub data Link {
  relation: Relation,
  evidence: Evidence,
  both: Fraction,
  adds_predictor: Bool = false,  // Whether it's the predicted column that came earlier.
}

// Statistics are fractions of the table, so an estimate follows the size that the table has now,
// unless corrections.stet has it follow the edits.
pub fn Estimate.rows(self, table_rows: Size) -> Int {
  claim 0 <= result <= table_rows

  @matching.of_rows(table_rows)
}

pub fn estimate(condition: Condition, known: Statistics?) -> Estimate {
  for_term(terms.of_condition(condition), known)
}

fn for_term(term: Term, known: Statistics?) -> Estimate {
  condition = term.condition
  match term.shape {
    :column(column, set) => if known is some(usable) and usable.coverage.sampled > 0 {
      found = evidence.for_column(usable.columns[column], usable.coverage, set)
      Estimate { condition, matching: found.matching, reason: :sampled(found) }
    } else {
      Estimate { condition, matching: guesses.for_set(set), reason: :no_statistics }
    }
    :group(joiner, members) => {
      parts = members.map(member => for_term(member, known))
      factors =
        factors_for(joiner, parts, ties_for(joiner, members, parts, known?.joints[..] else []))
      var undecided = fractions.one()
      for factor in factors { undecided = undecided.times(factor.undecided) }
      Estimate {
        condition,
        matching: undecided_or_matching(joiner, undecided),
        reason: :combined(joiner, factors),
        parts,
      }
    }
  }
}

// Turns either of those fractions into the other.
pub fn undecided_or_matching(joiner: Joiner, fraction: Fraction) -> Fraction {
  match joiner {
    :all => fraction
    :any => fraction.rest()
  }
}

// What the same parts would come to without joint statistics.
pub fn if_independent(joiner: Joiner, parts: [Estimate]) -> Fraction {
  var undecided = fractions.one()
  for part in parts {
    undecided = undecided.times(undecided_or_matching(joiner, part.matching))
  }

  undecided_or_matching(joiner, undecided)
}

// A part of a group that tests one column.
data Tested { part: Size, column: Size, set: read ValueSet }

// Two parts whose columns have joint statistics. `undecided` is about the rows that each of them
// leaves undecided.
data Tie { first: Size, second: Size, link: Link, undecided: Overlap }

// Returns the group's ties, with those that change the estimate most first.
fn ties_for(
  joiner: Joiner,
  members: [Term],
  parts: [Estimate],
  joints: [JointStatistics],
) -> List<Tie> {
  var tested = List<Tested>(), ties = List<Tie>()
  for part, member in members {
    if member.shape is :column(column, set) { tested.push(Tested { part, column, set }) }
  }

  for joint in joints {
    first = tested.first_where(each => each.column == joint.relation.predictor) else continue
    second = tested.first_where(each => each.column == joint.relation.predicted) else continue
    found = joint_evidence.for_pair(joint, first.set, second.set)
    overlap =
      fractions.overlap(parts[first.part].matching, parts[second.part].matching, found.matching)
    ties.push(Tie {
      first: first.part,
      second: second.part,
      link: Link { relation: joint.relation, evidence: found, both: overlap.both },
      undecided: if joiner is :all { overlap } else { overlap.of_opposites() },
    })
  }

  ties.sort_by(tie => -tie.undecided.surprise())
  ties
}

// Each part is tied to at most one earlier part, so that no dependence is counted twice. As in a
// Chow-Liu tree, the ties that say the most are the ones used.
fn factors_for(joiner: Joiner, parts: [Estimate], ties: [Tie]) -> List<Factor> {
  var factors = List<Factor>(), is_taken = List.filled(parts.size, false)
  for index, part in parts {
    if is_taken[index] { continue }
    factors.push(Factor { undecided: undecided_or_matching(joiner, part.matching), link: none })
    is_taken[index] = true

    loop {
      tie = ties.first_where(each => is_taken[each.first] != is_taken[each.second]) else break
      factors.push(tie.factor(adds_first: is_taken[tie.second]))
      (is_taken[tie.first], is_taken[tie.second]) = (true, true)
    }
  }

  factors
}

fn Tie.factor(self, adds_first: Bool) -> Factor {
  undecided = if adds_first {
    @undecided.first_given_second()
  } else {
    @undecided.second_given_first()
  }

  Factor { undecided, link: Link { ..@link, adds_predictor: adds_first } }
}
