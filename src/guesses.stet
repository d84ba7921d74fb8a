// What planners assume of a table that has no statistics: each value has one row in 200, and a
// range has a third of them.
import ./fractions { Fraction }
import ./value_sets { ValueSet }

pub fn for_set(set: ValueSet) -> Fraction {
  whole = set.cut_from() else return guess(set)

  // As in a bucket, it's counted in the way that `whole` would be.
  if whole.other_values().separate_values() is some(count) {
    return rare_values(count + set.values_taken_out() + Int(not set.has_missing)).rest()
  }

  guess(set).at_most(guess(whole))
}

fn guess(set: ValueSet) -> Fraction {
  if set.separate_values() is some(count) { return rare_values(count + Int(set.has_missing)) }
  if set.other_values().separate_values() is some(count) {
    return rare_values(count + Int(not set.has_missing)).rest()
  }

  fractions.ratio(1, 3)
}

fn rare_values(count: Size) -> Fraction { fractions.ratio(min(count, 200), 200) }
