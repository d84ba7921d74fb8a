// What planners assume of a table that has no statistics: each value has one row in 200, and a
// range has a third of them.
import ./fractions { Fraction }
import ./value_sets { ValueSet }

pub fn for_set(set: ValueSet) -> Fraction {
  if not set.is_cut() { return guess(set) }
  uncut = set.uncut()

  // As in a bucket, it's counted in the way that `uncut` would be.
  if uncut.other_values().separate_values() is some(count) {
    return rare_values(count + set.values_cut() + Int(not set.has_missing)).rest()
  }

  guess(set).at_most(guess(uncut))
}

fn guess(set: ValueSet) -> Fraction {
  if set.separate_values() is some(count) { return rare_values(count + Int(set.has_missing)) }
  if set.other_values().separate_values() is some(count) {
    return rare_values(count + Int(not set.has_missing)).rest()
  }

  fractions.ratio(1, 3)
}

fn rare_values(count: Size) -> Fraction { fractions.ratio(min(count, 200), 200) }
