// What planners assume of a table that has no statistics: each value has one row in 200, and a
// range has a third of them.
import ./fractions { Fraction }
import ./value_sets { ValueSet }

pub fn for_set(set: ValueSet) -> Fraction {
  if not set.is_cut() { return guess(set) }

  // Rule 13: as in a bucket, it's counted in the way that the uncut set would be.
  uncut = set.uncut()
  all_but_a_few(uncut, values_cut: set.values_cut()) else guess(set).at_most(guess(uncut))
}

fn guess(set: ValueSet) -> Fraction {
  if set.separate_values() is some(count) { return rare_values(count + Int(set.has_missing)) }
  all_but_a_few(set, values_cut: 0) else fractions.ratio(1, 3)
}

// Returns none unless the set lacks only separate values. The ones that are cut go with those.
fn all_but_a_few(set: ValueSet, values_cut: Size) -> Fraction? {
  lacked = try set.other_values().separate_values()
  rare_values(lacked + values_cut + Int(not set.has_missing)).rest()
}

fn rare_values(count: Size) -> Fraction { fractions.ratio(min(count, 200), 200) }
