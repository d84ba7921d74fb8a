// Conditions in the form that's estimated: each "not" has been pushed down to a column, and the
// tests that a group makes of one column have been merged.
import ./conditions { Condition }
import ./value_sets { ValueSet }

pub type Joiner = all | any

// `condition` matches the same rows as `shape`, and is kept to show and to count.
pub data Term { condition: Condition, shape: Shape }

pub type Shape = column(Size, ValueSet) | group(Joiner, List<Term>)

pub fn of_condition(condition: Condition) -> Term {
  Term { condition, shape: known_to_be(true, condition).shape }
}

fn known_to_be(truth: Bool, condition: Condition) -> Term {
  match condition {
    :cell(column, test) => Term {
      condition: if truth { condition } else { :negated(condition) },
      shape: :column(column, value_sets.where_test_is(truth, test)),
    }
    :negated(inner) => known_to_be(not truth, inner)
    :all_of(parts) =>
      group(if truth { :all } else { :any }, parts.map(part => known_to_be(truth, part)))
    :any_of(parts) =>
      group(if truth { :any } else { :all }, parts.map(part => known_to_be(truth, part)))
  }
}

fn group(joiner: Joiner, take parts: List<Term>) -> Term {
  var by_column = Map<Size, List<(Condition, ValueSet)>>(), nested = List<Term>()
  for part in take flattened(joiner, parts) {
    match take part.shape {
      :column(column, set) => by_column.get_or_insert(column, []).push((part.condition, set))
      :group(other, inner) =>
        nested.push(Term { condition: part.condition, shape: :group(other, inner) })
    }
  }

  var merged = by_column.map((column, tests) => merge(joiner, column, tests))
  merged.append(nested)
  if merged.size == 1 { return merged.remove(0) }
  Term {
    condition: joined(joiner, merged.map(part => part.condition)),
    shape: :group(joiner, merged),
  }
}

// Makes "a and (b and c)" one group of three.
fn flattened(joiner: Joiner, take parts: List<Term>) -> List<Term> {
  var flat = List<Term>()
  for part in take parts {
    if part.shape is :group(inner_joiner, inner) and inner_joiner == joiner {
      flat.extend(inner)
    } else {
      flat.push(part)
    }
  }

  flat
}

fn merge(joiner: Joiner, column: Size, tests: [(Condition, ValueSet)]) -> Term {
  sets = tests.map(test => test.1)
  set = match joiner {
    :all => value_sets.intersection(sets)
    :any => value_sets.union(sets)
  }

  Term { condition: joined(joiner, tests.map(test => test.0)), shape: :column(column, set) }
}

fn joined(joiner: Joiner, take parts: List<Condition>) -> Condition {
  if parts.size == 1 { return parts.remove(0) }
  match joiner {
    :all => :all_of(parts)
    :any => :any_of(parts)
  }
}
