// Learns which columns move together.
//
// One column predicts another if rows that agree in the first agree in the second more often than
// any two rows do. That's asked of the values themselves, which finds a postal code and its town,
// and of which quarter of its column each value is in, which finds an order's two dates. Since it
// only compares different rows, a unique column doesn't seem to predict all the others.
import ./values { Value }

// Whether two columns are related by their values, or by which quarters those are in.
pub type Basis = values | ranges

// `strength` is 0 if the columns are independent, and 1 if one settles the other.
pub data Relation {
  predictor: Size,
  predicted: Size,
  basis: Basis,
  strength: F64,
  // The column whose values best predict the other's, if they do, even where the ranges say more.
  value_predictor: Size? = none,
}

// Weaker relations make little difference to an estimate.
const least_strength = 0.05

// Returns the related pairs among these columns of a sample, with the strongest first.
pub fn learn(columns: [List<Value?>]) -> List<Relation> {
  profiles = columns.map(cells => Profile.of_cells(cells))
  var found = List<Relation>()
  for second in 0..profiles.size {
    for first in 0..second {
      candidates = Basis.all.flat_map(
        basis => [(first, second), (second, first)].map(((predictor, predicted)) => {
          strength = profiles[predictor].by(basis).predicts(profiles[predicted].by(basis))
          Relation { predictor, predicted, basis, strength }
        })
      )

      best = strongest(candidates) else continue
      by_values = strongest(candidates.filter(each => each.basis is :values))
      found.push(Relation { ..best, value_predictor: by_values?.predictor })
    }
  }

  found.sort_by(relation => -relation.strength)
  found
}

// Returns none if they're all too weak.
fn strongest(candidates: [Relation]) -> Relation? {
  best = try candidates.min_by(each => -each.strength)
  if best.strength >= least_strength { best } else { none }
}

type Profile { by_value: Grouping, by_quarter: Grouping }

fn Profile.of_cells(cells: [Value?]) -> Profile {
  var order = List.filled_by(cells.size, row => row)
  order.sort_with((a, b) => values.is_cell_before(cells[a], cells[b]))
  by_value = order.chunks_by(row => copy cells[row]).map(rows => copy rows)

  // A value goes in the quarter that has its middle row. The missing cells are a fifth group.
  missing = cells.count(cell => cell is none)
  var by_quarter = List.filled(5, List<Int>()), passed = 0
  for rows in by_value {
    quarter = if passed < missing {
      4
    } else {
      (passed - missing + rows.size / 2) * 4 / (cells.size - missing)
    }

    by_quarter[quarter].extend(rows)
    passed += rows.size
  }

  Profile {
    by_value: Grouping.new(by_value, cells.size),
    by_quarter: Grouping.new(by_quarter, cells.size),
  }
}

fn Profile.by(self, basis: Basis) -> read Grouping {
  match basis {
    :values => @by_value
    :ranges => @by_quarter
  }
}

// The sample's rows, in groups that agree in one column.
type Grouping {
  group_of_row: List<Size>,
  group_count: Size,
  shared_groups: List<List<Int>>,  // The rows of each group that has more than one.
  chance: F64,                     // How often two different rows are in the same group.
}

fn Grouping.new(groups: [List<Int>], rows: Size) -> Grouping {
  var group_of_row = List.filled(rows, Size(0)), agreeing = 0.0
  for number, group in groups {
    for row in group { group_of_row[row] = number }
    agreeing += F64(group.size) * F64(group.size - 1)
  }

  Grouping {
    group_of_row,
    group_count: groups.size,
    shared_groups: groups.filter(group => group.size > 1),
    chance: if rows < 2 { 1.0 } else { agreeing / (F64(rows) * F64(rows - 1)) },
  }
}

// Returns the strength with which this grouping predicts the other, or 0 if luck could explain it.
fn Grouping.predicts(self, other: Grouping) -> F64 {
  // Each row counts the fraction of its group's other rows that agree with it in the other column.
  var seen = List.filled(other.group_count, 0), agreeing = 0.0, rows = 0.0
  for group in @shared_groups {
    var pairs = 0
    for row in group {
      edit earlier = seen[other.group_of_row[row]]
      pairs += earlier
      earlier += 1
    }

    for row in group { seen[other.group_of_row[row]] = 0 }
    agreeing += 2.0 * F64(pairs) / F64(group.size - 1)
    rows += F64(group.size)
  }

  // Luck is allowed three standard deviations, and two coincidences besides.
  excess = agreeing - rows * other.chance
  luck = 3.0 * (2.0 * rows * other.chance * (1.0 - other.chance)).sqrt() + 4.0
  if excess <= luck { 0.0 } else { excess / (rows * (1.0 - other.chance)) }
}
