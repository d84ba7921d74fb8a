import random

fn column(numbers: [Int]) -> List<Value?> { numbers.map(number => Value.int(number)) }

fn draws(seed: Int, rows: Size, distinct: Int) -> List<Int> {
  var rng = random.new(seed)
  List.filled_by(rows, _ => rng.below(distinct))
}

test "a postal code predicts its town, whatever their order" {
  codes = draws(1, 2000, 600)
  towns = codes.map(code => code * 7 % 61)
  expect learn([column(towns), column(draws(2, 2000, 50)), column(codes)]) is [found]
    and (found.predictor, found.predicted, found.basis) == (2, 0, :values)
    and (found.strength - 1.0).abs() < 1e-9
}

test "columns that rise together, or form a curve, are related though no value repeats" {
  is_curve = each(false, true)
  noise = draws(1, 2000, 100_000)
  xs = List.filled_by(2000, row => row * 1000)
  ys = List.filled_by(
    2000,
    row => noise[row] + if is_curve { (row - 1000).pow(2) } else { xs[row] },
  )
  expect learn([column(xs), column(ys)]) is [found]
    and found.basis is :ranges
    and found.strength > 0.25
}

test "columns that are missing together are related" {
  sparse = [1, 2].map(seed => {
    numbers = draws(seed, 2000, 1_000_000)
    List.filled_by(2000, row => if row % 10 == 0 { Value.int(numbers[row]) } else { none })
  })

  expect learn(sparse).size == 1
}

test "independent, unique, constant and empty columns aren't related" {
  rows = each(0, 1, 10, 100, 3000)
  var columns =
    [1, 2, 3, 10, 100, 1000, 1_000_000].map(distinct => column(draws(distinct, rows, distinct)))
  columns.push(column(List.filled_by(rows, row => row)))
  columns.push(List.filled(rows, none))
  expect learn(columns).is_empty()
}

test "a weak relation is found, but not one too weak to matter" {
  // If one row in n copies its code, the strength is about 1 / (n * n).
  (one_in, found) = each((3, 1), (10, 0))
  (codes, others, choices) = (draws(1, 5000, 20), draws(2, 5000, 20), draws(3, 5000, one_in))
  copies = List.filled_by(5000, row => if choices[row] == 0 { codes[row] } else { others[row] })
  expect learn([column(codes), column(copies)]).size == found
}

test "the strongest pair comes first" {
  codes = draws(1, 2000, 40)
  noise = draws(2, 2000, 3)
  blurred = List.filled_by(2000, row => if noise[row] == 0 { 0 } else { codes[row] })
  found = learn([column(blurred), column(codes), column(codes)])
  expect found.size == 3 and (found[0].predictor, found[0].predicted) == (1, 2)
}
