import random
import ./values

fn lie_together(rows: [(Int?, Int?)]) -> Bool {
  pairs = rows
    .sorted_by(((code, town)) => (code else -1, town else -1))
    .map(((code, town)) => Pair {
      first: code.map(number => Value.int(number)),
      second: town.map(number => Value.int(number)),
    })

  do_codes_lie_together(pairs)
}

// Each letter is the town of the next code, which has one row.
fn letters_lie_together(towns: Str) -> Bool {
  lie_together(List.filled_by(towns.size, code => (some(code), some(Int(towns[code])))))
}

test "two codes to a town are just enough" {
  expect letters_lie_together(each("aabbccdd", "ddaaccbb", "aaabbbccc", "aaaaaaaaaaaabbbccc"))
  expect not letters_lie_together(each("aabbccdde", "abcdabcd", "abcd", "ab", "a", ""))
}

test "it isn't enough that one town has most of the codes" {
  expect not letters_lie_together(each("aaaaaaaa", "aaaaabaaaaacaaaaabaaaaa", "aaaaaaaaaaaabcdefg"))
}

type Towns = Int where 2 <= it <= 40

test "codes that are dealt out at random don't lie together" (
  seed: u8,
  towns: Towns,
  has_big_town: Bool,
) {
  var rng = random.new(seed)
  town_of =
    List.filled_by(400, _ => if has_big_town and rng.below(10) > 1 { 0 } else { rng.below(towns) })
  expect not lie_together(List.filled_by(2000, row => (some(row / 5), some(town_of[row / 5]))))
}

test "codes don't lie together if most of their rows are in other towns" {
  var rng = random.new(1)
  expect not lie_together(List.filled_by(4000, row => {
    (some(row / 40), some(if rng.below(3) == 0 { row / 400 } else { rng.below(10) }))
  }))
}

type Stray = wrong_town | own_code | no_town | no_code

table Repeats | rows: Int {
  once        | 1
  twice       | 2
  often       | 20
  very_often  | 200
}

test "one stray row in a hundred makes no difference" (seed: u8, stray: Stray, repeats: Repeats) {
  var rng = random.new(seed)
  towns = 1000 / repeats.rows
  rows: List<(Int?, Int?)> = List.filled_by(4000, row => {
    (code, town) = (row / repeats.rows * 1000, row / repeats.rows / 4)
    if row % 100 != 0 { return (code, town) }
    match stray {
      :wrong_town => (code, rng.below(towns))
      :own_code => (rng.below(towns * 4000), rng.below(towns))
      :no_town => (code, none)
      :no_code => (none, town)
    }
  })

  expect lie_together(rows)
}

test "rows with no town don't count against a code's town" {
  expect lie_together(List.filled_by(400, row => {
    (some(row / 10), if row % 10 < 3 { some(row / 50) } else { none })
  }))
}
