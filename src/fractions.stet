// Fractions from 0 to 1. Estimates are made of nothing else, and only this module can make one, so
// no estimate can be negative or larger than its table.
must not panic

const scale = 1_000_000_000_000_000_000

pub type Fraction { pub readonly parts: Int }
  claim 0 <= @parts <= scale

pub fn zero() -> Fraction { Fraction { parts: 0 } }

pub fn one() -> Fraction { Fraction { parts: scale } }

pub fn all_or_none(is_match: Bool) -> Fraction {
  if is_match { one() } else { zero() }
}

// Any count of rows, or of the integers in a range.
pub type Amount = i128 where 0 <= it <= 1 << 64

// `part` out of `total`. Nothing out of nothing is zero.
pub fn ratio(part: Amount, total: Amount) -> Fraction {
  proved require part <= total
  claim if total > 0 { result.parts == part * scale / total }

  if total == 0 { return zero() }
  Fraction { parts: Int(part * scale / total) }
}

// Rule 3: this fraction of a table's rows, to the nearest row.
pub fn Fraction.of_rows(self, rows: Size) -> Int {
  claim 0 <= result <= rows
  claim 2 * (result * scale - @parts * rows).abs() <= scale

  Int((i128(@parts) * i128(rows) + scale / 2) / scale)
}

pub fn Fraction.float(self) -> F64 { F64(@parts) / F64(scale) }

pub fn Fraction.at_least(self, other: Fraction) -> Fraction {
  Fraction { parts: max(@parts, other.parts) }
}

pub fn Fraction.at_most(self, other: Fraction) -> Fraction {
  Fraction { parts: min(@parts, other.parts) }
}

pub fn Fraction.rest(self) -> Fraction { Fraction { parts: scale - @parts } }

pub fn Fraction.times(self, other: Fraction) -> Fraction {
  claim result.parts <= min(@parts, other.parts)

  Fraction { parts: Int(i128(@parts) * i128(other.parts) / scale) }
}

// Guesses at the parts of one whole can add up to more than it, and then they stand for all of it.
pub fn Fraction.plus_up_to_one(self, other: Fraction) -> Fraction {
  Fraction { parts: min(@parts + other.parts, scale) }
}

// The fractions of a table that match each of two conditions, and that match both.
pub type Overlap { first: Fraction, second: Fraction, pub readonly both: Fraction }
  claim @first.parts + @second.parts - scale <= @both.parts <= min(@first.parts, @second.parts)

// The three are estimated separately, so `both` is moved to the nearest fraction that's possible.
pub fn overlap(first: Fraction, second: Fraction, both: Fraction) -> Overlap {
  least = first.parts + second.parts - scale
  parts = min(max(both.parts, least), min(first.parts, second.parts))
  Overlap { first, second, both: Fraction { parts } }
}

// The same for the rows that don't match each condition.
pub fn Overlap.of_opposites(self) -> Overlap {
  neither = Fraction { parts: scale - @first.parts - @second.parts + @both.parts }
  Overlap { first: @first.rest(), second: @second.rest(), both: neither }
}

pub fn Overlap.second_given_first(self) -> Fraction { ratio(@both.parts, @first.parts) }

pub fn Overlap.first_given_second(self) -> Fraction { ratio(@both.parts, @second.parts) }

// How far `both` is from what independence would give, in either direction. It's 0 for no distance.
pub fn Overlap.surprise(self) -> F64 {
  independent = @first.float() * @second.float()
  if independent == 0.0 { 0.0 } else { (@both.float() / independent).ln().abs() }
}

// Some sampled rows, and the fraction of them that match.
pub data Weighted { rows: Size, matching: Fraction }

// The fraction of all these rows that match.
pub fn average(groups: [Weighted]) -> Fraction {
  proved require groups.sum(group => group.rows) <= 1 << 56

  var rows: i128 = 0, matching: i128 = 0
  for index, group in groups {
    invariant 0 <= matching <= rows * scale and rows == groups[..index].sum(each => each.rows)

    rows += group.rows
    matching += i128(group.rows) * i128(group.matching.parts)
  }

  if rows == 0 { zero() } else { Fraction { parts: Int(matching / rows) } }
}

test "a count comes back from its fraction" (part: u32, more: u32) {
  total = Int(part) + Int(more)
  expect ratio(part, total).of_rows(total) == part
}

expect ratio(1, 2).times(ratio(1, 4)).rest() == ratio(7, 8)

expect average([Weighted { rows: 3, matching: one() }, Weighted { rows: 2, matching: ratio(1, 2) }])
  == ratio(4, 5)

expect one().of_rows(1 << 56) == 1 << 56
expect overlap(ratio(1, 2), ratio(1, 4), one()).both == ratio(1, 4)
expect overlap(ratio(3, 4), ratio(1, 2), zero()).both == ratio(1, 4)

expect overlap(ratio(1, 2), ratio(1, 4), ratio(1, 8)).of_opposites().second_given_first()
  == ratio(3, 4)
