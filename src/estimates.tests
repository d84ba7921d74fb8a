import random
import ./catalog { Settings }
import ./joint_statistics { Pair }
import ./parser
import ./schema { Column }
import ./samples { AnyCondition, AnyRow, AnyTest }
import ./values { Row, Value }

fn count(rows: [Row], condition: Condition) -> Int { rows.count(row => condition.matches(row)) }

test "an estimate on one column is exact if every value is common" (
  picks: List<AnyRow>,
  shape: AnyCondition,
) {
  rows = picks.map(pick => pick.row())
  known = statistics.of_sample(rows, 3, rows.size, Settings {})
  condition = shape.within(1)
  expect estimate(condition, known).rows(rows.size) == count(rows, condition)
}

// Statistics that take every two of the three columns for related, whatever the rows are.
fn with_every_pair(rows: [Row], table_rows: Size, settings: Settings) -> Statistics {
  var known = statistics.of_sample(rows, 3, table_rows, settings)
  known.joints = [(1, 0), (1, 2), (0, 2)].map(((predictor, predicted)) => {
    relation = Relation { predictor, predicted, basis: :values, strength: 1.0 }
    pairs = rows.map(row => Pair { first: row.cells[predictor], second: row.cells[predicted] })
    joint_statistics.summarize(relation, pairs, known.coverage, settings.detail)
  })

  known
}

test "an estimate on two related columns is exact if every pair is common" (
  picks: List<AnyRow>,
  a: AnyTest,
  b: AnyTest,
  is_and: Bool,
  is_negated: Bool,
) {
  rows = picks.map(pick => pick.row())
  parts: List<Condition> = [:cell(0, a.on(0)), :cell(1, b.on(1))]
  group = if is_and { Condition.all_of(parts) } else { Condition.any_of(parts) }
  condition = if is_negated { Condition.negated(group) } else { group }
  known = with_every_pair(rows, rows.size, Settings {})
  expect estimate(condition, known).rows(rows.size) == count(rows, condition)
}

type Few = Int where 0 <= it <= 3

test "coarse statistics give an estimate for any condition" (
  picks: List<AnyRow>,
  shape: AnyCondition,
  common: Few,
  buckets: Few,
  unsampled: u16,
  rows_now: u16,
) {
  rows = picks.map(pick => pick.row())
  var settings = Settings {}
  (settings.detail.common, settings.detail.buckets) = (common, buckets + 1)
  known = with_every_pair(rows, rows.size + unsampled, settings)
  whole = estimate(shape.within(3), known)
  expect 0 <= whole.rows(rows_now) <= rows_now

  // An "and" is no more than any of its parts, and an "or" is no less.
  for part in whole.parts {
    if whole.reason is :combined(:all, _) {
      expect whole.rows(rows_now) <= part.rows(rows_now)
    } else {
      expect whole.rows(rows_now) >= part.rows(rows_now)
    }
  }
}

const order_columns: List<Column> = [
  Column { name: "code", kind: :int },
  Column { name: "town", kind: :text },
  Column { name: "region", kind: :int },
  Column { name: "ordered", kind: :int },
  Column { name: "shipped", kind: :int },
]

fn town_of(code: Int) -> Text { "town{code / 10 * 37 % 100}" }

// There are too many postal codes for most of them to be common.
fn orders() -> List<Row> {
  var rng = random.new(1)
  List.filled_by(30_000, _ => {
    (code, day) = (rng.below(1000), rng.below(2000))
    cells: List<Value?> = [
      Value.int(code),
      Value.text(town_of(code)),
      Value.int(code / 200),
      Value.int(day),
      Value.int(day + rng.below(30)),
    ]
    Row { cells }
  })
}

test "joint statistics come within a factor of two, where independence is far out" {
  rows = orders()
  known = statistics.of_sample(rows[..10_000], 5, rows.size, Settings {})
  for text in [
    "code = 555 and town = '{town_of(555)}'",
    "code in (12, 13, 870) and town in ('{town_of(12)}', '{town_of(870)}')",
    "region = 2 and town = '{town_of(431)}' and code = 431",
    "code between 310 and 319 and town = '{town_of(310)}'",
    "ordered between 500 and 599 and shipped between 500 and 620",
    "ordered < 900 and shipped > 1000",
    "code = 555 and region = 0",
  ] {
    condition = parser.parse_condition(text, order_columns)
    whole = estimate(condition, known)
    (guess, actual) = (whole.rows(rows.size), count(rows, condition))
    expect guess <= 2 * actual and actual <= 2 * guess

    independent = if_independent(:all, whole.parts).of_rows(rows.size)
    expect independent > 4 * actual or actual > 4 * independent
  }
}

fn estimate_of(text: Str, known: Statistics?, table_rows: Size) -> Int {
  estimate(parser.parse_condition(text, order_columns), known).rows(table_rows)
}

test "without statistics, consecutive values are each one row in 200" {
  expect estimate_of(each("code in (1, 2)", "code = 1 or code = 2"), none, 600) == 6
  expect estimate_of(each("code not in (1, 2)", "code != 1 and code != 2"), none, 600) == 591
}

test "consecutive postal codes each get their rows, alone or with their town" {
  // Each town has the first three codes of its own thousand, and each code has four rows.
  towns = each(96, 100)
  rows = List.filled_by(12 * towns, row => Row {
    cells: [Value.int(row / 12 * 1000 + row % 3), Value.text(town_of(row / 12 * 10))],
  })

  var settings = Settings {}
  (settings.detail.common, settings.detail.buckets) = (0, 4)
  known = statistics.of_sample(rows, 2, rows.size, settings)
  codes = "code in (31000, 31001, 31002)"
  expect estimate_of(codes, known, rows.size) == 12

  // 100 towns don't divide into 16 joint buckets, so this one is one of 7 that share 76 rows.
  expect estimate_of("{codes} and town = '{town_of(310)}'", known, rows.size)
    == if towns == 96 { 12 } else { 11 }
}

type Digit = Int where 0 <= it <= 9
type Digits = List<Digit> where 1 <= it.size <= 5

// Some values of a column, named by "in" or else by "=" and "or".
data Naming { digits: Digits, uses_in: Bool }

fn Naming.on(self, column: Size, spacing: Int) -> Condition {
  listed = @digits.map(digit => Value.int(digit * spacing))
  if @uses_in { return :cell(column, :one_of(Set.of(listed))) }
  :any_of(listed.map(value => Condition.cell(column, :compare(:equal, value))))
}

test "an estimate of named values doesn't depend on how far apart they're numbered" (
  pairs: List<(Digit, Digit)>,
  first: Naming,
  second: Naming,
  common: Few,
  buckets: Few,
) {
  var settings = Settings {}
  (settings.detail.common, settings.detail.buckets) = (common, buckets + 1)
  by_spacing = [1, 1000].map(spacing => {
    rows =
      pairs.map(((a, b)) => Row { cells: [Value.int(a * spacing), Value.int(b * spacing), none] })

    known = with_every_pair(rows, rows.size, settings)
    whole = estimate(:all_of([first.on(0, spacing), second.on(1, spacing)]), known)
    [whole.matching] + whole.parts.map(part => part.matching)
  })

  // Three thirds of a bucket differ from all of it in the last digit.
  for step, close in by_spacing[0] {
    expect (close.float() - by_spacing[1][step].float()).abs() < 1e-12
  }
}

type Place = Int where 0 <= it < 64
type Several = Int where 4 <= it <= 10

// A table of 64 towns, each of which has some codes in a row. Each code has four rows.
data Country {
  codes_per_town: Several,
  has_text_codes: Bool,
  has_text_towns: Bool,
  has_towns_in_order: Bool,
  has_towns_first: Bool,
  strays: u8?,  // A seed for the wrong towns of one row in a hundred.
}

fn value_of(number: Int, is_text: Bool) -> Value {
  if is_text { :text("x{number.zero_pad(3)}") } else { :int(number) }
}

fn Country.town(self, place: Int) -> Value {
  value_of(if @has_towns_in_order { place } else { place * 27 % 64 }, @has_text_towns)
}

fn Country.code(self, place: Int, offset: Int) -> Value {
  value_of(place * @codes_per_town + offset, @has_text_codes)
}

fn Country.rows(self) -> List<Row> {
  var rng = random.new(@strays else 0)
  List.filled_by(64 * @codes_per_town * 4, row => {
    place = if @strays is not none and row % 100 == 50 {
      rng.below(64)
    } else {
      row / 4 / @codes_per_town
    }

    (town, code) = (@town(place), @code(0, row / 4))
    Row { cells: if @has_towns_first { [town, code] } else { [code, town] } }
  })
}

fn Country.both(self, town: conditions.Test, code: conditions.Test) -> Condition {
  :all_of([:cell(Int(not @has_towns_first), town), :cell(Int(@has_towns_first), code)])
}

test "towns with any range of their own codes come within a factor of two" (
  country: Country,
  place: Place,
  with_next_town: Bool,
  skipped: Few,
  common: Few,
) {
  rows = country.rows()
  var settings = Settings {}
  (settings.detail.common, settings.detail.buckets) = (common, 4)
  known = statistics.of_sample(rows, 2, rows.size, settings)

  last = if with_next_town and place < 63 { place + 1 } else { place }
  condition = country.both(
    :one_of(Set.of([country.town(place), country.town(last)])),
    :between(country.code(place, skipped), country.code(last, country.codes_per_town - 1)),
  )

  (guess, actual) = (estimate(condition, known).rows(rows.size), count(rows, condition))
  expect guess <= 2 * actual and actual <= 2 * guess
}
