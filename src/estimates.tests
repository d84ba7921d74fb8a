import bytes
import codec
import random
import ./catalog { Settings }
import ./column_statistics { Detail }
import ./generators { AnyCondition, AnyRow, AnyTest, Few }
import ./joint_statistics { Pair, is_within }
import ./parser
import ./schema { Column }
import ./values { Row, Value }

fn count(rows: [Row], condition: Condition) -> Int { rows.count(row => condition.matches(row)) }

test "an estimate on one column is exact if every value is common" (
  picks: List<AnyRow>,
  shape: AnyCondition,
) {
  rows = picks.map(pick => pick.row())
  known = statistics.of_sample(rows, 3, rows.size, Settings {})
  condition = shape.within(1)
  expect estimate(condition, known).rows(rows.size) == count(rows, condition)
}

// Statistics that take every two of the three columns for related, whatever the rows are.
fn with_every_pair(rows: [Row], table_rows: Size, settings: Settings) -> Statistics {
  var known = statistics.of_sample(rows, 3, table_rows, settings)
  known.joints = [(1, 0), (1, 2), (0, 2)].map(((predictor, predicted)) => {
    relation = Relation {
      predictor,
      predicted,
      basis: :values,
      strength: 1.0,
      value_predictor: predictor,
    }

    pairs = rows.map(row => Pair { first: row.cells[predictor], second: row.cells[predicted] })
    joint_statistics.summarize(relation, pairs, known.coverage, settings.detail)
  })

  known
}

test "an estimate on two related columns is exact if every pair is common" (
  picks: List<AnyRow>,
  a: AnyTest,
  b: AnyTest,
  is_and: Bool,
  is_negated: Bool,
) {
  rows = picks.map(pick => pick.row())
  parts: List<Condition> = [:cell(0, a.on(0)), :cell(1, b.on(1))]
  group = if is_and { Condition.all_of(parts) } else { Condition.any_of(parts) }
  condition = if is_negated { Condition.negated(group) } else { group }
  known = with_every_pair(rows, rows.size, Settings {})
  expect estimate(condition, known).rows(rows.size) == count(rows, condition)
}

test "coarse statistics give an estimate for any condition" (
  picks: List<AnyRow>,
  shape: AnyCondition,
  common: Few,
  buckets: Few,
  unsampled: u16,
  rows_now: u16,
) {
  rows = picks.map(pick => pick.row())
  var settings = Settings {}
  (settings.detail.common, settings.detail.buckets) = (common, buckets + 1)
  known = with_every_pair(rows, rows.size + unsampled, settings)
  whole = estimate(shape.within(3), known)
  expect 0 <= whole.rows(rows_now) <= rows_now

  // An "and" is no more than any of its parts, and an "or" is no less.
  for part in whole.parts {
    if whole.reason is :combined(:all, _) {
      expect whole.rows(rows_now) <= part.rows(rows_now)
    } else {
      expect whole.rows(rows_now) >= part.rows(rows_now)
    }
  }
}

const order_columns: List<Column> = [
  Column { name: "code", kind: :int },
  Column { name: "town", kind: :text },
  Column { name: "region", kind: :int },
  Column { name: "ordered", kind: :int },
  Column { name: "shipped", kind: :int },
]

fn town_of(code: Int) -> Text { "town{code / 10 * 37 % 100}" }

// There are too many postal codes for most of them to be common.
fn orders() -> List<Row> {
  var rng = random.new(1)
  List.filled_by(30_000, _ => {
    (code, day) = (rng.below(1000), rng.below(2000))
    cells: List<Value?> = [
      Value.int(code),
      Value.text(town_of(code)),
      Value.int(code / 200),
      Value.int(day),
      Value.int(day + rng.below(30)),
    ]
    Row { cells }
  })
}

test "joint statistics come within a factor of two, where independence is far out" {
  rows = orders()
  known = statistics.of_sample(rows[..10_000], 5, rows.size, Settings {})
  for text in [
    "code = 555 and town = '{town_of(555)}'",
    "code in (12, 13, 870) and town in ('{town_of(12)}', '{town_of(870)}')",
    "region = 2 and town = '{town_of(431)}' and code = 431",
    "code between 310 and 319 and town = '{town_of(310)}'",
    "ordered between 500 and 599 and shipped between 500 and 620",
    "ordered < 900 and shipped > 1000",
    "code = 555 and region = 0",
  ] {
    condition = parser.parse_condition(text, order_columns)
    whole = estimate(condition, known)
    (guess, actual) = (whole.rows(rows.size), count(rows, condition))
    expect guess <= 2 * actual and actual <= 2 * guess

    independent = if_independent(:all, whole.parts).of_rows(rows.size)
    expect independent > 4 * actual or actual > 4 * independent
  }
}

fn estimate_of(text: Str, known: Statistics?, table_rows: Size) -> Int {
  estimate(parser.parse_condition(text, order_columns), known).rows(table_rows)
}

test "without statistics, consecutive values are each one row in 200" {
  expect estimate_of(each("code in (1, 2)", "code = 1 or code = 2"), none, 600) == 6
  expect estimate_of(each("code not in (1, 2)", "code != 1 and code != 2"), none, 600) == 591
}

test "consecutive postal codes each get their rows, alone or with their town" {
  // Each town has the first three codes of its own thousand, and each code has four rows.
  towns = each(96, 100)
  rows = List.filled_by(12 * towns, row => Row {
    cells: [Value.int(row / 12 * 1000 + row % 3), Value.text(town_of(row / 12 * 10))],
  })

  var settings = Settings {}
  (settings.detail.common, settings.detail.buckets) = (0, 4)
  known = statistics.of_sample(rows, 2, rows.size, settings)
  codes = "code in (31000, 31001, 31002)"
  expect estimate_of(codes, known, rows.size) == 12

  // 100 towns don't divide into 16 joint buckets, so this one is one of 7 that share 76 rows.
  expect estimate_of("{codes} and town = '{town_of(310)}'", known, rows.size)
    == if towns == 96 { 12 } else { 11 }
}

type Digit = Int where 0 <= it <= 9
type Digits = List<Digit> where 1 <= it.size <= 5

// Some values of a column, named by "in" or else by "=" and "or".
data Naming { digits: Digits, uses_in: Bool }

fn Naming.on(self, column: Size, spacing: Int) -> Condition {
  listed = @digits.map(digit => Value.int(digit * spacing))
  if @uses_in { return :cell(column, :one_of(Set.of(listed))) }
  :any_of(listed.map(value => Condition.cell(column, :compare(:equal, value))))
}

test "an estimate of named values doesn't depend on how far apart they're numbered" (
  pairs: List<(Digit, Digit)>,
  first: Naming,
  second: Naming,
  common: Few,
  buckets: Few,
) {
  var settings = Settings {}
  (settings.detail.common, settings.detail.buckets) = (common, buckets + 1)
  by_spacing = [1, 1000].map(spacing => {
    rows =
      pairs.map(((a, b)) => Row { cells: [Value.int(a * spacing), Value.int(b * spacing), none] })

    known = with_every_pair(rows, rows.size, settings)
    whole = estimate(:all_of([first.on(0, spacing), second.on(1, spacing)]), known)
    [whole.matching] + whole.parts.map(part => part.matching)
  })

  // Three thirds of a bucket differ from all of it in the last digit.
  for step, close in by_spacing[0] {
    expect (close.float() - by_spacing[1][step].float()).abs() < 1e-12
  }
}

type Place = Int where 0 <= it < 64
type Several = Int where 4 <= it <= 10

// A table of 64 towns, each of which has some codes in a row. Each code has four rows.
data Country {
  codes_per_town: Several,
  has_text_codes: Bool,
  has_text_towns: Bool,
  has_towns_in_order: Bool,
  has_towns_first: Bool,
  strays: u8?,  // A seed for the wrong towns of one row in a hundred.
}

fn value_of(number: Int, is_text: Bool) -> Value {
  if is_text { :text("x{number.zero_pad(3)}") } else { :int(number) }
}

fn Country.town(self, place: Int) -> Value {
  value_of(if @has_towns_in_order { place } else { place * 27 % 64 }, @has_text_towns)
}

fn Country.code(self, place: Int, offset: Int) -> Value {
  value_of(place * @codes_per_town + offset, @has_text_codes)
}

fn Country.rows(self) -> List<Row> {
  var rng = random.new(@strays else 0)
  List.filled_by(64 * @codes_per_town * 4, row => {
    place = if @strays is not none and row % 100 == 50 {
      rng.below(64)
    } else {
      row / 4 / @codes_per_town
    }

    (town, code) = (@town(place), @code(0, row / 4))
    Row { cells: if @has_towns_first { [town, code] } else { [code, town] } }
  })
}

fn Country.town_column(self) -> Size { Int(not @has_towns_first) }

fn Country.code_column(self) -> Size { Int(@has_towns_first) }

fn coarse_detail(common: Size) -> Detail { Detail { common, buckets: 4 } }

fn coarse_statistics(rows: [Row], common: Size) -> Statistics {
  statistics.of_sample(rows, 2, rows.size, Settings { detail: coarse_detail(common) })
}

test "towns with any range of their own codes are estimated closely" (
  country: Country,
  place: Place,
  with_next_town: Bool,
  skipped: Few,
  common: Few,
) {
  rows = country.rows()
  known = coarse_statistics(rows, common)
  last = if with_next_town and place < 63 { place + 1 } else { place }
  (low, high) = (country.code(place, skipped), country.code(last, country.codes_per_town - 1))
  condition = Condition.all_of([
    :cell(country.town_column(), :one_of(Set.of([country.town(place), country.town(last)]))),
    :cell(country.code_column(), :between(low, high)),
  ])

  (guess, actual) = (estimate(condition, known).rows(rows.size), count(rows, condition))
  expect guess <= 2 * actual

  // A bucket has about four towns, and the strays in its strip can add up to seven more.
  expect actual <= guess * if country.strays is none { 2 } else { 4 }
}

test "each stray town in a bucket takes an equal share of its rows" {
  country = Country {
    codes_per_town: 8,
    has_text_codes: false,
    has_text_towns: false,
    has_towns_in_order: true,
    has_towns_first: false,
    strays: 34,
  }

  rows = country.rows()
  condition = Condition.all_of([
    :cell(country.town_column(), :compare(:equal, :int(13))),
    :cell(country.code_column(), :between(:int(104), :int(111))),
  ])

  // The bucket has 124 rows, of four towns and five strays.
  expect estimate(condition, coarse_statistics(rows, 0)).rows(rows.size) == 14
  expect count(rows, condition) == 32
}

type Form = equal | listed | unequal | unlisted | between | outside | at_least | less | missing

fn Form.on(self, column: Size, low: Value, high: Value) -> Condition {
  match self {
    :equal => :cell(column, :compare(:equal, low))
    :listed => :cell(column, :one_of(Set.of([low, high])))
    :unequal => :cell(column, :compare(:unequal, low))
    :unlisted => :negated(Form.listed.on(column, low, high))
    :between => :cell(column, :between(low, high))
    :outside => :negated(Form.between.on(column, low, high))
    :at_least => :cell(column, :compare(:at_least, low))
    :less => :cell(column, :compare(:less, high))
    :missing => :cell(column, :is_missing)
  }
}

// A test of some towns, and one of some codes in or near them.
data Question { towns: Form, place: Place, more_towns: Few, codes: Form, first: Digit, more: Digit }

fn Question.parts(self, country: Country) -> List<Condition> {
  (place, last) = (@place, min(@place + @more_towns, 63))
  [
    @towns.on(country.town_column(), country.town(place), country.town(last)),
    @codes.on(
      country.code_column(),
      country.code(place, @first),
      country.code(place, @first + @more),
    ),
  ]
}

fn Question.is_towns_with_range(self) -> Bool {
  @towns is :equal | :listed and @codes is :between | :outside | :at_least | :less
}

// The sampled rows that the rule counts, found by trying each of the country's towns and codes.
fn rows_by_rule(country: Country, joint: JointStatistics, parts: [Condition]) -> F64 {
  towns = List
    .filled_by(64, place => country.town(place))
    .filter(town => parts[0].matches(Row { cells: [town, town] }))
  codes = List
    .filled_by(64 * country.codes_per_town, offset => country.code(0, offset))
    .filter(code => parts[1].matches(Row { cells: [code, code] }))

  var rows = 0.0
  is_swapped = joint.relation.predictor == country.town_column()
  for each in joint.common {
    (first, second) = (each.item.first, each.item.second)
    (code, town) = if is_swapped { (second, first) } else { (first, second) }
    if codes.any(other => other == code) and towns.any(other => other == town) {
      rows += F64(each.rows)
    }
  }

  for each in joint.buckets {
    (code_side, town_side) = if is_swapped {
      (each.second, each.first)
    } else {
      (each.first, each.second)
    }

    if codes.any(code => is_within(code, code_side)) and town_side is some(span) {
      named = towns.count(town => is_within(town, span))
      rows += F64(each.rows * min(named, span.distinct)) / F64(span.distinct)
    }
  }

  rows
}

test "named towns with a range follow the rule, and nothing else does" (
  country: Country,
  question: Question,
  common: Few,
) {
  (rows, parts) = (country.rows(), question.parts(country))
  var known = coarse_statistics(rows, common)
  whole = estimate(:all_of(parts), known)
  for part in whole.parts { expect whole.matching.parts <= part.matching.parts }

  if question.is_towns_with_range() {
    expect whole.reason is :combined(_, [_, factor])
      and factor.link is some(link)
      and (
        link.evidence.matching.float() * F64(rows.size)
          - rows_by_rule(country, known.joints[0], parts)
      ).abs() < 1e-6
  } else {
    // These are the same buckets, as if the codes had been found to be scattered.
    relation = Relation { ..known.joints[0].relation, value_predictor: none }
    pairs = rows.map(row => Pair {
      first: row.cells[relation.predictor],
      second: row.cells[relation.predicted],
    })

    known.joints = [
      joint_statistics.summarize(relation, pairs, known.coverage, coarse_detail(common)),
    ]
    expect estimate(:all_of(parts), known).matching == whole.matching
  }
}

test "the rule holds where stray rows make the ranges the stronger relation" {
  has_towns_first = each(false, true)

  // A stray in the next town mostly stays in its quarter of the column.
  rows = List.filled_by(2560, row => {
    (code, town) = (Value.int(row / 4), Value.int(row / 40 + Int(row % 100 == 50)))
    Row { cells: if has_towns_first { [town, code] } else { [code, town] } }
  })

  known = coarse_statistics(rows, 0)
  expect known.joints is [joint] and joint.relation.basis is :ranges
  condition = Condition.all_of([
    :cell(Int(not has_towns_first), :compare(:equal, :int(7))),
    :cell(Int(has_towns_first), :between(:int(71), :int(78))),
  ])

  expect (estimate(condition, known).rows(rows.size), count(rows, condition)) == (32, 32)
}

test "a column that never repeats predicts nothing, so it has no codes" {
  rows = List.filled_by(2000, row => Row { cells: [Value.int(row), Value.int(row / 20)] })
  expect coarse_statistics(rows, 0).joints is [joint] and joint.codes is none
}

// Statistics from before `JointStatistics.codes`, of 4 towns with 5 codes each and 2 rows to a
// code.
const stored_before_codes = [
  "83ea41ba618f9082df934edf18281828a104c5023b1d2f49df93a404257fc090af996db683d02520846db6c1b7eb",
  "00c1b7eb000183d02520846db6c1b7eb00c1b7eb04050a0583d02520846db6c1b7eb01c1b7eb010183d02520846d",
  "b6c1b7eb05c1b7eb09050a0583d02520846db6c1b7eb02c1b7eb020183d02520846db6c1b7eb0ac1b7eb0e050a05",
  "83d02520846db6c1b7eb03c1b7eb030183d02520846db6c1b7eb0fc1b7eb13050a0584580ea94beeb2caf8c07c78",
  "0001e2000000000000f03f601828a205c5022f49df93f3b46db6a102af99c0ab182883d02520846db6c1b7eb00c1",
  "b7eb03046018280004a102af99c0ab182883d02520846db6c1b7eb00c1b7eb13146018280014",
]

test "statistics that were stored before the rule still open, and estimate as they did" {
  stored = codec.from_hex(stored_before_codes.join("")) else panic("it's hex")
  known = bytes.try_decode<Statistics>(stored)
  expect known?.joints[..] is some([joint]) and joint.codes is none
  condition =
    Condition.all_of([:cell(0, :compare(:equal, :int(1))), :cell(1, :between(:int(6), :int(8)))])

  expect estimate(condition, known).rows(40) == 6
}

type Spot = Int where 0 <= it <= 24
type Cuts = List<(Spot, Spot?)> where it.size <= 12

// Neighboring spots are neighboring integers, or texts of mixed lengths and kinds of bytes.
fn value_at(spot: Int, is_text: Bool) -> Value {
  if not is_text { return :int(spot) }
  :text("{["1", "A", "a", "c", "é"][spot / 5]}{["", "\u{0}", "-z", "m", "~"][spot % 5]}")
}

type RangeForm = between | outside | at_least | less | two_ranges | with_values

fn RangeForm.on(self, low: Value, high: Value, other: Value) -> Condition {
  between = Form.between.on(0, low, high)
  match self {
    :between => between
    :outside => Form.outside.on(0, low, high)
    :at_least => Form.at_least.on(0, low, high)
    :less => Form.less.on(0, low, high)
    :two_ranges => :any_of([between, Form.at_least.on(0, other, other)])
    :with_values => :any_of([between, Form.listed.on(0, other, other.next())])
  }
}

// A sample of two related columns, and a range of the first that has values taken out in turn.
data Whittling {
  cells: List<(Spot, Few)>,
  is_text: Bool,
  is_partial: Bool,
  common: Few,
  buckets: Few,
  form: RangeForm,
  ends: (Spot, Spot),
  other: Spot,
  cuts: Cuts,
}

fn Whittling.value(self, spot: Int) -> Value { value_at(spot, @is_text) }

fn Whittling.statistics(self) -> Statistics {
  rows = @cells.map(((spot, town)) => Row { cells: [@value(spot), Value.int(town), none] })
  settings = Settings { detail: Detail { common: @common, buckets: @buckets + 1 } }
  with_every_pair(rows, rows.size * if @is_partial { 3 } else { 1 }, settings)
}

// The range, with its first `count` cuts.
fn Whittling.condition(self, count: Size) -> Condition {
  (low, high) = (min(@ends.0, @ends.1), max(@ends.0, @ends.1))
  cuts = @cuts[..count].map(((first, second)) => {
    form = if second is none { Form.unequal } else { Form.unlisted }
    form.on(0, @value(first), @value(second else first))
  })

  :all_of([@form.on(@value(low), @value(high), @value(@other))] + cuts)
}

// The spots whose values match after that many cuts.
fn Whittling.left(self, count: Size) -> List<Int> {
  List
    .filled_by(25, spot => spot)
    .filter(spot => @condition(count).matches(Row { cells: [@value(spot)] }))
}

test "taking values out of a range never raises its estimate" (whittling: Whittling, town: Few) {
  known = whittling.statistics()
  with_town = Form.equal.on(1, :int(town), :int(town))
  for after in 1..=whittling.cuts.size {
    for before in 0..after {
      if whittling.left(after) == whittling.left(before) { continue }
      (whole, cut) = (whittling.condition(before), whittling.condition(after))
      expect estimate(cut, known).matching.parts <= estimate(whole, known).matching.parts
      expect estimate(cut, none).matching.parts <= estimate(whole, none).matching.parts

      // The pair's fraction is divided and multiplied again, which can change its last digit.
      expect estimate(:all_of([cut, with_town]), known).matching.float()
        <= estimate(:all_of([whole, with_town]), known).matching.float() + 1e-12
    }
  }
}

test "a range still counts one value's rows, however it's cut up" {
  (low, high) = each((480, 520), (0, 1900), (-50, 1899), (1, 300))
  rows = List.filled_by(40, row => Row { cells: [Value.int(row / 2 * 100)] })
  known = statistics.of_sample(rows, 1, 40, Settings { detail: Detail { common: 0, buckets: 1 } })
  all_but_one = List.filled_by(high - low, at => "{low + at}").join(", ")
  expect estimate_of("code between {low} and {high} and code not in ({all_but_one})", known, 40)
    == 2
}

test "a guess without statistics doesn't rise when a range is cut into single values" {
  evens = List.filled_by(100, at => "{2 * at}").join(", ")
  expect estimate_of("code between 0 and 199 and code not in ({evens})", none, 600) == 200
}

test "a guess without statistics falls by a value for each that's taken out beside a gap" {
  condition = "code not between 13 and 13 and code not in (0, 12)"
  expect estimate_of(condition, none, 200) == 196
  expect estimate_of("{condition} and code not in (1, 13)", none, 200) == 195
}

test "conditions that take nothing out of a range, and wide ones, count as they're written" {
  (condition, expected) = each(
    ("code between 480 and 499 or code between 501 and 520", 4),
    ("(code between 480 and 499 or code between 501 and 520) and code != 500", 4),
    ("code between 480 and 520 and not code between 495 and 505", 4),
    ("code in (400, 500, 600) and code != 500", 4),
    ("code not in (400, 500)", 36),
    ("code between 0 and 1900 and code != 500", 38),
    ("code between 480 and 920 and code != 700", 9),
  )

  rows = List.filled_by(40, row => Row { cells: [Value.int(row / 2 * 100)] })
  known = statistics.of_sample(rows, 1, 40, Settings { detail: Detail { common: 0, buckets: 1 } })
  expect estimate_of(condition, known, 40) == expected
}
