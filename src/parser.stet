// Reads conditions and assignments. Their keywords may be in either case.
//
//     condition = conjunction ("or" conjunction)*
//     conjunction = term ("and" term)*
//     term = "not" term | "(" condition ")" | column test
//     test = operator value | "is" ["not"] "null"
//       | ["not"] "between" value "and" value | ["not"] "in" "(" value ("," value)* ")"
//     assignments = column "=" (value | "null") ("," assignments)?
import scan { Scanner }
import system
import ./conditions { Condition, Operator, Test }
import ./problems { Problem }
import ./rewrites { Assignment }
import ./schema { Column, name_characters }
import ./values { Value }

const number_characters = ascii_set_where(c => c is '0'..='9' | '-' | '+' | '.')

pub fn parse_condition(text: Str, columns: [Column]) -> Condition {
  var input = scan.new(text)
  condition = read_condition(edit input, columns) catch TooDeep {} {
    fail Problem.refused("the condition is nested too deeply")
  }

  if input.skip_to_token() is not none { fail expected(edit input, "\"and\" or \"or\"") }
  condition
}

pub fn parse_assignments(text: Str, columns: [Column]) -> List<Assignment> {
  var input = scan.new(text), assignments = List<Assignment>()
  loop {
    column = read_column(edit input, columns)
    if assignments.any(earlier => earlier.column == column) {
      fail Problem.refused("{columns[column].name} is set twice")
    }

    expect_symbol(edit input, "=")
    value = if eat_keyword(edit input, "null") {
      none
    } else {
      read_value(edit input, columns[column])
    }

    assignments.push(Assignment { column, value })
    if input.skip_to_token() is none { return assignments }
    expect_symbol(edit input, ",")
  }
}

fn expected(edit input: Scanner, what: Str) -> Problem {
  place = if input.skip_to_token() is none { "at the end" } else { "before \"{input.rest}\"" }
  Problem.refused("expected {what} {place}")
}

fn eat_keyword(edit input: Scanner, keyword: Str) -> Bool {
  var ahead = copy input
  if not ahead.eat_word(name_characters).equals_no_case_ascii(keyword) { return false }
  input = ahead
  true
}

fn expect_keyword(edit input: Scanner, keyword: Str) {
  if not eat_keyword(edit input, keyword) { fail expected(edit input, "\"{keyword}\"") }
}

fn expect_symbol(edit input: Scanner, symbol: Str) {
  if not input.eat_token(symbol) { fail expected(edit input, "\"{symbol}\"") }
}

fn read_condition(edit input: Scanner, columns: [Column]) -> Condition {
  var parts: List<Condition> = [read_conjunction(edit input, columns)]
  while eat_keyword(edit input, "or") { parts.push(read_conjunction(edit input, columns)) }
  if parts.size == 1 { parts.remove(0) } else { :any_of(parts) }
}

fn read_conjunction(edit input: Scanner, columns: [Column]) -> Condition {
  var parts: List<Condition> = [read_term(edit input, columns)]
  while eat_keyword(edit input, "and") { parts.push(read_term(edit input, columns)) }
  if parts.size == 1 { parts.remove(0) } else { :all_of(parts) }
}

fn read_term(edit input: Scanner, columns: [Column]) -> Condition {
  max_depth 1000

  if eat_keyword(edit input, "not") { return :negated(read_term(edit input, columns)) }
  if input.eat_token("(") {
    inner = read_condition(edit input, columns)
    expect_symbol(edit input, ")")
    return inner
  }

  position = read_column(edit input, columns)
  (test, is_negated) = read_test(edit input, columns[position])
  if is_negated { :negated(:cell(position, test)) } else { :cell(position, test) }
}

fn read_column(edit input: Scanner, columns: [Column]) -> Size {
  name = input.eat_word(name_characters)
  if name.is_empty() { fail expected(edit input, "a column") }
  schema.find_column(columns, name)
}

// Also returns whether the test has a "not" in it.
fn read_test(edit input: Scanner, column: Column) -> (Test, Bool) {
  if read_operator(edit input) is some(operator) {
    return (:compare(operator, read_value(edit input, column)), false)
  }

  if eat_keyword(edit input, "is") {
    is_not_null = eat_keyword(edit input, "not")
    expect_keyword(edit input, "null")
    return (:is_missing, is_not_null)
  }

  is_negated = eat_keyword(edit input, "not")
  if eat_keyword(edit input, "between") {
    low = read_value(edit input, column)
    expect_keyword(edit input, "and")
    return (:between(low, read_value(edit input, column)), is_negated)
  }

  if not eat_keyword(edit input, "in") { fail expected(edit input, "a test of {column.name}") }
  expect_symbol(edit input, "(")
  var listed = Set<Value>()
  loop {
    listed.add(read_value(edit input, column))
    if not input.eat_token(",") { break }
  }

  expect_symbol(edit input, ")")
  (:one_of(listed), is_negated)
}

fn read_operator(edit input: Scanner) -> Operator? {
  if input.eat_token("<>") { return :unequal }
  for operator in Operator.all {
    if input.eat_token(operator.symbol) { return operator }
  }

  none
}

fn read_value(edit input: Scanner, column: Column) -> Value {
  match column.kind {
    :int => {
      digits = input.eat_word(number_characters)
      if digits.is_empty() { fail expected(edit input, "an integer") }
      values.parse(column, digits)
    }
    :text => :text(read_quoted(edit input))
  }
}

// A quote inside the text is written twice.
fn read_quoted(edit input: Scanner) -> Text {
  if not input.eat_token("'") { fail expected(edit input, "a text in single quotes") }
  var text = ""
  loop {
    text.add(input.eat_until('\''))
    if not input.eat("'") { fail expected(edit input, "a closing quote") }
    if not input.eat("'") { return as_typed(text) }
    text.push('\'')
  }
}

// Arguments arrive with any bytes that aren't UTF-8 escaped, and an escape mustn't pass for data.
fn as_typed(argument: Str) -> Text {
  system.raw_name_bytes(argument).into_text()
    else fail Problem.refused("a quoted text isn't valid UTF-8")
}
