import ./values { Row }

const columns: List<Column> = [
  Column { name: "id", kind: :int },
  Column { name: "town", kind: :text },
]

fn respelled(text: Str) -> Text { parse_condition(text, columns).spelled(columns) }

test "a condition is spelled as it was typed" {
  text = each(
    "id <= -3",
    "town != 'St John''s' or town = ''",
    "id between 1 and 5 and town in ('a', 'b')",
    "not (id > 1 or town is null) and id is not null",
  )
  expect respelled(text) == text
}

expect respelled("id=1 OR id<>2 And NOT id>=3") == "id = 1 or (id != 2 and not id >= 3)"
expect respelled("((id not in (1,2,1)))") == "not id in (1, 2)"

fn refusal(text: Str) -> Text? {
  _ = parse_condition(text, columns) catch problem {
    :refused(message) = problem else return none
    return message
  }

  none
}

expect refusal("") == "expected a column at the end"
expect refusal("age = 1") == "there's no column named age"
expect refusal("id like 1") == "expected a test of id before \"like 1\""
expect refusal("id = 'a'") == "expected an integer before \"'a'\""
expect refusal("id = 1.5") == "id holds 64-bit integers, and \"1.5\" isn't one"
expect refusal("town = Leeds") == "expected a text in single quotes before \"Leeds\""
expect refusal("town = 'a") == "expected a closing quote at the end"
expect refusal("(id = 1") == "expected \")\" at the end"
expect refusal("id = 1 town") == "expected \"and\" or \"or\" before \"town\""
expect refusal("(".repeat(2000)) == "the condition is nested too deeply"

// Returns which of the ids 1, 2 and 3 match, with 0 for a missing id. Every town is missing.
fn matching_ids(text: Str) -> List<Int> {
  condition = parse_condition(text, columns)
  [0, 1, 2, 3].filter(id => {
    cell: Value? = if id == 0 { none } else { Value.int(id) }
    condition.matches(Row { cells: [cell, none] })
  })
}

expect matching_ids("id = 2") == [2]
expect matching_ids("id != 2") == [1, 3]
expect matching_ids("id < 2") == [1]
expect matching_ids("id <= 2") == [1, 2]
expect matching_ids("id > 2") == [3]
expect matching_ids("id >= 2") == [2, 3]
expect matching_ids("id between 2 and 3") == [2, 3]
expect matching_ids("id between 3 and 2") == []
expect matching_ids("id not in (1, 3)") == [2]
expect matching_ids("id is null") == [0]
expect matching_ids("id is not null") == [1, 2, 3]

// Unknown is neither true nor false, but the other side can settle the answer.
expect matching_ids("id = 1 or town = 'a'") == [1]
expect matching_ids("not (id = 1 or town = 'a')") == []
expect matching_ids("not (id = 1 and town = 'a')") == [2, 3]

test "a damaged condition is read or refused" (position: u8, character: Char, is_cut: Bool) {
  text = "not (id between 1 and 5 or town in ('a''b', 'c')) and id is not null"
  at = Int(position) % text.size
  rest = if is_cut { "" } else { text[at + 1..] }
  damaged = "{text[..at]}{character}{rest}"
  if refusal(damaged) is none { expect respelled(respelled(damaged)) == respelled(damaged) }
}
