// Inserting, selecting, updating and deleting rows.
import server/scenarios { read_file_bytes, run_command }
import ../main { with_tool }
import ./databases { people, with_people, with_stale_people }
import ./helpers { Id, expect_error, output, wide_rows }

test "rows are read back as they were inserted" with scenarios {
  with_people(() => {
    odd = "-9223372036854775808,\"\"\n,\"two\r\n\nlines, \"\"quoted\"\"\"\n7,Zürich\n"
    expect output("insert people", "id,town\n{odd}") == "inserted 3 rows\n"
    expect output("insert people", "\u{feff}town,id\r\nHull,8\r\n\r\nBath,\"\"")
      == "inserted 2 rows\n"
    expect output("insert people", "id\n9\n") == "inserted 1 row\n"
    expect output("select people") == "{people}{odd}8,Hull\n,Bath\n9,\n"
  })
}

test "a table of one column keeps its missing values" with scenarios {
  with_tool(() => {
    _ = output("create words word:text")
    expect output("insert words", "word\na\n\n\"\"\n\n") == "inserted 4 rows\n"
    expect output("select words") == "word\na\n\n\"\"\n\n"
  })
}

test "an insert with a mistake adds nothing" with scenarios {
  with_people(() => {
    expect_error(1, "insert pets", "there's no table named pets")
    expect_error(1, "insert people", "the input has no header line")
    expect_error(1, "insert people", "there's no column named age", "age\n1\n")
    expect_error(1, "insert people", "the header names id twice", "id,id\n1,2\n")
    expect_error(1, "insert people", "line 3: expected 1 cell, not 2", "id\n1\n2,3\n")
    expect_error(
      1,
      "insert people",
      "line 3: id holds 64-bit integers, and \"x\" isn't one",
      "id\n1\nx\n",
    )
    expect run_command("db insert people", input: "town\na\n\"b\n").exit_code == 1
    expect output("select people") == people
  })
}

test "rows that fill several pages keep their order" with scenarios {
  with_people(() => {
    rows = List.filled_by(200, id => "{id},{"x".repeat(1000)}\n").join("")
    for _ in 0..2 { _ = output("insert people", "id,town\n{rows}") }
    expect output("select people") == "{people}{rows}{rows}"
  })
}

test "select prints the rows that match" with scenarios {
  with_people(() => {
    expect output(`select people --where "town != 'York' and id > 1"`) == "id,town\n4,Leeds\n"
    expect_error(1, "select people --where id", "expected a test of id at the end")
  })
}

test "update and delete count the rows that they change" with scenarios {
  with_people(() => {
    expect output(`update people --set "town = 'York'" --where "id < 4"`) == "updated 2 rows\n"
    expect output(`update people --set "id = 9, town = NULL" --where id=1`) == "updated 1 row\n"
    expect output(`delete people --where "town = 'York'"`) == "deleted 2 rows\n"
    expect_error(1, "update people --set id=1,id=2", "id is set twice")
    expect_error(1, `update people --set "id=1 town=null"`, `expected "," before "town=null"`)
    expect output("select people") == "id,town\n9,\n4,Leeds\n"
    expect output("delete people") == "deleted 2 rows\n"
    expect output("select people") == "id,town\n"
  })
}

test "an edit that changes no rows writes no blocks" with scenarios {
  command =
    each("insert people", "update people --set id=2 --where id=2", "delete people --where id=9")
  with_stale_people(() => {
    before = read_file_bytes("db/table-1.blocks")
    expect output(command, "id,town\n").ends_with(" 0 rows\n")
    expect read_file_bytes("db/table-1.blocks") == before
  })
}

// An edit to the table wide, whose rows are told apart by their ids.
type RowEdit = insert(List<Id>) | renumber(from: Id, to: Id) | delete(Id)

type RowEdits = List<RowEdit> where it.size <= 8

test "edits match a list of rows" (row_edits: RowEdits) with scenarios {
  with_tool(() => {
    _ = output("create wide id:int pad:text")
    var ids = List<Int>(), edit_count = 0
    for row_edit in row_edits {
      match row_edit {
        :insert(added) => {
          _ = output("insert wide", wide_rows(added))
          ids.extend(added)
          edit_count += added.size
        }
        :renumber(from, to) => {
          changed = if from == to { 0 } else { ids.count(id => id == from) }
          expect output("update wide --set id={to} --where id={from}")
            == "updated {changed.with_noun("row", "rows")}\n"
          edit_count += changed
          ids = ids.map(id => if id == from { to } else { id })
        }
        :delete(gone) => {
          removed = ids.count(id => id == gone)
          expect output("delete wide --where id={gone}")
            == "deleted {removed.with_noun("row", "rows")}\n"
          edit_count += removed
          ids.retain(id => id != gone)
        }
      }
    }

    expect output("select wide") == wide_rows(ids)
    expect output("status").lines()[1].words().get(4) == edit_count.with_commas()[..]
  })
}
