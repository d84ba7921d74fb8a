// Adding a column to a table that has rows, statistics and kept edits.
import server/scenarios { main_host, read_file_bytes, run_command }
import ../main { with_tool }
import ./databases { moving_delete, with_long_row, with_stale_people }
import ./helpers { Id, SmallSetting, expect_error, explained, long_text, output, printed_edits }

test "a column is added after the others, and is missing in the rows so far" with scenarios {
  with_tool(() => {
    _ = output("create orders id:int town:text")
    _ = output("insert orders", "id,town\n1,Leeds\n2,York\n3,\n")
    expect output("add-column orders pence:int") == "added pence to orders\n"
    expect_error(1, "add-column orders town:int", "orders already has a column named town")
    expect output("insert orders", "pence,id\n250,4\n") == "inserted 1 row\n"
    expect output(`update orders --set "pence = 0" --where "pence is null and id >= 2"`)
      == "updated 2 rows\n"
    expect output("select orders") == "id,town,pence\n1,Leeds,\n2,York,0\n3,,0\n4,,250\n"
    expect output("status") == """
      table   state  rows  when sampled  edits  changed
      orders  due       4         never      6      all

      """

    expect output("add-column orders Town:text") == "added Town to orders\n"
    expect output("tables") == "orders id:int town:text pence:int Town:text\n"
    _ = output("insert orders", "id,town\n5,Hull\n")
    expect output("select orders --where id>3") == "id,town,pence,Town\n4,,250,\n5,Hull,,\n"
  })
}

test "an add-column that's refused changes nothing" with scenarios {
  (operands, exit_code, message) = each(
    ("pets age:int", 1, "there's no table named pets"),
    ("people town:text", 1, "people already has a column named town"),
    ("people id:text", 1, "people already has a column named id"),
    ("people town:float", 1, "write the column town as town:int or town:text"),
    ("people age", 1, "write the column age as age:int or age:text"),
    ("people 2x:int", 1, `"2x" can't be a name`),
    ("people Not:int", 1, `"Not" can't be a name`),
    ("people", 2, "COLUMN"),
    ("people age:int pet:text", 2, "too many arguments"),
  )

  with_stale_people(() => {
    before = (read_file_bytes("db/catalog"), read_file_bytes("db/table-1.blocks"))
    outcome = run_command("db add-column {operands}")
    expect (outcome.exit_code, outcome.stdout) == (exit_code, "")
    expect outcome.stderr.contains(message)
    expect (read_file_bytes("db/catalog"), read_file_bytes("db/table-1.blocks")) == before
  })
}

test "add-column makes no database" with scenarios {
  with_tool(() => {
    expect_error(1, "add-column people age:int", "there's no database here: create a table first")
    main_host().edit_disk(disk => { expect not disk.is_folder("db") })
  })
}

test "adding a column isn't an edit, takes no sample and writes no blocks" with scenarios {
  with_stale_people(() => {
    before = (output("status"), output("stats people town"), read_file_bytes("db/table-1.blocks"))
    _ = output("add-column people age:int")
    expect output("update people --set age=null") == "updated 0 rows\n"
    expect (output("status"), output("stats people town"), read_file_bytes("db/table-1.blocks"))
      == before
  })
}

test "an added column is missing in the earlier sample and kept edits" with scenarios {
  with_stale_people(() => {
    _ = output("add-column people age:int")
    _ = output("update people --set age=30 --where id<3")
    expect output("edits people") == """
      edit,id,town,age
      inserted,8,Bath,
      before,1,Leeds,
      after,1,Leeds,30
      before,2,York,
      after,2,York,30

      """

    expect output("stats people") == """
      people: 5 rows; sampled 4 of 4 rows, 3 edits ago

      column  missing  + common  + in buckets  = sampled  distinct
      id            0         4             0          4         4
      town          1         3             0          4         2
      age           4         0             0          4         0

      """

    expect explained("people", "age is null") == """
      people: 5 rows; sampled 4 of 4 rows, 3 edits ago

      estimate    actual  condition
             3         3  age is null
                          | 4 missing, of 4 sampled rows: 100%
                          | 4 when sampled + 1 gained - 2 lost, going by 3 of 3 edits

      """
  })
}

test "a table with an added column keeps its values when it's moved" with scenarios {
  with_long_row(() => {
    _ = output("add-column wide age:int")
    _ = output("insert wide", "id,age\n99,30\n")
    expect run_command(moving_delete).exit_code == 0
    expect read_file_bytes("db/table-1.blocks") is none
    expect output(`select wide --where "id < 4 or id = 99"`)
      == "id,pad,age\n1,a,\n2,b,\n3,,\n99,,30\n"
    expect printed_edits("wide").map(line => line.count(",")) == [3, 3]
  })
}

type ColumnPlace = Int where 0 <= it <= 4

// What happens to a table. A column is given by its place, among those that it has so far.
type TableChange =
  | add_column
  | insert(ids: (Id, Id), column: ColumnPlace)
  | set(column: ColumnPlace, to: Id?, from_id: Id)
  | delete(column: ColumnPlace, Id?)
  | analyze(rows: SmallSetting, edit_limit: SmallSetting)
  | move

type TableChanges = List<TableChange> where it.size <= 8

// Makes the changes to a table that starts with the columns id, pad and c0, and gains c1 and so on.
// If `adds_late` is false, it's created with them all instead. Returns all that was printed.
fn transcript(history: [TableChange], adds_late: Bool) -> List<Text> {
  all_columns =
    List.filled_by(1 + history.count(change => change is :add_column), at => "c{at}:int")
  _ = output("create t id:int pad:text {if adds_late { "c0:int" } else { all_columns.join(" ") }}")
  var printed = List<Text>(), columns = 1
  for change in history {
    match change {
      :add_column => {
        if adds_late { _ = output("add-column t {all_columns[columns]}") }
        columns += 1
      }
      :insert((first, second), column) =>
        printed.push(output("insert t", "c{column % columns},id\n{second},{first}\n,{second}\n"))
      :set(column, to, from_id) => {
        value = to.map(id => "{id}") else "null"
        printed.push(output("update t --set c{column % columns}={value} --where id>={from_id}"))
      }
      :delete(column, gone) => {
        asked = gone.map(id => "= {id}") else "is null and id > 1"
        printed.push(output("delete t --where \"c{column % columns} {asked}\""))
      }
      :analyze(rows, edit_limit) =>
        printed.push(output("analyze t --rows {rows + 1} --edits {edit_limit}"))
      :move => {
        // This moves the table, unless the long row's edits are kept.
        _ = output("insert t", "id,pad\n-1,{long_text()}\n")
        _ = output("delete t --where id<0")
      }
    }
  }

  last = "c{columns - 1}"
  shown = [
    "tables",
    "status",
    "select t",
    "edits t",
    "stats t",
    "stats t {last}",
    "explain t \"{last} is null and id > 1 or {last} < 3\"",
    "analyze t",
    "stats t",
    "drop t",
  ]

  printed + shown.map(command => output(command))
}

test "an added column is like one that was there all along" (
  before: TableChanges,
  after: TableChanges,
) with scenarios {
  history =
    [TableChange.insert((0, 1), 0), :insert((2, 3), 0)] + before + [TableChange.add_column] + after
  with_tool(() => {
    expect transcript(history, true) == transcript(history, false)
  })
}
