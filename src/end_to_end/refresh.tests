// Counting edits, and the order in which `status` and `refresh` take the tables.
import server/scenarios
import ../main { with_tool }
import ./databases { add_edited_table, with_stale_people }
import ./helpers { expect_error, insert_ids, output }

test "inserts, updates and deletes all count as edits, unless they change nothing" with scenarios {
  with_stale_people(() => {
    _ = output(`update people --set "town = 'Leeds'" --where "id <= 2"`)
    _ = output(`delete people --where "id between 3 and 7"`)
    expect_error(1, "insert people", "line 3: expected 1 cell, not 2", "id\n1\n2,3\n")
    expect output("stats people").starts_with("people: 3 rows; sampled 4 of 4 rows, 4 edits ago\n")
  })
}

test "the largest changed share is refreshed first, and not the most edits" with scenarios {
  with_tool(() => {
    add_edited_table("quiet", 100, 9)
    add_edited_table("big", 200, 20)
    add_edited_table("small", 4, 2)
    add_edited_table("tied", 10, 5)
    _ = output("create empty id:int")
    _ = output("create new id:int")
    insert_ids("new", 1)
    expect output("status") == """
      table  state  rows  when sampled  edits  changed
      new    due       1         never      1      all
      tied   due      15            10      5    50.0%
      small  due       6             4      2    50.0%
      big    due     220           200     20    10.0%
      quiet  ok      109           100      9     9.0%
      empty  ok        0         never      0     0.0%

      """

    expect output("refresh --limit 2") == "new: sampled 1 of 1 row\ntied: sampled 15 of 15 rows\n"
    expect output("refresh") == "small: sampled 6 of 6 rows\nbig: sampled 220 of 220 rows\n"
    expect output("refresh") == "no table is due\n"
    expect output("refresh --threshold 0") == "quiet: sampled 109 of 109 rows\n"
  })
}

test "of two tables with the same edits and share, the older goes first" with scenarios {
  with_tool(() => {
    for name in ["dropped", "c", "b", "a"] { add_edited_table(name, 2, 1) }
    _ = output("drop dropped")
    add_edited_table("A", 2, 1)
    expect output("refresh")
      == ["c", "b", "a", "A"].map(name => "{name}: sampled 3 of 3 rows\n").join("")
  })
}

test "a share has to reach the threshold, which is 10% unless it's given" with scenarios {
  with_tool(() => {
    add_edited_table("under", 201, 20)
    add_edited_table("exact", 200, 20)
    expect output("refresh --threshold 11") == "no table is due\n"
    expect output("refresh --limit 0") == ""
    expect output("refresh") == "exact: sampled 220 of 220 rows\n"
  })
}

type TableName = a | b | c

type UpToFour = Int where 0 <= it <= 4

// With so few rows, shares often tie, and land exactly on a threshold.
table Percent | number: Int {
  zero        | 0
  quarter     | 25
  half        | 50
  over_half   | 51
  whole       | 100
}

// A command that can change which tables are due, or their order.
type ScheduleCommand =
  | recreate(TableName)
  | insert(TableName, rows: UpToFour)
  | zero_ids(TableName, below: UpToFour)
  | delete(TableName, below: UpToFour)
  | analyze(TableName)
  | refresh(Percent, limit: UpToFour?)

type ScheduleCommands = List<ScheduleCommand> where it.size <= 10

// `base` is how many rows the table had at its last sample.
data ModelTable { name: Text, ids: List<Int> = [], edit_count: Int = 0, base: Int = 0 }

fn ModelTable.sample(edit self) -> Text {
  (@edit_count, @base) = (0, @ids.size)
  "{@name}: sampled {@base} of {@base.with_noun("row", "rows")}\n"
}

// These small numbers divide exactly enough, and a share of no rows is infinite.
fn ModelTable.percent(self) -> F64 {
  if @edit_count == 0 { 0.0 } else { F64(100 * @edit_count) / F64(@base) }
}

// Returns what `refresh` should print. The oldest table is first in the list.
fn refresh_model(edit model: List<ModelTable>, threshold: Int, limit: Int?) -> Text {
  var printed = ""
  for turn in 0..=model.size {
    best = model.find_min_by(each => (-each.percent(), -each.edit_count)) else break
    if model[best].edit_count == 0 or model[best].percent() < F64(threshold) {
      return if turn == 0 { "no table is due\n" } else { printed }
    }

    if turn == limit { break }
    printed += model[best].sample()
  }

  printed
}

fn position_in(model: [ModelTable], table_name: TableName) -> Size {
  model.find_where(each => each.name == table_name.name) else panic("every name has a table")
}

// Runs the command on both the database and the model.
fn play(edit model: List<ModelTable>, command: ScheduleCommand) {
  match command {
    :recreate(table_name) => {
      _ = output("drop {table_name.name}")
      _ = output("create {table_name.name} id:int")
      _ = model.remove(position_in(model, table_name))
      model.push(ModelTable { name: table_name.name })
    }
    :insert(table_name, rows) => {
      insert_ids(table_name.name, rows)
      edit table = model[position_in(model, table_name)]
      table.ids.append(List.filled_by(rows, id => id))
      table.edit_count += rows
    }
    :zero_ids(table_name, below) => {
      _ = output("update {table_name.name} --set id=0 --where id<{below}")
      edit table = model[position_in(model, table_name)]
      table.edit_count += table.ids.count(id => 0 < id < below)
      table.ids = table.ids.map(id => if id < below { 0 } else { id })
    }
    :delete(table_name, below) => {
      _ = output("delete {table_name.name} --where id<{below}")
      edit table = model[position_in(model, table_name)]
      table.edit_count += table.ids.count(id => id < below)
      table.ids.retain(id => id >= below)
    }
    :analyze(table_name) => {
      edit table = model[position_in(model, table_name)]
      expect output("analyze {table_name.name}") == table.sample()
    }
    :refresh(threshold, limit) => {
      options = "--threshold {threshold.number} {limit.map(most => "--limit {most}") else ""}"
      expect output("refresh {options}") == refresh_model(edit model, threshold.number, limit)
    }
  }
}

// Each table starts with the first number of rows at its sample, and has the second added.
test "edit counts and refreshes match a model" (
  sizes: [(UpToFour, UpToFour); 3],
  commands: ScheduleCommands,
  threshold: Percent,
  limit: UpToFour?,
) with scenarios {
  with_tool(() => {
    var model = List<ModelTable>()
    for index, table_name in [TableName.b, :c, :a] {
      _ = output("create {table_name.name} id:int")
      model.push(ModelTable { name: table_name.name })
      (sampled, added) = sizes[index]
      for command in [
        ScheduleCommand.insert(table_name, sampled),
        :analyze(table_name),
        :insert(table_name, added),
      ] {
        play(edit model, command)
      }
    }

    for command in commands { play(edit model, command) }
    status = output("status --threshold {threshold.number}")
    for table in model {
      line = status.lines().first_where(each => each.starts_with("{table.name} ")) else ""
      is_due = table.edit_count > 0 and table.percent() >= F64(threshold.number)
      expect line.words().list() is [_, state, rows, _, edit_count, _]
        and (state == "due") == is_due
        and (rows.to_int(), edit_count.to_int()) == (some(table.ids.size), some(table.edit_count))
    }

    play(edit model, :refresh(threshold, limit))
    play(edit model, :refresh(:zero, none))
  })
}
