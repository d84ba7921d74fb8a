// Which edits a table keeps after its sample, and how the estimates in `explain` follow them.
import server/scenarios { run_command }
import ../main { with_tool }
import ./helpers {
  Id, SmallSetting, count_lines, expect_error, explained, figures_for, insert_ids, output,
  printed_edits,
}

// Nine edits follow the sample, which is as many as the table keeps.
fn with_edited_orders(scene: fn()) {
  with_tool(() => {
    _ = output("create orders day:int status:text")
    _ = output(
      "insert orders",
      "day,status\n1,done\n1,done\n2,done\n2,done\n3,open\n3,open\n4,open\n4,open\n",
    )
    expect output("analyze orders --pairs 0 --edits 9") == "orders: sampled 8 of 8 rows\n"
    expect output("insert orders", "day,status\n6,open\n5,\n5,\"held, unpaid\"\n")
      == "inserted 3 rows\n"
    expect output(`update orders --set "status = 'done'" --where "day <= 3"`) == "updated 2 rows\n"
    expect output(`delete orders --where "day <= 2"`) == "deleted 4 rows\n"
    scene()
  })
}

test "edits prints the kept edits, oldest first, until a new sample" with scenarios {
  with_edited_orders(() => {
    expect output("edits orders") == """
      edit,day,status
      inserted,6,open
      inserted,5,
      inserted,5,"held, unpaid"
      before,3,open
      after,3,done
      before,3,open
      after,3,done
      deleted,1,done
      deleted,1,done
      deleted,2,done
      deleted,2,done

      """

    _ = output(each("refresh", "analyze orders"))
    expect output("edits orders") == "edit,day,status\n"
    expect_error(1, "edits pets", "there's no table named pets")
  })
}

test "edits are kept from a table's first sample on, even if it was empty" with scenarios {
  with_tool(() => {
    _ = output("create words word:text")
    _ = output("insert words", "word\na\n")
    _ = output("delete words")
    expect output("edits words") == "edit,word\n"

    _ = output("analyze words")
    expect run_command("db insert words", input: "word\na\nb,c\n").exit_code == 1
    _ = output("insert words", "word\n\n\"\"\n")
    expect output("edits words") == "edit,word\ninserted,\ninserted,\"\"\n"
  })
}

test "--edits says how many edits are kept, and it's 3,000 at first" with scenarios {
  (option, kept) = each(
    ("", 3000),
    ("--edits 0", 0),
    ("--edits 1", 1),
    ("--edits 3099", 3099),
    ("--edits 1000000000000", 3100),
  )

  with_tool(() => {
    _ = output("create numbers id:int")
    _ = output("analyze numbers {option}")
    for command in ["refresh", "analyze numbers --rows 10"] {
      insert_ids("numbers", 3100)
      expect count_lines("edits numbers", "inserted") == kept
      _ = output(command)
    }

    expect run_command("db analyze numbers --edits -1").exit_code == 2
  })
}

test "each sample is followed by a new draw of edits" with scenarios {
  with_tool(() => {
    _ = output("create numbers id:int")
    draws = List.filled_by(5, _ => {
      _ = output("analyze numbers --edits 4")
      insert_ids("numbers", 100)
      printed_edits("numbers")
    })

    expect Set.of(draws).size == 5
  })
}

// Inserts, changes and then deletes 24 rows, in commands of `batch` rows, and returns what's kept.
fn kept_in_batches(batch: Size, pad: Str) -> List<Text> {
  _ = output("create t id:int mark:int pad:text")
  _ = output("analyze t --edits 5")
  for first in 0..24 by batch {
    _ = output("insert t", "id,pad\n{List.filled_by(batch, at => "{first + at},{pad}\n").join("")}")
  }

  for command in ["update t --set mark=1", "delete t"] {
    for first in 0..24 by batch { _ = output("{command} --where id<{first + batch}") }
  }

  kept = printed_edits("t").map(line => line.replace(pad, "x"))
  _ = output("drop t")
  kept
}

// With the long text, the log has many pages, and the table moves along the way.
test "the same edits are kept however they're split among commands" with scenarios {
  (batch, pad_size) = each((1, 1), (6, 1), (24, 1), (6, 30_000))
  with_tool(() => {
    at_once = kept_in_batches(24, "x")
    expect at_once.size == 5 and kept_in_batches(batch, "x".repeat(pad_size)) == at_once
  })
}

test "each step of explain follows the edits" with scenarios {
  with_edited_orders(() => {
    expect explained("orders", "day >= 3 and status = 'done'") == """
      orders: 7 rows; sampled 8 of 8 rows, 9 edits ago

      estimate    actual  condition
             2         2  day >= 3 and status = 'done'
                          | taken as independent: 50% x 50% = 25%
                          | 2 when sampled + 2 gained - 0 lost, going by 9 of 9 edits: moved to 2
             7         7    day >= 3
                            | 4 in 2 common values, of 8 sampled rows: 50%
                            | 4 when sampled + 3 gained - 0 lost, going by 9 of 9 edits
             2         2    status = 'done'
                            | 4 in 1 common value, of 8 sampled rows: 50%
                            | 4 when sampled + 2 gained - 4 lost, going by 9 of 9 edits

      """
  })
}

// Returns the line about the edits for a condition's first step, if it has one.
fn correction_line(table: Str, condition: Str) -> Text? {
  printed = explained(table, condition)
  line = try printed.lines().first_where(each => each.contains(" when sampled "))
  line.trim().trim_prefix("| ")
}

test "an or is moved up to its largest part, and nothing is below zero" with scenarios {
  with_edited_orders(() => {
    expect correction_line("orders", "day <= 2 or status = 'open'")
      == "6 when sampled + 1 gained - 6 lost, going by 9 of 9 edits: moved to 3"
    expect correction_line("orders", "day <= 2 and status = 'done'")
      == "2 when sampled + 0 gained - 4 lost, going by 9 of 9 edits: moved to 0"
  })
}

test "kept edits stand for all of them, with the usual commas and plurals" with scenarios {
  (added, edit_limit, expected) = each(
    (1, 5, "1 gained - 0 lost, going by 1 of 1 edit"),
    (7, 1, "7 gained - 0 lost, going by 1 of 7 edits"),
    (2500, 1200, "2,500 gained - 0 lost, going by 1,200 of 2,500 edits"),
  )

  with_tool(() => {
    _ = output("create numbers id:int")
    insert_ids("numbers", 1000)
    _ = output("analyze numbers --edits {edit_limit}")
    insert_ids("numbers", added)
    expect correction_line("numbers", "id is not null") == "1,000 when sampled + {expected}"
  })
}

test "estimates don't follow edits that are missing, or that chance would swamp" with scenarios {
  (sampled, edit_limit, added, deleted, follows) = each(
    (10, 3, 0, 0, false),  // There are no edits,
    (10, 0, 1, 0, false),  // or none are kept,
    (0, 3, 2, 0, false),   // or no rows were sampled.
    (10, 3, 0, 5, true),   // There are as many edits as rows,
    (11, 5, 0, 6, false),  // or one more,
    (11, 6, 0, 6, true),   // but they're all kept.
    (10, 10, 0, 10, true),
  )

  with_tool(() => {
    _ = output("create numbers id:int")
    insert_ids("numbers", sampled)
    _ = output("analyze numbers --edits {edit_limit}")
    insert_ids("numbers", added)
    _ = output("delete numbers --where id<{deleted}")
    expect (correction_line("numbers", "id>=0") is not none) == follows
  })
}

// A command that adds to the edits that the table t keeps, or starts them afresh.
type EditOrSample = insert(Id, Id) | renumber(from: Id, to: Id) | delete(Id) | analyze(SmallSetting)

type EditsAndSamples = List<EditOrSample> where it.size <= 10

// `serial` is different in every row, so that no two edits can be mistaken for each other.
data Numbered { serial: Int, id: Int }

fn Numbered.line(self) -> Text { "{@serial},{@id}" }

// The table t, and every edit since its sample, as `printed_edits` would give it.
data EditHistory {
  rows: List<Numbered> = [],
  serials: Int = 0,
  edits: List<Text> = [],
  edit_limit: Int = 0,
  sampled: Int = 0,
}

// Runs the command on both the database and the model.
fn EditHistory.play(edit self, command: EditOrSample) {
  match command {
    :insert(first, second) => {
      added = [
        Numbered { serial: @serials, id: first },
        Numbered { serial: @serials + 1, id: second },
      ]
      _ = output("insert t", "serial,id\n{added.map(row => "{row.line()}\n").join("")}")
      @edits.append(added.map(row => "inserted,{row.line()}"))
      @rows.extend(added)
      @serials += 2
    }
    :renumber(from, to) => {
      _ = output("update t --set id={to} --where id>={from}")
      for edit row in @rows {
        if row.id < from or row.id == to { continue }
        @edits.push("before,{row.line()} after,{row.serial},{to}")
        row.id = to
      }
    }
    :delete(gone) => {
      _ = output("delete t --where id={gone}")
      @edits.append(@rows.filter(row => row.id == gone).map(row => "deleted,{row.line()}"))
      @rows.retain(row => row.id != gone)
    }
    :analyze(edit_limit) => {
      _ = output("analyze t --edits {edit_limit}")
      (@edits, @edit_limit, @sampled) = ([], edit_limit, @rows.size)
    }
  }
}

fn is_subsequence(part: [Text], whole: [Text]) -> Bool {
  var found = 0
  for each_edit in whole {
    if found < part.size and part[found] == each_edit { found += 1 }
  }

  found == part.size
}

test "kept edits are real, in order, and as many as they should be" (
  edit_limit: SmallSetting,
  commands: EditsAndSamples,
) with scenarios {
  with_tool(() => {
    _ = output("create t serial:int id:int")
    var history = EditHistory {}
    for command in [EditOrSample.insert(0, 1), :insert(2, 3), :analyze(edit_limit)] + commands {
      history.play(command)
      kept = printed_edits("t")
      expect kept.size == min(history.edits.size, history.edit_limit)
      expect is_subsequence(kept, history.edits)
    }
  })
}

test "one column stays exact while every edit is kept, and no estimate is impossible" (
  edit_limit: SmallSetting,
  commands: EditsAndSamples,
  id: Id,
) with scenarios {
  with_tool(() => {
    _ = output("create t serial:int id:int")
    var history = EditHistory {}
    for command in [EditOrSample.insert(0, 1), :insert(2, 3), :analyze(edit_limit)] + commands {
      history.play(command)
    }

    [(both, _), (first, first_actual), (second, second_actual)] =
      figures_for("t", "id != {id} and serial >= {id}") else panic("there are three steps")
    expect 0 <= both <= min(first, second) and max(first, second) <= history.rows.size
    expect figures_for("t", "id != {id}") == [(first, first_actual)]
    expect figures_for("t", "id != {id} or serial >= {id}").first() is some((either, _))
      and max(first, second) <= either <= history.rows.size

    if history.sampled > 0 and history.edits.size <= history.edit_limit {
      expect (first, second) == (first_actual, second_actual)
    }
  })
}
