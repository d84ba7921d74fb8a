// Updates and deletes. Only the pages whose rows change are written again.
import ./catalog { Table }
import ./conditions { Condition }
import ./kept_edits { Recorder }
import ./pages { Packer }
import ./table_files { WritableFile }
import ./values { Row, Value }

pub data Assignment { column: Size, value: Value? }
pub type Rewrite = update(List<Assignment>) | delete

// Edits the rows that match, and returns how many of them changed.
pub fn apply(
  edit table: Table,
  edit file: WritableFile,
  condition: Condition,
  rewrite: Rewrite,
) -> Size {
  // Rule 5: the table's count rises by what changed in each of its pages.
  claim if succeeds { edit_rows.calls.size == (old table).pages.size }
  claim if succeeds {
    result == changes_so_far() and table.edit_count == (old table).edit_count + result
  }

  var packer = Packer.after(file, []), recorder = Recorder(table, file)
  for done, page in table.pages {
    invariant edit_rows.calls.size == done and recorder.count == changes_so_far()

    rows = page.read_rows(file.contents, table.width())
    edited = edit_rows(rows, condition, rewrite, edit recorder, edit file)
    if edited.changed == 0 {
      packer.keep(edit file, page)
    } else {
      for row in edited.rows { packer.add(edit file, row) }
    }
  }

  recorder.finish(edit table, packer.finish(edit file), edit file)
}

spec fn changes_so_far() -> Int { edit_rows.calls.sum(call => call.result?.changed else 0) }

// The rows of a page after an edit, and how many of them it changed or removed.
data Edited { rows: List<Row>, changed: Size }

spec fn differences(before: [Row], after: [Row]) -> Int {
  range_list(0, after.size).count(at => before.get(at) != after.get(at))
}

fn edit_rows(
  take rows: List<Row>,
  condition: Condition,
  rewrite: Rewrite,
  edit recorder: Recorder,
  edit file: WritableFile,
) -> Edited {
  // No row goes, or comes out different, without being counted.
  claim if succeeds and rewrite is :delete { result.changed == (old rows).size - result.rows.size }
  claim if succeeds and rewrite is :update(_) {
    result.rows.size == (old rows).size and result.changed >= differences(old rows, result.rows)
  }

  claim if succeeds and result.changed == 0 { result.rows == old rows }
  claim if succeeds { recorder.count == (old recorder).count + result.changed }

  var kept = List<Row>(), changed: Size = 0
  for done, row in take rows {
    invariant if rewrite is :update(_) {
      kept.size == done and changed >= differences(old rows, kept)
    }

    invariant recorder.count == (old recorder).count + changed

    if not condition.matches(row) or not changes(rewrite, row) {
      kept.push(row)
      continue
    }

    changed += 1
    match rewrite {
      :update(assignments) => {
        recorder.add(edit file, () => :changed(row, updated(row, assignments)))
        kept.push(updated(row, assignments))
      }
      :delete => recorder.add(edit file, () => :deleted(row))
    }
  }

  Edited { rows: kept, changed }
}

fn changes(rewrite: Rewrite, row: Row) -> Bool {
  match rewrite {
    :update(assignments) => assignments.any(each => row.cells[each.column] != each.value)
    :delete => true
  }
}

fn updated(take row: Row, assignments: [Assignment]) -> Row {
  for assignment in assignments { row.cells[assignment.column] = assignment.value }
  row
}
