// Updates and deletes.
import ./catalog { Table }
import ./conditions { Condition }
import ./pages { Packer }
import ./table_files { TableFile }
import ./values { Row, Value }

pub data Assignment { column: Size, value: Value? }
pub type Edit = update(List<Assignment>) | delete

// Edits the rows that match, and returns how many of them changed. Only their pages are written
// again.
pub fn apply(edit table: Table, edit file: TableFile, condition: Condition, action: Edit) -> Size {
  // Rule 5: the table's count rises by what changed in each of its pages.
  claim if succeeds { edit_rows.calls.size == (old table).pages.size }
  claim if succeeds {
    result == changes_so_far() and table.edits == (old table).edits + result
  }

  var packer = Packer.after(file, []), count: Size = 0
  for done, page in table.pages {
    invariant edit_rows.calls.size == done and count == changes_so_far()

    edited = edit_rows(page.read_rows(file), condition, action)
    if edited.changed == 0 {
      packer.keep(edit file, page)
    } else {
      for row in edited.rows { packer.add(edit file, row) }
    }

    count += edited.changed
  }

  table.record_edits(packer.finish(edit file), count)
  count
}

spec fn changes_so_far() -> Int { edit_rows.calls.sum(call => call.result?.changed else 0) }

// The rows of a page after an edit, and how many of them it changed or removed.
data Edited { rows: List<Row>, changed: Size }

spec fn differences(before: [Row], after: [Row]) -> Int {
  range_list(0, after.size).count(at => before.get(at) != after.get(at))
}

fn edit_rows(take rows: List<Row>, condition: Condition, action: Edit) -> Edited {
  // No row goes, or comes out different, without being counted.
  claim if action is :delete { result.changed == (old rows).size - result.rows.size }
  claim if action is :update(_) {
    result.rows.size == (old rows).size and result.changed >= differences(old rows, result.rows)
  }

  claim if result.changed == 0 { result.rows == old rows }

  var kept = List<Row>(), changed: Size = 0
  for done, row in take rows {
    invariant if action is :delete { changed == done - kept.size }
    invariant if action is :update(_) {
      kept.size == done and changed >= differences(old rows, kept)
    }

    invariant if changed == 0 { kept[..] == (old rows)[..done] }

    if not condition.matches(row) or not changes(action, row) {
      kept.push(row)
      continue
    }

    changed += 1
    if action is :update(assignments) { kept.push(updated(row, assignments)) }
  }

  Edited { rows: kept, changed }
}

fn changes(action: Edit, row: Row) -> Bool {
  match action {
    :update(assignments) => assignments.any(each => row.cells[each.column] != each.value)
    :delete => true
  }
}

fn updated(take row: Row, assignments: [Assignment]) -> Row {
  for assignment in assignments { row.cells[assignment.column] = assignment.value }
  row
}
