// Updates and deletes.
import ./catalog { Table }
import ./conditions { Condition }
import ./pages { Packer }
import ./table_files { TableFile }
import ./values { Row, Value }

pub data Assignment { column: Size, value: Value? }
pub type Edit = update(List<Assignment>) | delete

// Edits the rows that match, and returns how many of them changed. Only their pages are written
// again.
pub fn apply(edit table: Table, edit file: TableFile, condition: Condition, action: Edit) -> Size {
  var packer = Packer.after(file, []), count: Size = 0
  for page in table.pages {
    var kept = List<Row>(), changed: Size = 0
    for row in take page.read_rows(file) {
      if not condition.matches(row) or not changes(action, row) {
        kept.push(row)
        continue
      }

      changed += 1
      if action is :update(assignments) { kept.push(updated(row, assignments)) }
    }

    if changed == 0 {
      packer.keep(edit file, page)
    } else {
      for row in kept { packer.add(edit file, row) }
    }

    count += changed
  }

  table.record_edits(packer.finish(edit file), count)
  count
}

fn changes(action: Edit, row: Row) -> Bool {
  match action {
    :update(assignments) => assignments.any(each => row.cells[each.column] != each.value)
    :delete => true
  }
}

fn updated(take row: Row, assignments: [Assignment]) -> Row {
  for assignment in assignments { row.cells[assignment.column] = assignment.value }
  row
}
