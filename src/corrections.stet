// How the edits that a table has kept since its sample move an estimate.
import ./catalog { Table }
import ./estimates { Estimate }
import ./frequencies { Positive }
import ./statistics { Statistics }

// What a correction goes by. `rows_then` is the table's size when it was sampled.
pub data Corrector { rows_then: Size, kept: Positive, edit_count: Size }

// Returns none if the table's estimates don't follow its edits.
pub fn corrector_for(table: Table, known: Statistics?) -> Corrector? {
  claim (result is not none)
    == (known is some(found)
      and found.coverage.sampled > 0
      and table.edits_kept() > 0
      and (table.edits_kept() == table.edit_count or table.edit_count <= table.rows()))
  claim if result is some(used) {
    used.rows_then == known?.coverage.table_rows
      and used.kept == table.edits_kept()
      and used.edit_count == table.edit_count
  }

  coverage = try known?.coverage
  kept = table.edits_kept()
  if kept == 0 or coverage.sampled == 0 { return none }

  // Chance would swamp the answer.
  if kept < table.edit_count and table.edit_count > table.rows() { return none }
  Corrector { rows_then: coverage.table_rows, kept, edit_count: table.edit_count }
}

// How many of all the edits `count` of the kept ones stand for, to the nearest.
fn Corrector.scaled(self, count: Size) -> Size {
  claim 2 * (result * @kept - count * @edit_count).abs() <= @kept
  claim if @kept == @edit_count { result == count }

  Int((2 * i128(count) * i128(@edit_count) + @kept) / (2 * i128(@kept)))
}

// The kept edits that made a row match a condition, and those that made one stop matching.
pub data Tally { gains: Size = 0, losses: Size = 0 }

pub fn Tally.add(edit self, matched_before: Bool, matches_after: Bool) {
  if matches_after and not matched_before { @gains += 1 }
  if matched_before and not matches_after { @losses += 1 }
}

// `rows` is what the other three come to, once it has been moved to where it's possible.
pub data Correction { when_sampled: Size, gained: Size, lost: Size, rows: Size }

pub fn Correction.was_moved(self) -> Bool { @rows != @when_sampled + @gained - @lost }

// `parts` has the corrected rows of each of the estimate's parts.
pub fn Corrector.correct(
  self,
  estimate: Estimate,
  tally: Tally,
  parts: [Size],
  table_rows: Size,
) -> Correction {
  // Rule 3.
  claim result.rows <= table_rows

  // Rule 6, and its mirror for "or".
  claim if estimate.reason is :combined(:all, _) {
    every part in parts { result.rows <= part }
  }

  claim if estimate.reason is :combined(:any, _) {
    every part in parts { result.rows >= min(part, table_rows) }
  }

  // Rule 9: with every edit kept, a test of one column changes by just what they did to it.
  spec exact = estimate.rows(@rows_then) + tally.gains - tally.losses
  claim if @kept == @edit_count and estimate.reason is :sampled(_) and 0 <= exact <= table_rows {
    result.rows == exact
  }

  when_sampled = estimate.matching.of_rows(@rows_then)
  (gained, lost) = (@scaled(tally.gains), @scaled(tally.losses))
  var rows = when_sampled + gained - lost
  if estimate.reason is :combined(joiner, _) {
    for part in parts {
      rows = if joiner is :all { min(rows, part) } else { max(rows, part) }
    }
  }

  Correction { when_sampled, gained, lost, rows: rows.clamp(0, table_rows) }
}
