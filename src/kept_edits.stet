// The edits that a table keeps from one sample to the next. They're a reservoir sample: the table's
// edit limit is the number of slots, and once those are full, a new edit may take an older one's.
//
// An edit that gets a slot is added to the table's edit log, so no command has to hold the others
// or write them again. A slot belongs to the last entry that names it. The entries that it has
// replaced stay until the table moves or is sampled, and n edits leave about ln(n / edit_limit) of
// them for each slot.
import bytes { Bytes }
import random
import ./catalog { Table }
import ./pages { Packer, Page }
import ./table_files { TableFile, WritableFile }
import ./values { Row }

pub type KeptEdit = inserted(Row) | deleted(Row) | changed(before: Row, after: Row)

// The row as it was before the edit, if it was there, and as it was after.
pub fn KeptEdit.rows(self) -> (read Row?, read Row?) {
  match self {
    :inserted(row) => (none, row)
    :deleted(row) => (row, none)
    :changed(before, after) => (before, after)
  }
}

fn KeptEdit.widen(edit self, width: Size) {
  match edit self {
    :inserted(row) | :deleted(row) => row.widen(width)
    :changed(before, after) => {
      before.widen(width)
      after.widen(width)
    }
  }
}

data LogEntry { slot: Size, kept: KeptEdit }

LogEntry is Bytes {
  is_saved = true
  kept as "change"
}

// Returns the slot for the edit that follows `earlier` others, or none if it isn't kept. Each edit
// has its own draw, so it doesn't matter which command made it.
fn slot_for(earlier: Size, edit_limit: Size, seed: Int) -> Size? {
  // No edit is passed over, or replaces another, while a slot is free.
  claim if earlier < edit_limit { result == earlier }
  claim if result is some(slot) { slot < edit_limit }

  if earlier < edit_limit { return earlier }
  if edit_limit == 0 { return none }

  var rng = random.stream(seed, earlier)
  drawn = rng.below(earlier + 1)
  if drawn < edit_limit { drawn } else { none }
}

// Counts one command's edits, and logs those that get a slot.
pub type Recorder {
  edit_limit: Size,
  seed: Int,
  earlier: Size,  // The table's edit count before this command.
  pub readonly count: Size = 0,
  log: Packer,
  has_logged: Bool = false,
}

pub fn Recorder.new(table: Table, file: WritableFile) -> Recorder {
  Recorder {
    edit_limit: table.edit_limit(),
    seed: table.samples_taken(),
    earlier: table.edit_count,
    log: Packer.after(file, table.edit_log()),
  }
}

// `describe` is only called if the edit is kept, which saves copying the rows of all the others.
pub fn Recorder.add(edit self, edit file: WritableFile, describe: fn() -> KeptEdit) {
  claim if succeeds { @count == old @count + 1 }

  if slot_for(@earlier + @count, @edit_limit, @seed) is some(slot) {
    @log.add(edit file, LogEntry { slot, kept: describe() })
    @has_logged = true
  }

  @count += 1
}

// Gives the table the pages that came from the edits, along with their count and their log.
// Returns the count.
pub fn Recorder.finish(
  take self,
  edit table: Table,
  take pages: List<Page>,
  edit file: WritableFile,
) -> Size {
  claim if succeeds {
    result == old @count and table.edit_count == (old table).edit_count + result
  }

  table.record_edits(pages, @count)

  // With no new entries, finishing would still replace the log's last page.
  if @has_logged { table.record_edit_log(@log.finish(edit file)) }
  @count
}

// Passes each kept edit to `handle`, with the oldest first.
pub fn each_kept<E>(table: Table, file: TableFile, handle: fn(KeptEdit) fails E) {
  each_holder(table, file, entry => handle(entry.kept))
}

// Copies the log to another file, without the entries that have been replaced.
pub fn repack(table: Table, source: TableFile, edit target: WritableFile) -> List<Page> {
  var packer = Packer.after(target, [])
  each_holder(table, source, entry => packer.add(edit target, entry))
  packer.finish(edit target)
}

// Passes on the entries that still hold their slots, in the log's order.
fn each_holder<E>(table: Table, file: TableFile, handle: fn(LogEntry) fails E) {
  if table.edit_log().sum(page => page.rows) == table.edits_kept() {
    return each_entry(table, file, (_, entry) => handle(entry))  // None has been replaced.
  }

  var holders = List<Size?>.filled(table.edits_kept(), none)
  each_entry(table, file, (position, entry) => holders[entry.slot] = position)
  if holders.has(none) { panic("a command lost an edit that it should have kept") }
  each_entry(table, file, (position, entry) => if holders[entry.slot] == position { handle(entry) })
}

fn each_entry<E>(table: Table, file: TableFile, handle: fn(Size, LogEntry) fails E) {
  var position: Size = 0
  for page in table.edit_log() {
    var entries = page.read_as<LogEntry>(file)
    for edit entry in entries {
      entry.kept.widen(table.width())
      handle(position, entry)
      position += 1
    }
  }
}
