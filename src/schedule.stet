// Which tables need sampling again, and in what order.
import ./catalog { Table }

pub const usual_threshold_percent = 10

// A table's changed share is `edit_count / base`. With no base it's endless, and beats any other.
pub data Share { edit_count: Size, base: Size } where edit_count > 0 or base > 0

pub fn changed_share(table: Table) -> Share {
  claim result.edit_count == table.edit_count
  claim if table.edit_count > 0 { result.base == (table.last_sample?.table_rows else 0) }

  if table.edit_count == 0 { return Share { edit_count: 0, base: 1 } }
  Share { edit_count: table.edit_count, base: table.last_sample?.table_rows else 0 }
}

// Among equal shares, the one with more edits goes first.
fn goes_before(a: Share, b: Share) -> Bool {
  (i128(a.edit_count) * i128(b.base), a.edit_count)
    > (i128(b.edit_count) * i128(a.base), b.edit_count)
}

// A table's place in the queue. `position` is its place in the catalog, which has the oldest first.
pub data QueueEntry { name: Text, position: Size, share: Share }

pub fn QueueEntry.is_due(self, threshold_percent: Size) -> Bool {
  @share.edit_count > 0
    and i128(@share.edit_count) * 100 >= i128(threshold_percent) * i128(@share.base)
}

// The claims below are in terms of the tables, and use none of the code above.
spec fn base_of(table: Table) -> Int {
  if table.edit_count == 0 { 1 } else { table.last_sample?.table_rows else 0 }
}

spec fn has_larger_share(a: Table, b: Table) -> Bool {
  a.edit_count * base_of(b) > b.edit_count * base_of(a)
}

spec fn reaches(table: Table, percent: Int) -> Bool {
  table.edit_count > 0 and 100 * table.edit_count >= percent * base_of(table)
}

// Rule 4 and its ties: the larger share, then more edits, then the older table.
spec fn is_ahead(tables: [Table], first: Int, second: Int) -> Bool {
  (some(a), some(b)) = (tables.get(first), tables.get(second)) else return false
  has_larger_share(a, b)
    or (not has_larger_share(b, a)
      and (a.edit_count > b.edit_count or (a.edit_count == b.edit_count and first < second)))
}

spec fn is_entry_of(tables: [Table], entry: QueueEntry) -> Bool {
  tables.get(entry.position) is some(table)
    and entry.name == table.name
    and entry.share.edit_count == table.edit_count
    and entry.share.base == base_of(table)
}

// Every table, with the largest changed share first.
pub fn queue(tables: [Table]) -> List<QueueEntry> {
  claim result.size == tables.size
  claim every entry in result { is_entry_of(tables, entry) }
  claim every position in 0..tables.size {
    any entry in result { entry.position == position }
  }

  claim every later in 0..result.size {
    every earlier in 0..later {
      is_ahead(tables, result[earlier].position, result[later].position)
    }
  }

  var entries = List.filled_by(tables.size, position => QueueEntry {
    name: tables[position].name,
    position,
    share: changed_share(tables[position]),
  })

  entries.sort_with((a, b) => goes_before(a.share, b.share))
  entries
}

// Just the tables whose changed share reaches the threshold, in the same order.
pub fn due(tables: [Table], threshold_percent: Size) -> List<QueueEntry> {
  claim every entry in result { is_entry_of(tables, entry) }
  claim every position, table in tables {
    reaches(table, threshold_percent) == any entry in result { entry.position == position }
  }

  claim every later in 0..result.size {
    every earlier in 0..later {
      is_ahead(tables, result[earlier].position, result[later].position)
    }
  }

  // The harm: a table is passed over for one that has changed less.
  claim every turn, entry in result {
    every position, table in tables {
      if has_larger_share(table, tables[entry.position]) {
        any earlier in 0..turn { result[earlier].position == position }
      }
    }
  }

  entries = queue(tables).filter(entry => entry.is_due(threshold_percent))
  prove every entry in entries {
    every table in tables {
      if has_larger_share(table, tables[entry.position]) { reaches(table, threshold_percent) }
    }
  } by {
    larger_share_reaches(table, tables[entry.position], threshold_percent)
  }

  entries
}

proof fn larger_share_reaches(a: Table, b: Table, percent: Size) {
  claim if has_larger_share(a, b) and reaches(b, percent) { reaches(a, percent) }
}

fn entry(edit_count: Size, base: Size) -> QueueEntry {
  QueueEntry { name: "t", position: 0, share: Share { edit_count, base } }
}

expect entry(10, 100).is_due(10) and not entry(9, 100).is_due(10)
expect entry(1, 0).is_due(1_000_000) and not entry(0, 1).is_due(0)

// These two shares are the same as floats.
expect goes_before(
  Share { edit_count: (1 << 56) - 1, base: (1 << 56) - 2 },
  Share { edit_count: 1 << 56, base: (1 << 56) - 1 },
)
