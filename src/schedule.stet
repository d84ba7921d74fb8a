// Which tables need sampling again, and in what order.
import ./catalog { Table }

pub const usual_threshold_percent = 10

// A table's changed share is `edits / base`. With no base it's endless, and beats any other.
pub data Share { edits: Size, base: Size } where edits > 0 or base > 0

pub fn changed_share(table: Table) -> Share {
  claim result.edits == table.edits
  claim if table.edits > 0 { result.base == (table.last_sample?.table_rows else 0) }

  if table.edits == 0 { return Share { edits: 0, base: 1 } }
  Share { edits: table.edits, base: table.last_sample?.table_rows else 0 }
}

spec fn is_at_least(a: Share, b: Share) -> Bool { a.edits * b.base >= b.edits * a.base }

// Among equal shares, the one with more edits goes first.
fn goes_before(a: Share, b: Share) -> Bool {
  (i128(a.edits) * i128(b.base), a.edits) > (i128(b.edits) * i128(a.base), b.edits)
}

// A table's place in the queue.
pub data Entry { name: Text, share: Share }

pub fn Entry.is_due(self, threshold_percent: Size) -> Bool {
  @share.edits > 0 and i128(@share.edits) * 100 >= i128(threshold_percent) * i128(@share.base)
}

fn entry_for(table: Table) -> Entry { Entry { name: table.name, share: changed_share(table) } }

// Rule 4: every table, with the largest changed share first.
pub fn queue(tables: [Table]) -> List<Entry> {
  claim is_permutation(result, tables.map(table => entry_for(table)))
  claim every later in 0..result.size {
    every earlier in 0..later { is_at_least(result[earlier].share, result[later].share) }
  }

  var entries = tables.map(table => entry_for(table))
  entries.sort_with((a, b) => goes_before(a.share, b.share))
  entries
}

fn entry(edits: Size, base: Size) -> Entry { Entry { name: "t", share: Share { edits, base } } }

expect entry(10, 100).is_due(10) and not entry(9, 100).is_due(10)
expect entry(1, 0).is_due(1_000_000) and not entry(0, 1).is_due(0)

// These two shares are the same as floats.
expect goes_before(
  Share { edits: (1 << 56) - 1, base: (1 << 56) - 2 },
  Share { edits: 1 << 56, base: (1 << 56) - 1 },
)
