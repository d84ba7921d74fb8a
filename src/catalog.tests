fn page_at(at: Size, rows: Size) -> Page { Page { block: Block { at, size: 9 }, rows } }

const any_block = Block { at: 90, size: 9 }

// Whether the check accepts this change to a table that has three pages of three rows.
fn accepts(change: fn(edit Table)) -> Bool {
  var was = Catalog.empty(), table = was.create("t", [])
  table.record_edits([page_at(0, 3), page_at(10, 3), page_at(20, 3)], 9)
  was.put(table)

  var now = copy was
  change(edit table)
  now.put(table)
  keeps_edit_counts(was, now)
}

test "a commit can't lose or skip edits" {
  var was = Catalog.empty(), table = was.create("t", [])
  uncounted = copy was
  table.record_edits([page_at(0, 3)], 3)
  was.put(table)
  expect keeps_edit_counts(uncounted, was) and not keeps_edit_counts(was, uncounted)

  var now = copy was
  table.record_edits([page_at(0, 1)], 1)
  now.put(table)
  expect not keeps_edit_counts(was, now)

  table.record_statistics(any_block)
  now.put(table)
  expect keeps_edit_counts(was, now)
}

test "an update has to count an edit for each page that it replaces" {
  count = each(0..=3)
  pages = [page_at(30, 3), page_at(10, 3), page_at(40, 3)]
  expect accepts((edit table) => table.record_edits(pages, count)) == (count >= 2)
}

test "a move doesn't hide an update that counted nothing" {
  count = each(0..=1)
  expect accepts((edit table) => {
    table.record_edits([page_at(30, 3), page_at(10, 3), page_at(20, 3)], count)
    table.record_move(2, [page_at(0, 9)], none, [])
  }) == (count == 1)
}

test "a new sample doesn't hide the rows that were added after it" {
  count = each(0..=2)
  expect accepts((edit table) => {
    table.record_statistics(any_block)
    table.record_edits(table.pages + [page_at(30, 2)], count)
  }) == (count == 2)
}

test "a commit that changes no rows needs no edits" {
  expect accepts((edit table) => table.settings.pairs = 0)
}
