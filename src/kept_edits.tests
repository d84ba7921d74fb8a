// Returns the edits that end up holding the slots, each by its place in the count.
fn holders_after(edit_count: Size, edit_limit: Size, seed: Int) -> List<Int> {
  var holders = List.filled(edit_limit, -1)
  for earlier in 0..edit_count {
    if slot_for(earlier, edit_limit, seed) is some(slot) { holders[slot] = earlier }
  }

  holders.sorted()
}

test "every set of edits is about as likely to be kept as any other" {
  var times = Map<List<Int>, Int>()
  for seed in 1..=10_000 { times.increment(holders_after(5, 2, seed)) }
  expect times.size == 10
  expect times.all((kept, count) => 0 <= kept[0] < kept[1] < 5 and 900 <= count <= 1100)
}

test "the kept edits are spread evenly over a long history" {
  kept = holders_after(300_000, 3000, each(1..=3))

  // A tenth's count has a standard deviation of about 16.
  for tenth in 0..10 {
    expect 240 <= kept.count(edit_number => edit_number / 30_000 == tenth) <= 360
  }
}

test "every row of a kept edit is widened" {
  (one, two) = (Row { cells: [:int(1)] }, Row { cells: [:int(2)] })
  (wide_one, wide_two) = (Row { cells: [:int(1), none] }, Row { cells: [:int(2), none] })
  var kept: List<KeptEdit> = [:inserted(one), :changed(one, two), :deleted(two)]
  for edit each in kept { each.widen(2) }
  expect kept == [:inserted(wide_one), :changed(wide_one, wide_two), :deleted(wide_two)]
}
