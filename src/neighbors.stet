// Whether each town's postal codes lie together in a sample, or are scattered among other towns'.
// Any two columns will do, if the first predicts the second.
import ./joint_statistics { Pair }
import ./values { Value }

// One of the different sampled codes. Its town is the one that has over half of its rows.
data Code { rows: Size, town: read Value? }

// Each pair is a code and its town, and they're in order. Those that lack either say nothing.
pub fn do_codes_lie_together(sorted: [Pair]) -> Bool {
  var codes = List<Code>()
  for same_code in sorted.chunks_by(pair => copy pair.first) {
    if same_code[0].first is none { continue }
    with_town = same_code[same_code.partition_point(pair => pair.second is none)..]
    if with_town.is_empty() { continue }

    // In order, a town that has over half of the rows has the middle one.
    middle = with_town[with_town.size / 2]
    has_majority = 2 * with_town.count(pair => pair == middle) > with_town.size
    codes.push(Code { rows: with_town.size, town: if has_majority { middle.second } else { none } })
  }

  rarely_changes_town(codes) or rarely_changes_town(without_rarest(codes))
}

// The cutoff: neighbors differ in town at most half as often as they would in a random order. So
// most of them have the same town, and it isn't just because one town has most of the codes.
fn rarely_changes_town(codes: [Code]) -> Bool {
  var changes = 0, codes_in = Map<Value, Int>()
  for index, code in codes {
    if code.town is some(town) { codes_in.increment(town) }
    if index > 0 and (code.town is none or code.town != codes[index - 1].town) { changes += 1 }
  }

  // A random order has `unlike / count` changes, on average.
  count = i128(codes.size)
  var unlike = count * (count - 1)
  for _, together in codes_in { unlike -= i128(together) * (together - 1) }
  unlike > 0 and 2 * changes * count <= unlike
}

// Stray rows with codes of their own can outnumber the real codes, and come between them all. So
// this leaves out the rarest codes, up to one row in 50.
fn without_rarest(codes: [Code]) -> List<Code> {
  var spare_rows = codes.sum(code => code.rows) / 50
  for rows in codes.map(code => code.rows).sorted() {
    if rows > spare_rows { return codes.filter(code => code.rows >= rows) }
    spare_rows -= rows
  }

  []
}
