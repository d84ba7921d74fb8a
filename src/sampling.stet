// Drawing rows from a table, each with the same chance.
import random { Rng }
import ./frequencies { Positive }
import ./pages { Page }
import ./table_files { TableFile }
import ./values { Row }

// Returns `wanted` different rows, or all of them if there are fewer. Only their pages are read.
pub fn draw(
  file: TableFile,
  pages: [Page],
  width: Size,
  wanted: Positive,
  edit rng: Rng,
) -> List<Row> {
  // Every row of the table can be chosen.
  claim before choose_positions(among, count, _) {
    among == pages.sum(page => page.rows) and count == min(wanted, among)
  }

  total = pages.sum(page => page.rows)
  positions = choose_positions(total, min(wanted, total), edit rng)
  var sample = List<Row>(), first_row = 0
  for page in pages {
    end = positions.partition_point(position => position < first_row + page.rows)
    in_page = positions[sample.size..end].map(position => position - first_row)
    if not in_page.is_empty() { sample.append(page.read_chosen_rows(file, width, in_page)) }
    first_row += page.rows
  }

  sample
}

// Returns `count` different numbers below `total`, in order, by Floyd's algorithm.
fn choose_positions(total: Size, count: Size, edit rng: Rng) -> List<Int> {
  require count <= total

  var chosen = Set<Int>()
  for last in total - count..total {
    drawn = rng.below(last + 1)
    chosen.add(if chosen.has(drawn) { last } else { drawn })
  }

  chosen.keys().sorted()
}

test "every set of positions is about as likely as any other" {
  var rng = random.new(1), times = Map<List<Int>, Int>()
  for _ in 0..10_000 { times.increment(choose_positions(5, 2, edit rng)) }
  expect times.size == 10
  expect times.all((chosen, count) => 0 <= chosen[0] < chosen[1] < 5 and 900 <= count <= 1100)
}
