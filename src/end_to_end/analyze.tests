// Taking a sample, the settings that it keeps to, and the statistics that `stats` then shows.
import server/scenarios { run_command }
import ../main { with_tool }
import ./databases { people, with_addresses, with_depots, with_people }
import ./helpers { count_lines, expect_error, figures_for, insert_ids, output, wide_rows }

test "analyze replaces the statistics, and stats shows them" with scenarios {
  with_people(() => {
    expect output("stats people") == "people: 4 rows; never sampled\n"
    expect output("analyze people --common 1 --buckets 2") == "people: sampled 4 of 4 rows\n"
    _ = output("insert people more.csv")
    expect output("stats people") == """
      people: 6 rows; sampled 4 of 4 rows, 2 edits ago

      column  missing  + common  + in buckets  = sampled  distinct
      id            0         0             4          4         4
      town          1         2             1          4         2

      """

    // The table has kept its settings.
    _ = output("analyze people")
    expect output("stats people town") == """
      people: 6 rows; sampled 6 of 6 rows, 0 edits ago

      kind     values            sampled  distinct
      missing                          1
      common   'Leeds'                 2
      bucket   'Hull' to 'York'        2         2
      bucket   'York'                  1         1
      total                            6         3

      """
    expect_error(1, "stats people age", "there's no column named age")
    expect run_command("db analyze people --rows 0").exit_code == 2
  })
}

test "an empty table can be sampled" with scenarios {
  with_tool(() => {
    _ = output("create empty id:int")
    expect output("analyze empty") == "empty: sampled 0 of 0 rows\n"
    expect output("stats empty id").contains("total")
  })
}

test "a sample is drawn from every page, with no row twice" with scenarios {
  with_tool(() => {
    _ = output("create wide id:int pad:text")
    _ = output("insert wide", wide_rows(List.filled_by(20, id => id)))
    expect output("analyze wide --rows 19 --common 0") == "wide: sampled 19 of 20 rows\n"
    buckets = output("stats wide id")
      .lines()
      .filter(line => line.starts_with("bucket"))
      .map(line => copy line)
    expect Set.of(buckets).size == 19
  })
}

test "a small sample is spread evenly over a large table" with scenarios {
  with_tool(() => {
    _ = output("create numbers id:int")
    insert_ids("numbers", 20_000)
    _ = output("analyze numbers --rows 400")

    // A quarter's estimate has a standard deviation of about 430 rows.
    for first in 0..20_000 by 5000 {
      expect figures_for("numbers", "id between {first} and {first + 4999}") is [(estimated, _)]
        and 3500 <= estimated <= 6500
    }
  })
}

// Returns what five samples in a row say of a table whose rows don't change.
fn five_samples() -> List<Text> {
  _ = output("create numbers id:int")
  insert_ids("numbers", 200)
  samples = List.filled_by(5, _ => {
    _ = output("analyze numbers --rows 10")
    output("stats numbers id")
  })

  _ = output("drop numbers")
  samples
}

test "each sample draws other rows, and the same history draws the same ones" with scenarios {
  with_tool(() => {
    samples = five_samples()
    expect Set.of(samples).size == 5
    expect five_samples() == samples
  })
}

test "a table keeps each of its other settings, above or below the usual ones" with scenarios {
  (options, rows, common, buckets) = each(
    ("", 1000, 100, 100),
    ("--common 150 --buckets 120", 1000, 150, 120),
    ("--common 7 --buckets 9", 1000, 7, 9),
    ("--rows 600 --common 0", 600, 0, 100),
  )

  with_tool(() => {
    _ = output("create numbers id:int")
    insert_ids("numbers", 500)
    _ = output("analyze numbers {options}")
    insert_ids("numbers", 500)
    for command in ["refresh", "analyze numbers"] {
      expect output(command) == "numbers: sampled {rows.with_commas()} of 1,000 rows\n"
      expect count_lines("stats numbers id", "common") == common
      expect count_lines("stats numbers id", "bucket") == buckets
    }
  })
}

test "related columns get joint statistics" with scenarios {
  with_addresses(() => {
    expect output("stats addresses").ends_with("""
      related columns     strength  common  + in buckets  = sampled
      code predicts town      100%     200             0        200

      """)
    _ = output("analyze addresses --pairs 0")
    expect not output("stats addresses").contains("related")
  })
}

test "joint statistics keep to --common too" with scenarios {
  with_addresses(() => {
    _ = output("analyze addresses --common 3")
    expect output("stats addresses").ends_with(" 100%      30           170        200\n")
  })
}

// Nine equal columns make 36 related pairs.
test "--pairs says how many related pairs are kept, and it's 30 at first" with scenarios {
  (option, kept) =
    each(("", 30), ("--pairs 1", 1), ("--pairs 5", 5), ("--pairs 35", 35), ("--pairs 99", 36))
  names = List.filled_by(9, column => "c{column}")
  rows = List.filled_by(60, row => "{names.map(_ => "{row % 3}").join(",")}\n")
  with_tool(() => {
    _ = output("create alike {names.map(name => "{name}:int").join(" ")}")
    _ = output("insert alike", "{names.join(",")}\n{rows.join("")}")
    _ = output("analyze alike {option}")
    expect count_lines("stats alike", " predicts ") == kept

    _ = output("insert alike", "{names.join(",")}\n{rows.join("")}")
    for command in ["refresh", "analyze alike"] {
      expect output(command) == "alike: sampled 120 of 120 rows\n"
      expect count_lines("stats alike", " predicts ") == kept
    }
  })
}

test "--pairs changes no column's statistics, even in a partial sample" with scenarios {
  rows = List.filled_by(600, row => "town{row % 200 / 10},{row % 200}\n")
  with_tool(() => {
    shown = [0, 1, 30].map(pairs => {
      _ = output("create people town:text code:int")
      _ = output("insert people", "town,code\n{rows.join("")}")
      _ = output("analyze people --rows 400 --common 5 --buckets 7 --pairs {pairs}")
      expect count_lines("stats people", " predicts ") == min(pairs, 1)
      columns = output("stats people town") + output("stats people code")
      _ = output("drop people")
      columns
    })

    expect shown[0] == shown[1] and shown[0] == shown[2]
  })
}

test "a table that keeps no pairs still has each column's statistics" with scenarios {
  with_depots(() => {
    expect output("analyze people --pairs 0") == "people: sampled 80 of 80 rows\n"
    expect output("stats people") == """
      people: 80 rows; sampled 80 of 80 rows, 0 edits ago

      column  missing  + common  + in buckets  = sampled  distinct
      town          0         0            80         80         8
      depot         0         0            80         80         4
      code          0         0            80         80        40

      """
  })
}
