// Files that are damaged, cut short or missing, and how a new sample mends them.
import server/scenarios { main_host, remove_file, run_command, write_file }
import ../main { with_tool }
import ./databases { add_edited_table, with_people, with_stale_people }
import ./helpers {
  cut_file, expect_error, files_in, flip_bit, link_files, output, put_files, size_of, wide_rows,
}

test "a damaged catalog is reported, and isn't replaced" with scenarios {
  with_tool(() => {
    _ = output("create people id:int")
    flip_bit("db/catalog", 9)
    expect_error(3, "create pets id:int", "the catalog is damaged")
    expect_error(3, "tables", "the catalog is damaged")
  })
}

test "a database that has lost its catalog isn't started afresh" with scenarios {
  with_people(() => {
    remove_file("db/catalog")
    expect_error(3, "create pets id:int", "there are table files here, but the catalog is missing")
  })
}

test "a damaged or shortened table file is reported" with scenarios {
  with_people(() => {
    flip_bit("db/table-1.blocks", 20)
    expect_error(3, "insert people more.csv", "db/table-1.blocks is damaged in the block at byte 0")
    expect run_command("db select people").exit_code == 3
    write_file("db/table-1.blocks", "")
    expect_error(3, "insert people more.csv", "db/table-1.blocks has been cut short")
  })
}

test "a damaged table doesn't hold up the rest, and keeps its edit count" with scenarios {
  is_lost = each(false, true)
  with_people(() => {
    add_edited_table("other", 2, 1)
    if is_lost { remove_file("db/table-1.blocks") } else { flip_bit("db/table-1.blocks", 20) }
    outcome = run_command("db refresh --limit 1")
    expect outcome.exit_code == 3 and outcome.stdout == "other: sampled 3 of 3 rows\n"
    expect outcome.stderr.starts_with("statcat: people: ")
    expect output("status").contains("people  due       4         never      4      all")
  })
}

test "a table that can't be opened doesn't hold up the rest" with scenarios {
  with_people(() => {
    add_edited_table("other", 2, 1)
    main_host().edit_disk(disk => disk.denied = ["db/table-1.blocks"])
    outcome = run_command("db refresh")
    expect (outcome.exit_code, outcome.stdout) == (3, "other: sampled 3 of 3 rows\n")
    expect outcome.stderr.starts_with("statcat: people: \"db/table-1.blocks\": access is denied\n")
  })
}

test "a damaged edit log is reported, and a new sample mends it" with scenarios {
  with_stale_people(() => {
    _ = output("delete people")
    flip_bit("db/table-1.blocks", size_of("db/table-1.blocks") - 9)
    expect run_command("db edits people").exit_code == 3
    expect run_command("db insert people more.csv").exit_code == 3
    _ = output("analyze people")
    expect output("edits people") == "edit,id,town\n"
  })
}

test "analyze mends kept edits that were cut short" with scenarios {
  with_tool(() => {
    _ = output("create t id:int")
    _ = output("insert t", "id\n1\n2\n")
    _ = output("analyze t")
    _ = output("insert t", "id\n3\n")
    cut_file("db/table-1.blocks", size_of("db/table-1.blocks") - 1)
    expect output("analyze t") == "t: sampled 3 of 3 rows\n"
    _ = output("insert t", "id\n4\n")
    expect output("edits t") == "edit,id\ninserted,4\n"
  })
}

// Returns what a new sample prints, and what shows that the table works and has its settings.
fn after_sample(command: Str) -> List<Text> {
  [command, "stats people id", "insert people more.csv", "edits people", "select people"].map(
    next => output(next)
  )
}

// The file ends with the kept edits, or else with the statistics.
test "wherever a file is cut, a sample mends it just if every row is whole" with scenarios {
  (command, ends_with_edits) =
    each(("analyze people", false), ("analyze people", true), ("refresh", true))
  is_linked = each(false, true)
  with_people(() => {
    _ = output("analyze people --rows 3 --common 1 --buckets 1 --edits 1")
    if ends_with_edits { _ = output("insert people more.csv") }
    files = files_in("db")
    size = size_of("db/table-1.blocks")
    expected = after_sample(command)
    for kept in 0..size {
      put_files("db", files)
      cut_file("db/table-1.blocks", kept)
      if is_linked { link_files("db", "snap") }
      damaged = files_in("db")
      expect_error(3, "insert people more.csv", "db/table-1.blocks has been cut short")
      if run_command("db select people").exit_code == 0 {
        expect after_sample(command) == expected
      } else {
        expect run_command("db {command}").exit_code == 3 and files_in("db") == damaged
      }

      if is_linked { expect files_in("snap") == damaged }
    }
  })
}

test "a file that was cut short isn't mended if it has lost a row that isn't drawn" with scenarios {
  is_altered = each(false, true)
  with_tool(() => {
    _ = output("create wide id:int pad:text")
    _ = output("analyze wide --rows 1 --edits 0")
    _ = output("insert wide", wide_rows([0; 30]))
    if is_altered {
      _ = output("analyze wide")
      flip_bit("db/table-1.blocks", 400_000)
    }

    cut_file("db/table-1.blocks", size_of("db/table-1.blocks") - 1)
    expect run_command("db analyze wide").exit_code == 3
  })
}
