// Kills, power cuts and failing disks, and what they leave behind.
import server/scenarios {
  check_all_or_nothing, main_host, read_file_bytes, run_command, write_file,
}
import ../main { with_tool }
import ./databases {
  add_edited_table, moves, moving_delete, reads, with_people, with_stale_people, with_wide_table,
  writes,
}
import ./helpers { cut_file, link_files, output, size_of }

test "whatever fails, a table is created or not" with scenarios {
  with_tool(() => check_all_or_nothing("db create people id:int", reads: ["db tables"]))
}

test "whatever fails, a command happens entirely or not at all" with scenarios {
  write = each(writes)
  write.with_database(
    () => check_all_or_nothing(write.command, reads: reads, ignored_files: write.leftovers)
  )
}

test "whatever fails while a table is moved, it keeps its rows" with scenarios {
  with_wide_table(() => check_all_or_nothing(moving_delete, reads: ["db select wide"]))
}

test "whatever fails in a move, rows, statistics and edits change together" with scenarios {
  move = each(moves)
  shown: List<Text> = ["db select wide", "db stats wide id", "db status", "db edits wide"]
  move.with_database(
    () => check_all_or_nothing(move.command, reads: shown, ignored_files: move.leftovers)
  )
}

test "whatever fails while a linked file is copied, both databases are whole" with scenarios {
  command = each("db insert people more.csv", "db analyze people")
  with_stale_people(() => {
    link_files("db", "snap")
    check_all_or_nothing(command, reads: reads + ["snap select people", "snap edits people"])
  })
}

test "whatever fails while a short file is mended, the table keeps its rows" with scenarios {
  with_stale_people(() => {
    cut_file("db/table-1.blocks", size_of("db/table-1.blocks") - 1)
    check_all_or_nothing("db refresh", reads: ["db select people", "db stats people", "db status"])
  })
}

test "the next commit removes a file that a killed command left" with scenarios {
  with_people(() => {
    write_file("db/table-7.blocks", "unfinished")
    _ = output("insert people more.csv")
    expect read_file_bytes("db/table-7.blocks") is none
  })
}

test "a file that can't be removed doesn't keep the later ones" with scenarios {
  with_people(() => {
    add_edited_table("other", 2, 1)
    main_host().edit_disk(disk => disk.denied = ["db/table-1.blocks"])
    for name in ["people", "other"] {
      outcome = run_command("db drop {name}")
      expect outcome.exit_code == 0 and outcome.stderr.contains("an unused file is left")
    }

    expect read_file_bytes("db/table-2.blocks") is none
  })
}
