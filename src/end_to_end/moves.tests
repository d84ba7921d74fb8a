// Moving a table to a new file, which gives back the space that it no longer uses.
import server/scenarios { read_file_bytes, run_command, write_file }
import ../main { with_tool }
import ./databases { moves, moving_delete, with_wide_table }
import ./helpers { output, wide_rows }

test "the space of deleted rows is given back" with scenarios {
  was_interrupted = each(false, true)
  with_wide_table(() => {
    if was_interrupted { write_file("db/table-2.blocks", "unfinished".repeat(100)) }
    expect run_command(moving_delete).exit_code == 0
    expect output("select wide") == "id,pad\n1,a\n2,b\n"
    expect read_file_bytes("db/table-1.blocks") is none
    expect read_file_bytes("db/table-2.blocks") is some(contents) and contents.size < 100
  })
}

test "a delete, an update or a refresh can move a table" with scenarios {
  move = each(moves)
  move.with_database(() => {
    expect run_command(move.command).exit_code == 0
    expect read_file_bytes("db/table-1.blocks") is none
  })
}

test "a table that's moved keeps its statistics and its edit count" with scenarios {
  with_tool(() => {
    _ = output("create wide id:int pad:text")
    _ = output("insert wide", wide_rows([1]))
    _ = output("analyze wide --edits 3")
    before = output("stats wide id")
    _ = output("insert wide", wide_rows([0; 20]))
    _ = output("delete wide --where id=0")
    expect read_file_bytes("db/table-1.blocks") is none
    expect output("stats wide id") == before.replace("0 edits", "40 edits")
  })
}
