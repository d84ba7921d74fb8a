// Creating, listing and dropping tables.
import server/scenarios { main_host, read_file_bytes, run_command, write_file }
import ../main { with_tool }
import ./databases { people, with_people }
import ./helpers { expect_error, output }

test "tables are created and listed" with scenarios {
  with_tool(() => {
    expect_error(1, "tables", "there's no database here: create a table first")
    expect output("create people id:int town:text") == "created people\n"
    expect output("create pets name:text") == "created pets\n"
    expect_error(1, "create pets id:int", "there's already a table named pets")
    expect output("tables") == "people id:int town:text\npets name:text\n"
    expect run_command("db create nothing").exit_code == 2
  })
}

test "a create that's refused makes no folder" with scenarios {
  with_tool(() => {
    expect run_command("db create {each("1st id:int", "people id:float")}").exit_code == 1
    main_host().edit_disk(disk => { expect not disk.is_folder("db") })
  })
}

test "drop removes a table's file, and no file that isn't the engine's" with scenarios {
  with_people(() => {
    write_file("db/table-01.blocks", "someone else's")
    expect output("drop people") == "dropped people\n"
    expect read_file_bytes("db/table-1.blocks") is none
    expect read_file_bytes("db/table-01.blocks") is not none
    _ = output("create people id:int")
    expect output("select people") == "id\n"

    // A reader that still has the old catalog mustn't find another table under that file's name.
    expect read_file_bytes("db/table-1.blocks") is none
  })
}

test "drop leaves a table whose name differs only in case" with scenarios {
  with_people(() => {
    _ = output("create People id:int")
    _ = output("drop People")
    expect output("select people") == people
  })
}
