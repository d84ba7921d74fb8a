// A database's folder, when it's reached by a link, or replaced while a command runs.
import file_details
import io
import server/scenarios { run_command, start_command }
import ./databases { Trial, moving_delete, people, reads, with_people, writes }
import ./helpers { files_in, interrupt_each_operation, output, put_files, undisturbed }

test "a database's path can end in a dot" with scenarios {
  with_people(() => {
    expect output("insert people more.csv", folder: "db/.") == "inserted 2 rows\n"
  })
}

test "a file can be a symbolic link to one in a subfolder, but not to one outside" with scenarios {
  name = each("catalog", "table-1.blocks")
  with_people(() => {
    io.make_folders("db/below")
    io.rename("db/{name}", "db/below/{name}")
    file_details.make_symlink_below(io.Folder.open_to_edit("db"), name, "below/{name}")
    _ = output("insert people more.csv")
    expect output("select people") == "{people}5,Hull\n6,York\n"
    expect io.stat_no_follow("db/{name}")?.kind == some(:link)

    io.rename("db/below", "outside")
    file_details.make_symlink("../outside", "db/below")
    expect run_command("db insert people more.csv").exit_code == 3
  })
}

fn create_backup() {
  for name in ["a", "b"] { _ = output("create {name} id:int", folder: "backup") }
  _ = output("insert b", "id\n8\n", folder: "backup")
}

test "a backup that's moved into place during an insert is left alone" with scenarios {
  with_people(() => {
    create_backup()
    before = files_in("backup")
    insert = start_command("db insert people")
    scenarios.wait(1s)
    io.rename("db", "old")
    io.rename("backup", "db")
    insert.type_text("id\n5\n")
    insert.close_input()
    expect insert.wait_for_exit(1s) == 0
    expect files_in("db") == before
    expect output("select people", folder: "old") == "{people}5,\n"
  })
}

test "commands whose database is removed for a backup exit with 3" with scenarios {
  with_people(() => {
    create_backup()
    before = files_in("backup")
    insert = start_command("db insert people")
    scenarios.wait(1s)
    queued = start_command("db delete people")
    scenarios.wait(1s)
    io.remove_tree("db")
    io.rename("backup", "db")
    insert.type_text("id\n5\n")
    insert.close_input()
    expect (insert.wait_for_exit(1s), queued.wait_for_exit(1s)) == (some(3), some(3))
    expect files_in("db") == before
  })
}

fn every_command() -> List<Trial> {
  others = reads + ["db create pets id:int", "db tables", "db explain people id>1"]
  writes
    + [Trial { command: moving_delete, setup: :long_row }]
    + others.map(command => Trial { command })
}

test "whenever the folder is replaced, a command keeps to one database" with scenarios {
  trial = each(every_command())
  is_link = each(false, true)
  trial.with_database(() => {
    // Its blocks are as long as the first one's, so that a mixture would pass the checksums.
    _ = output("create people id:int town:text", folder: "backup")
    _ = output("insert people", people.replace("Leeds", "Derby"), folder: "backup")
    _ = output("analyze people", folder: "backup")
    _ = output("insert people", "id,town\n9,Hull\n", folder: "backup")
    create_backup()

    (first, second) = (files_in("db"), files_in("backup"))
    (on_first, first_after) = undisturbed(trial.command, first)
    (on_second, second_after) = undisturbed(trial.command, second)
    interrupt_each_operation(
      trial.command,
      () => {
        for name in ["db", "old"] { io.remove_tree("./{name}") }
        put_files(if is_link { "old" } else { "db" }, first)
        put_files("backup", second)
        if is_link { file_details.make_symlink("old", "db") }
      },
      () => if is_link {
        io.remove("db")
        file_details.make_symlink("backup", "db")
      } else {
        io.rename("db", "old")
        io.rename("backup", "db")
      },
      outcome => {
        found = (outcome, files_in("old"), files_in("db"))
        expect found == (on_first, first_after, second) or found == (on_second, first, second_after)
      },
    )
  })
}
