// These tests run the real main on a simulated machine.
import file_details
import io
import server/scenarios { CommandResult, main_host, run_command, start_command, write_file }
import ./end_to_end/databases {
  Trial, changes, compacting_delete, moves, people, reads, with_people, with_wide_table, writes,
}
import ./end_to_end/helpers {
  Files, files_in, interrupt_each_operation, link_files, long_text, output, put_files, undisturbed,
}

pub fn with_tool(scene: fn()) { scenarios.run(main, autostart: false, scene) }

test "an option that's given twice is refused, and neither is dropped" with scenarios {
  (command, option) = each(
    (`delete people --where id=1 --where "town = 'Leeds'"`, "--where"),
    (`update people --set id=9 --where id=1 --where "town = 'Leeds'"`, "--where"),
    (`select people --where id=1 --where "town = 'Leeds'"`, "--where"),
    ("update people --set id=9 --set town=null", "--set"),
  )

  with_people(() => {
    outcome = run_command("db {command}")
    expect output("select people") == people
    expect outcome.exit_code == 2 and outcome.stderr.contains("{option} was given twice")
  })
}

test "--help lists add-column" with scenarios {
  with_tool(() => {
    expect run_command("--help").stdout.contains("add-column TABLE COLUMN")
  })
}

fn create_backup() {
  for name in ["a", "b"] { _ = output("create {name} id:int", folder: "backup") }
  _ = output("insert b", "id\n8\n", folder: "backup")
}

test "a backup that's moved into place during an insert is left alone" with scenarios {
  with_people(() => {
    create_backup()
    before = files_in("backup")
    insert = start_command("db insert people")
    scenarios.wait(1s)
    io.rename("db", "old")
    io.rename("backup", "db")
    insert.type_text("id\n5\n")
    insert.close_input()
    expect insert.wait_for_exit(1s) == 0
    expect files_in("db") == before
    expect output("select people", folder: "old") == "{people}5,\n"
  })
}

fn every_command() -> List<Trial> {
  others = reads + ["db create pets id:int", "db tables", "db explain people id>1"]
  writes
    + [Trial { command: compacting_delete, setup: :long_row }]
    + others.map(command => Trial { command })
}

test "whenever the folder is replaced, a command keeps to one database" with scenarios {
  trial = each(every_command())
  is_link = each(false, true)
  trial.with_database(() => {
    // Its blocks are as long as the first one's, so that a mixture would pass the checksums.
    _ = output("create people id:int town:text", folder: "backup")
    _ = output("insert people", people.replace("Leeds", "Derby"), folder: "backup")
    _ = output("analyze people", folder: "backup")
    _ = output("insert people", "id,town\n9,Hull\n", folder: "backup")
    create_backup()

    (first, second) = (files_in("db"), files_in("backup"))
    (on_first, first_after) = undisturbed(trial.command, first)
    (on_second, second_after) = undisturbed(trial.command, second)
    interrupt_each_operation(
      trial.command,
      () => {
        for name in ["db", "old"] { io.remove_tree("./{name}") }
        put_files(if is_link { "old" } else { "db" }, first)
        put_files("backup", second)
        if is_link { file_details.make_symlink("old", "db") }
      },
      () => if is_link {
        io.remove("db")
        file_details.make_symlink("backup", "db")
      } else {
        io.rename("db", "old")
        io.rename("backup", "db")
      },
      outcome => {
        found = (outcome, files_in("old"), files_in("db"))
        expect found == (on_first, first_after, second) or found == (on_second, first, second_after)
      },
    )
  })
}

test "commands whose database is removed for a backup exit with 3" with scenarios {
  with_people(() => {
    create_backup()
    before = files_in("backup")
    insert = start_command("db insert people")
    scenarios.wait(1s)
    queued = start_command("db delete people")
    scenarios.wait(1s)
    io.remove_tree("db")
    io.rename("backup", "db")
    insert.type_text("id\n5\n")
    insert.close_input()
    expect (insert.wait_for_exit(1s), queued.wait_for_exit(1s)) == (some(3), some(3))
    expect files_in("db") == before
  })
}

test "a file can be a symbolic link to one in a subfolder, but not to one outside" with scenarios {
  name = each("catalog", "table-1.blocks")
  with_people(() => {
    io.make_folders("db/below")
    io.rename("db/{name}", "db/below/{name}")
    file_details.make_symlink_below(io.Folder.open_to_edit("db"), name, "below/{name}")
    _ = output("insert people more.csv")
    expect output("select people") == "{people}5,Hull\n6,York\n"
    expect io.stat_no_follow("db/{name}")?.kind == some(:link)

    io.rename("db/below", "outside")
    file_details.make_symlink("../outside", "db/below")
    expect run_command("db insert people more.csv").exit_code == 3
  })
}

test "a database's path can end in a dot" with scenarios {
  with_people(() => {
    expect output("insert people more.csv", folder: "db/.") == "inserted 2 rows\n"
  })
}

data Access { mode: Int, user: Int, group: Int }

fn access_to(path: Path) -> Access? {
  found = try file_details.metadata(path, true)
  Access { mode: found.mode, user: found.user, group: found.group }
}

test "a private table stays private when it's moved" with scenarios {
  with_wide_table(() => {
    file_details.chmod("db/table-1.blocks", 0o600)
    expect run_command(compacting_delete).exit_code == 0
    expect access_to("db/table-2.blocks")?.mode == 0o600
  })
}

fn set_access(path: Path, access: Access) {
  file_details.chown(path, access.user, access.group)
  file_details.chmod(path, access.mode)
}

// Whether it lets in nobody that `limit` keeps out, apart from root, who runs the commands.
fn Access.is_within(self, limit: Access) -> Bool {
  others_may = if @group == limit.group { limit.mode & 0o77 } else { 0 }
  (@user == 0 or @user == limit.user) and @mode & 0o77 & ~others_may == 0
}

// The access to each file but the catalog, whose own hidden drafts hold no rows either.
fn access_to_rows() -> List<Access> {
  io.list_names("db")
    .filter(name => not name.contains("catalog"))
    .filter_map(name => access_to("db/{name}"))
}

// Checks the files at each of the command's operations. `prepare` makes the database.
fn check_access_is_kept(command: Str, access: Access, prepare: fn()) {
  interrupt_each_operation(
    command,
    () => {
      prepare()
      set_access("db/table-1.blocks", access)
    },
    () => {
      expect access_to_rows().all(found => found.is_within(access))
    },
    outcome => {
      expect outcome.exit_code == 0 and access_to_rows() == [access]
    },
  )
}

const accesses = [
  Access { mode: 0o600, user: 0, group: 0 },
  Access { mode: 0o660, user: 7, group: 8 },
  Access { mode: 0o606, user: 0, group: 8 },
]

test "a table that's moved keeps its access, and never has more" with scenarios {
  (move, access) = (each(moves), each(accesses))
  move.with_database(() => {
    files = files_in("db")
    check_access_is_kept(move.command, access, () => put_files("db", files))
  })
}

test "a file that a killed command left lends no access to a table" with scenarios {
  with_wide_table(() => {
    write_file("db/table-2.blocks", "unfinished")
    set_access("db/table-2.blocks", Access { mode: 0o666, user: 7, group: 8 })
    held_open = io.open("db/table-2.blocks")
    if each(false, true) {
      _ = output("create pets id:int")
    } else {
      expect run_command(compacting_delete).exit_code == 0
    }

    expect access_to("db/table-2.blocks") == Access { mode: 0o644, user: 0, group: 0 }
    expect held_open.read_all() == "unfinished".bytes
  })
}

test "a user who can't keep a table's owner or group lets nobody new in" with scenarios {
  (mode, narrowed) = each((0o666, 0o666), (0o606, 0o600), (0o676, 0o666))
  with_wide_table(() => {
    file_details.chown("db", 5, 5)
    file_details.chown("db/catalog", 5, 5)
    set_access("db/table-1.blocks", Access { mode, user: 7, group: 8 })
    main_host().edit_disk(disk => { (disk.user, disk.group) = (5, 5) })
    expect run_command(compacting_delete).exit_code == 0
    expect access_to_rows() == [Access { mode: narrowed, user: 5, group: 5 }]
  })
}

test "a database and its hard-linked copy each keep their own rows" with scenarios {
  with_tool(() => {
    _ = output("create t id:int")
    _ = output("insert t", "id\n1\n")
    link_files("db", "snap")
    _ = output("insert t", "id\n2\n")
    expect run_command("snap delete t --where 'nope = 1'").exit_code == 1
    expect output("select t") == "id\n1\n2\n"
    _ = output("insert t", "id\n9\n", folder: "snap")
    expect (output("select t"), output("select t", folder: "snap")) == ("id\n1\n2\n", "id\n1\n9\n")
  })
}

// What can be done to either copy of a database.
table WriteCommand | command: Str {
  insert           | "insert people more.csv"
  failed_insert    | "insert people bad.csv"
  update           | "update people --set id=7 --where id=2"
  delete           | "delete people --where id>4"
  refused_delete   | "delete people --where nope=1"
  move             | "delete people --where id=0"
  analyze          | "analyze people --edits 2"
  refresh          | "refresh"
  add_column       | "add-column people age:int"
  drop             | "drop people"
  create           | "create pets id:int"
  insert_pets      | "insert pets pets.csv"
}

// With no write, the other database is replaced by a copy of this one.
data WriteOrCopy { is_on_snap: Bool, write: WriteCommand? }

type WritesAndCopies = List<WriteOrCopy> where it.size <= 8

// Starts db and snap with these files, and returns all that they print during this history.
fn outcomes_of(files: Files, history: [WriteOrCopy], links: Bool) -> List<CommandResult> {
  put_files("db", files)
  ([WriteOrCopy { is_on_snap: false, write: none }] + history).flat_map(next => {
    (here, other) = if next.is_on_snap { ("snap", "db") } else { ("db", "snap") }
    write = next.write else {
      if links {
        link_files("./{here}", "./{other}")
      } else {
        put_files("./{other}", files_in("./{here}"))
      }

      return List<CommandResult>()
    }

    before = files_in("./{other}")
    outcome = run_command("{here} {write.command}")
    expect files_in("./{other}") == before
    shown = ["select people --where id!=0", "select pets", "edits people", "stats people id"]
    shown.map(command => run_command("{here} {command}")) + [outcome]
  })
}

test "hard-linked copies act as whole copies do, and never change each other" (
  history: WritesAndCopies,
) with scenarios {
  with_people(() => {
    _ = output("insert people", "id,town\n0,{long_text()}\n9,Ely\n")
    _ = output("analyze people --rows 1 --edits 0")
    write_file("pets.csv", "id\n1\n")

    // This fills a page before it's refused.
    write_file("bad.csv", "id,town\n1,{"x".repeat(70_000)}\nx,\n")
    write_file("db/table-2.blocks", "left by a killed command")
    files = files_in("db")
    expect outcomes_of(files, history, links: true) == outcomes_of(files, history, links: false)
  })
}

test "a copy that's linked in the middle of a command is safe from it" with scenarios {
  change = each(changes)
  is_original_removed = each(false, true)
  change.with_database(() => {
    (files, rows) = (files_in("db"), output("select people"))
    (_, files_after) = undisturbed(change.command, files)
    rows_after = output("select people")
    interrupt_each_operation(
      change.command,
      () => put_files("db", files),
      () => {
        link_files("db", "snap")
        if is_original_removed { io.remove_tree("db") }
        _ = output("insert people", "id\n99\n", folder: "snap")
      },
      outcome => {
        found = output("select people --where id!=99", folder: "snap")
        expect found == rows or found == rows_after
        expect output("select people --where id=99", folder: "snap").lines().size == 2
        if not is_original_removed {
          expect outcome.exit_code == 0 and files_in("db") == files_after
        }
      },
    )
  })
}

test "a copy that's linked while an insert waits doesn't get its bytes" with scenarios {
  with_people(() => {
    insert = start_command("db insert people")
    scenarios.wait(1s)
    link_files("db", "snap")
    before = files_in("snap")
    insert.type_text("id\n5\n")
    insert.close_input()
    expect insert.wait_for_exit(1s) == 0
    expect files_in("snap") == before and output("select people") == "{people}5,\n"
  })
}

test "a linked file's copy keeps its access, and never has more" with scenarios {
  access = each(accesses)
  with_people(() => {
    io.rename("db", "snap")
    check_access_is_kept("db insert people more.csv", access, () => link_files("snap", "db"))
  })
}

test "a linked file is only copied by a command that adds to it" with scenarios {
  (command, is_copied) = each(
    ("add-column people age:int", false),
    ("delete people --where id=9", false),
    ("delete people --where nope=1", false),
    ("delete people --where id=1", true),
  )

  with_people(() => {
    link_files("db", "snap")
    _ = run_command("db {command}")
    expect io.is_same_file("db/table-1.blocks", "snap/table-1.blocks") == not is_copied
  })
}

test "a session with two tables, from their creation to a drop" with scenarios {
  with_tool(() => {
    expect output("create pets id:int name:text") == "created pets\n"
    expect output("create visits pet:int day:text") == "created visits\n"
    pets = "name,id\nO'Malley,1\nRex,2\n,3\nRex,4\n\"\",5\nO'Malley,6\nRex,7\n"
    expect output("insert pets", pets) == "inserted 7 rows\n"

    refused = run_command(`db delete pets --where "id = 1" --where "id = 2"`)
    expect (refused.exit_code, refused.stdout) == (2, "") and refused.stderr.contains("twice")

    expect output("refresh --threshold 0") == "pets: sampled 7 of 7 rows\n"
    expect output("stats pets name") == """
      pets: 7 rows; sampled 7 of 7 rows, 0 edits ago

      kind     values       sampled  distinct
      missing                     1
      common   'Rex'              3
      common   'O''Malley'        2
      common   ''                 1
      total                       7         3

      """

    expect output("drop pets") == "dropped pets\n"
    expect output("tables") == "visits pet:int day:text\n"
  })
}
