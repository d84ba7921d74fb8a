// These tests run the real main on a simulated machine.
import codec
import file_details
import io
import server/scenarios {
  CommandResult, check_all_or_nothing, check_concurrent, main_host, read_file_bytes, remove_file,
  run_command, start_command, write_file,
}
import ./end_to_end/databases {
  Trial, add_edited_table, changes, compacting_delete, moves, people, reads, with_people,
  with_stale_people, with_wide_table, writes,
}
import ./end_to_end/helpers {
  Files, expect_error, explained, files_in, flip_bit, interrupt_each_operation, link_files,
  long_text, output, put_files, size_of, undisturbed, wide_rows,
}

pub fn with_tool(scene: fn()) { scenarios.run(main, autostart: false, scene) }

test "a damaged catalog is reported, and isn't replaced" with scenarios {
  with_tool(() => {
    _ = output("create people id:int")
    flip_bit("db/catalog", 9)
    expect_error(3, "create pets id:int", "the catalog is damaged")
    expect_error(3, "tables", "the catalog is damaged")
  })
}

test "whatever fails, a table is created or not" with scenarios {
  with_tool(() => check_all_or_nothing("db create people id:int", reads: ["db tables"]))
}

test "two tables can be created at once" with scenarios {
  with_tool(() => check_concurrent("db create a id:int", "db create b id:int", reads: [
    "db tables",
  ]))
}

test "a damaged or shortened table file is reported" with scenarios {
  with_people(() => {
    flip_bit("db/table-1.blocks", 20)
    expect_error(3, "insert people more.csv", "db/table-1.blocks is damaged in the block at byte 0")
    expect run_command("db select people").exit_code == 3
    write_file("db/table-1.blocks", "")
    expect_error(3, "insert people more.csv", "db/table-1.blocks has been cut short")
  })
}

test "an option that's given twice is refused, and neither is dropped" with scenarios {
  (command, option) = each(
    (`delete people --where id=1 --where "town = 'Leeds'"`, "--where"),
    (`update people --set id=9 --where id=1 --where "town = 'Leeds'"`, "--where"),
    (`select people --where id=1 --where "town = 'Leeds'"`, "--where"),
    ("update people --set id=9 --set town=null", "--set"),
  )

  with_people(() => {
    outcome = run_command("db {command}")
    expect output("select people") == people
    expect outcome.exit_code == 2 and outcome.stderr.contains("{option} was given twice")
  })
}

test "whatever fails, a command happens entirely or not at all" with scenarios {
  write = each(writes)
  write.with_database(
    () => check_all_or_nothing(write.command, reads: reads, ignored_files: write.leftovers)
  )
}

test "two commands at once act as if one ran after the other" with scenarios {
  commands = writes.map(write => write.command)
  first = each(commands + reads)
  second = each(commands)
  with_stale_people(() => check_concurrent(first, second, reads: reads))
}

test "the next commit removes a file that a killed command left" with scenarios {
  with_people(() => {
    write_file("db/table-7.blocks", "unfinished")
    _ = output("insert people more.csv")
    expect read_file_bytes("db/table-7.blocks") is none
  })
}

test "a file that can't be removed doesn't keep the later ones" with scenarios {
  with_people(() => {
    add_edited_table("other", 2, 1)
    main_host().edit_disk(disk => disk.denied = ["db/table-1.blocks"])
    for name in ["people", "other"] {
      outcome = run_command("db drop {name}")
      expect outcome.exit_code == 0 and outcome.stderr.contains("an unused file is left")
    }

    expect read_file_bytes("db/table-2.blocks") is none
  })
}

test "a database that has lost its catalog isn't started afresh" with scenarios {
  with_people(() => {
    remove_file("db/catalog")
    expect_error(3, "create pets id:int", "there are table files here, but the catalog is missing")
  })
}

test "the space of deleted rows is given back" with scenarios {
  was_interrupted = each(false, true)
  with_wide_table(() => {
    if was_interrupted { write_file("db/table-2.blocks", "unfinished".repeat(100)) }
    expect run_command(compacting_delete).exit_code == 0
    expect output("select wide") == "id,pad\n1,a\n2,b\n"
    expect read_file_bytes("db/table-1.blocks") is none
    expect read_file_bytes("db/table-2.blocks") is some(contents) and contents.size < 100
  })
}

test "whatever fails while a table is moved, it keeps its rows" with scenarios {
  with_wide_table(() => check_all_or_nothing(compacting_delete, reads: ["db select wide"]))
}

test "a delete, an update or a refresh can move a table" with scenarios {
  move = each(moves)
  move.with_database(() => {
    expect run_command(move.command).exit_code == 0
    expect read_file_bytes("db/table-1.blocks") is none
  })
}

test "whatever fails in a move, rows, statistics and edits change together" with scenarios {
  move = each(moves)
  shown: List<Text> = ["db select wide", "db stats wide id", "db status", "db edits wide"]
  move.with_database(
    () => check_all_or_nothing(move.command, reads: shown, ignored_files: move.leftovers)
  )
}

test "a table can be read while it's moved" with scenarios {
  with_wide_table(() => check_concurrent("db select wide", compacting_delete))
}

test "a table that's moved keeps its statistics and its edit count" with scenarios {
  with_tool(() => {
    _ = output("create wide id:int pad:text")
    _ = output("insert wide", wide_rows([1]))
    _ = output("analyze wide --edits 3")
    before = output("stats wide id")
    _ = output("insert wide", wide_rows([0; 20]))
    _ = output("delete wide --where id=0")
    expect read_file_bytes("db/table-1.blocks") is none
    expect output("stats wide id") == before.replace("0 edits", "40 edits")
  })
}

test "a damaged table doesn't hold up the rest, and keeps its edit count" with scenarios {
  is_lost = each(false, true)
  with_people(() => {
    add_edited_table("other", 2, 1)
    if is_lost { remove_file("db/table-1.blocks") } else { flip_bit("db/table-1.blocks", 20) }
    outcome = run_command("db refresh --limit 1")
    expect outcome.exit_code == 3 and outcome.stdout == "other: sampled 3 of 3 rows\n"
    expect outcome.stderr.starts_with("statcat: people: ")
    expect output("status").contains("people  due       4         never      4      all")
  })
}

test "a table that can't be opened doesn't hold up the rest" with scenarios {
  with_people(() => {
    add_edited_table("other", 2, 1)
    main_host().edit_disk(disk => disk.denied = ["db/table-1.blocks"])
    outcome = run_command("db refresh")
    expect (outcome.exit_code, outcome.stdout) == (3, "other: sampled 3 of 3 rows\n")
    expect outcome.stderr.starts_with("statcat: people: \"db/table-1.blocks\": access is denied\n")
  })
}

test "a damaged edit log is reported, and a new sample mends it" with scenarios {
  with_stale_people(() => {
    _ = output("delete people")
    flip_bit("db/table-1.blocks", size_of("db/table-1.blocks") - 9)
    expect run_command("db edits people").exit_code == 3
    expect run_command("db insert people more.csv").exit_code == 3
    _ = output("analyze people")
    expect output("edits people") == "edit,id,town\n"
  })
}

// A version that kept no edits sampled the rows 1,Leeds and 2,York, and then inserted 3,York.
const old_catalog = [
  "824d2f5795a1080e13df30333d2f3ea07c8f90c0d6eeec83a038fcbeb7f282c5022f4918641864181e1930754670",
  "656f706c6501a1026e56af9982ad42fcfa187718380318afa202df30503b426964c0b7eb44746f776ec0d8f30183",
  "766b37a14edf0182ad42fcfa182718500202ce4b054d",
]

const old_blocks = [
  "1181f81262c1b7eb01c1d8f3454c656564731081f81262c1b7eb02c1d8f344596f726bd59c35c583ea41ba618f90",
  "82df934edf020260a205c5022f49df93f3b46db660a202af99deac01c1b7eb0101c1b7eb0202000260a202af99de",
  "ac01c1d8f3454c6565647301c1d8f344596f726b02000289e634641181f81262c1b7eb01c1d8f3454c6565647310",
  "81f81262c1b7eb02c1d8f344596f726b1081f81262c1b7eb03c1d8f344596f726b80d7c963",
]

fn with_old_database(scene: fn()) {
  with_tool(() => {
    _ = output("create people id:int town:text")
    write_file("db/catalog", codec.from_hex(old_catalog.join("")) else panic("it's hex"))
    write_file("db/table-1.blocks", codec.from_hex(old_blocks.join("")) else panic("it's hex"))
    scene()
  })
}

test "an older database's table starts keeping edits at its next sample" with scenarios {
  with_old_database(() => {
    // This moves the table, too.
    _ = output("insert people", "id,town\n4,Hull\n0,{long_text()}\n")
    _ = output("delete people --where id=0")
    expect read_file_bytes("db/table-1.blocks") is none
    _ = output("update people --set id=5 --where id=4")
    expect output("edits people") == "edit,id,town\n"
    expect explained("people", "town = 'Leeds'") == """
      people: 4 rows; sampled 2 of 2 rows, 5 edits ago

      estimate    actual  condition
             2         1  town = 'Leeds'
                          | 1 in 1 common value, of 2 sampled rows: 50%

      """

    _ = output("refresh")
    _ = output("delete people --where id=1")
    expect output("edits people") == "edit,id,town\ndeleted,1,Leeds\n"
  })
}

test "--help lists add-column" with scenarios {
  with_tool(() => {
    expect run_command("--help").stdout.contains("add-column TABLE COLUMN")
  })
}

test "a column can be added to an older database's table" with scenarios {
  with_old_database(() => {
    _ = output("add-column people age:int")
    _ = output("update people --set age=30 --where id=2")
    expect output("select people") == "id,town,age\n1,Leeds,\n2,York,30\n3,York,\n"
    expect explained("people", "age is null").contains("\n       3         2  age is null\n")
    _ = output("refresh")
    expect explained("people", "age is null").contains("\n       2         2  age is null\n")
  })
}

test "two columns can be added at once, and an edit of one waits or is refused" with scenarios {
  other = each("db add-column people pet:text", "db update people --set age=30 --where id=2")
  with_stale_people(() => check_concurrent("db add-column people age:int", other, reads: reads))
}

fn create_backup() {
  for name in ["a", "b"] { _ = output("create {name} id:int", folder: "backup") }
  _ = output("insert b", "id\n8\n", folder: "backup")
}

test "a backup that's moved into place during an insert is left alone" with scenarios {
  with_people(() => {
    create_backup()
    before = files_in("backup")
    insert = start_command("db insert people")
    scenarios.wait(1s)
    io.rename("db", "old")
    io.rename("backup", "db")
    insert.type_text("id\n5\n")
    insert.close_input()
    expect insert.wait_for_exit(1s) == 0
    expect files_in("db") == before
    expect output("select people", folder: "old") == "{people}5,\n"
  })
}

fn every_command() -> List<Trial> {
  others = reads + ["db create pets id:int", "db tables", "db explain people id>1"]
  writes
    + [Trial { command: compacting_delete, setup: :long_row }]
    + others.map(command => Trial { command })
}

test "whenever the folder is replaced, a command keeps to one database" with scenarios {
  trial = each(every_command())
  is_link = each(false, true)
  trial.with_database(() => {
    // Its blocks are as long as the first one's, so that a mixture would pass the checksums.
    _ = output("create people id:int town:text", folder: "backup")
    _ = output("insert people", people.replace("Leeds", "Derby"), folder: "backup")
    _ = output("analyze people", folder: "backup")
    _ = output("insert people", "id,town\n9,Hull\n", folder: "backup")
    create_backup()

    (first, second) = (files_in("db"), files_in("backup"))
    (on_first, first_after) = undisturbed(trial.command, first)
    (on_second, second_after) = undisturbed(trial.command, second)
    interrupt_each_operation(
      trial.command,
      () => {
        for name in ["db", "old"] { io.remove_tree("./{name}") }
        put_files(if is_link { "old" } else { "db" }, first)
        put_files("backup", second)
        if is_link { file_details.make_symlink("old", "db") }
      },
      () => if is_link {
        io.remove("db")
        file_details.make_symlink("backup", "db")
      } else {
        io.rename("db", "old")
        io.rename("backup", "db")
      },
      outcome => {
        found = (outcome, files_in("old"), files_in("db"))
        expect found == (on_first, first_after, second) or found == (on_second, first, second_after)
      },
    )
  })
}

test "commands whose database is removed for a backup exit with 3" with scenarios {
  with_people(() => {
    create_backup()
    before = files_in("backup")
    insert = start_command("db insert people")
    scenarios.wait(1s)
    queued = start_command("db delete people")
    scenarios.wait(1s)
    io.remove_tree("db")
    io.rename("backup", "db")
    insert.type_text("id\n5\n")
    insert.close_input()
    expect (insert.wait_for_exit(1s), queued.wait_for_exit(1s)) == (some(3), some(3))
    expect files_in("db") == before
  })
}

test "a file can be a symbolic link to one in a subfolder, but not to one outside" with scenarios {
  name = each("catalog", "table-1.blocks")
  with_people(() => {
    io.make_folders("db/below")
    io.rename("db/{name}", "db/below/{name}")
    file_details.make_symlink_below(io.Folder.open_to_edit("db"), name, "below/{name}")
    _ = output("insert people more.csv")
    expect output("select people") == "{people}5,Hull\n6,York\n"
    expect io.stat_no_follow("db/{name}")?.kind == some(:link)

    io.rename("db/below", "outside")
    file_details.make_symlink("../outside", "db/below")
    expect run_command("db insert people more.csv").exit_code == 3
  })
}

test "a database's path can end in a dot" with scenarios {
  with_people(() => {
    expect output("insert people more.csv", folder: "db/.") == "inserted 2 rows\n"
  })
}

data Access { mode: Int, user: Int, group: Int }

fn access_to(path: Path) -> Access? {
  found = try file_details.metadata(path, true)
  Access { mode: found.mode, user: found.user, group: found.group }
}

test "a private table stays private when it's moved" with scenarios {
  with_wide_table(() => {
    file_details.chmod("db/table-1.blocks", 0o600)
    expect run_command(compacting_delete).exit_code == 0
    expect access_to("db/table-2.blocks")?.mode == 0o600
  })
}

fn set_access(path: Path, access: Access) {
  file_details.chown(path, access.user, access.group)
  file_details.chmod(path, access.mode)
}

// Whether it lets in nobody that `limit` keeps out, apart from root, who runs the commands.
fn Access.is_within(self, limit: Access) -> Bool {
  others_may = if @group == limit.group { limit.mode & 0o77 } else { 0 }
  (@user == 0 or @user == limit.user) and @mode & 0o77 & ~others_may == 0
}

// The access to each file but the catalog, whose own hidden drafts hold no rows either.
fn access_to_rows() -> List<Access> {
  io.list_names("db")
    .filter(name => not name.contains("catalog"))
    .filter_map(name => access_to("db/{name}"))
}

// Checks the files at each of the command's operations. `prepare` makes the database.
fn check_access_is_kept(command: Str, access: Access, prepare: fn()) {
  interrupt_each_operation(
    command,
    () => {
      prepare()
      set_access("db/table-1.blocks", access)
    },
    () => {
      expect access_to_rows().all(found => found.is_within(access))
    },
    outcome => {
      expect outcome.exit_code == 0 and access_to_rows() == [access]
    },
  )
}

const accesses = [
  Access { mode: 0o600, user: 0, group: 0 },
  Access { mode: 0o660, user: 7, group: 8 },
  Access { mode: 0o606, user: 0, group: 8 },
]

test "a table that's moved keeps its access, and never has more" with scenarios {
  (move, access) = (each(moves), each(accesses))
  move.with_database(() => {
    files = files_in("db")
    check_access_is_kept(move.command, access, () => put_files("db", files))
  })
}

test "a file that a killed command left lends no access to a table" with scenarios {
  with_wide_table(() => {
    write_file("db/table-2.blocks", "unfinished")
    set_access("db/table-2.blocks", Access { mode: 0o666, user: 7, group: 8 })
    held_open = io.open("db/table-2.blocks")
    if each(false, true) {
      _ = output("create pets id:int")
    } else {
      expect run_command(compacting_delete).exit_code == 0
    }

    expect access_to("db/table-2.blocks") == Access { mode: 0o644, user: 0, group: 0 }
    expect held_open.read_all() == "unfinished".bytes
  })
}

test "a user who can't keep a table's owner or group lets nobody new in" with scenarios {
  (mode, narrowed) = each((0o666, 0o666), (0o606, 0o600), (0o676, 0o666))
  with_wide_table(() => {
    file_details.chown("db", 5, 5)
    file_details.chown("db/catalog", 5, 5)
    set_access("db/table-1.blocks", Access { mode, user: 7, group: 8 })
    main_host().edit_disk(disk => { (disk.user, disk.group) = (5, 5) })
    expect run_command(compacting_delete).exit_code == 0
    expect access_to_rows() == [Access { mode: narrowed, user: 5, group: 5 }]
  })
}

test "a database and its hard-linked copy each keep their own rows" with scenarios {
  with_tool(() => {
    _ = output("create t id:int")
    _ = output("insert t", "id\n1\n")
    link_files("db", "snap")
    _ = output("insert t", "id\n2\n")
    expect run_command("snap delete t --where 'nope = 1'").exit_code == 1
    expect output("select t") == "id\n1\n2\n"
    _ = output("insert t", "id\n9\n", folder: "snap")
    expect (output("select t"), output("select t", folder: "snap")) == ("id\n1\n2\n", "id\n1\n9\n")
  })
}

// What can be done to either copy of a database.
table WriteCommand | command: Str {
  insert           | "insert people more.csv"
  failed_insert    | "insert people bad.csv"
  update           | "update people --set id=7 --where id=2"
  delete           | "delete people --where id>4"
  refused_delete   | "delete people --where nope=1"
  move             | "delete people --where id=0"
  analyze          | "analyze people --edits 2"
  refresh          | "refresh"
  add_column       | "add-column people age:int"
  drop             | "drop people"
  create           | "create pets id:int"
  insert_pets      | "insert pets pets.csv"
}

// With no write, the other database is replaced by a copy of this one.
data WriteOrCopy { is_on_snap: Bool, write: WriteCommand? }

type WritesAndCopies = List<WriteOrCopy> where it.size <= 8

// Starts db and snap with these files, and returns all that they print during this history.
fn outcomes_of(files: Files, history: [WriteOrCopy], links: Bool) -> List<CommandResult> {
  put_files("db", files)
  ([WriteOrCopy { is_on_snap: false, write: none }] + history).flat_map(next => {
    (here, other) = if next.is_on_snap { ("snap", "db") } else { ("db", "snap") }
    write = next.write else {
      if links {
        link_files("./{here}", "./{other}")
      } else {
        put_files("./{other}", files_in("./{here}"))
      }

      return List<CommandResult>()
    }

    before = files_in("./{other}")
    outcome = run_command("{here} {write.command}")
    expect files_in("./{other}") == before
    shown = ["select people --where id!=0", "select pets", "edits people", "stats people id"]
    shown.map(command => run_command("{here} {command}")) + [outcome]
  })
}

test "hard-linked copies act as whole copies do, and never change each other" (
  history: WritesAndCopies,
) with scenarios {
  with_people(() => {
    _ = output("insert people", "id,town\n0,{long_text()}\n9,Ely\n")
    _ = output("analyze people --rows 1 --edits 0")
    write_file("pets.csv", "id\n1\n")

    // This fills a page before it's refused.
    write_file("bad.csv", "id,town\n1,{"x".repeat(70_000)}\nx,\n")
    write_file("db/table-2.blocks", "left by a killed command")
    files = files_in("db")
    expect outcomes_of(files, history, links: true) == outcomes_of(files, history, links: false)
  })
}

test "a copy that's linked in the middle of a command is safe from it" with scenarios {
  change = each(changes)
  is_original_removed = each(false, true)
  change.with_database(() => {
    (files, rows) = (files_in("db"), output("select people"))
    (_, files_after) = undisturbed(change.command, files)
    rows_after = output("select people")
    interrupt_each_operation(
      change.command,
      () => put_files("db", files),
      () => {
        link_files("db", "snap")
        if is_original_removed { io.remove_tree("db") }
        _ = output("insert people", "id\n99\n", folder: "snap")
      },
      outcome => {
        found = output("select people --where id!=99", folder: "snap")
        expect found == rows or found == rows_after
        expect output("select people --where id=99", folder: "snap").lines().size == 2
        if not is_original_removed {
          expect outcome.exit_code == 0 and files_in("db") == files_after
        }
      },
    )
  })
}

test "a copy that's linked while an insert waits doesn't get its bytes" with scenarios {
  with_people(() => {
    insert = start_command("db insert people")
    scenarios.wait(1s)
    link_files("db", "snap")
    before = files_in("snap")
    insert.type_text("id\n5\n")
    insert.close_input()
    expect insert.wait_for_exit(1s) == 0
    expect files_in("snap") == before and output("select people") == "{people}5,\n"
  })
}

test "whatever fails while a linked file is copied, both databases are whole" with scenarios {
  command = each("db insert people more.csv", "db analyze people")
  with_stale_people(() => {
    link_files("db", "snap")
    check_all_or_nothing(command, reads: reads + ["snap select people", "snap edits people"])
  })
}

test "a database and its linked copy can be used at once" with scenarios {
  first = each("db insert people more.csv", "db select people")
  second = each("snap update people --set id=7", "db delete people --where id=1")
  with_stale_people(() => {
    link_files("db", "snap")
    check_concurrent(first, second, reads: reads + ["snap select people"])
  })
}

test "a linked file's copy keeps its access, and never has more" with scenarios {
  access = each(accesses)
  with_people(() => {
    io.rename("db", "snap")
    check_access_is_kept("db insert people more.csv", access, () => link_files("snap", "db"))
  })
}

test "a linked file is only copied by a command that adds to it" with scenarios {
  (command, is_copied) = each(
    ("add-column people age:int", false),
    ("delete people --where id=9", false),
    ("delete people --where nope=1", false),
    ("delete people --where id=1", true),
  )

  with_people(() => {
    link_files("db", "snap")
    _ = run_command("db {command}")
    expect io.is_same_file("db/table-1.blocks", "snap/table-1.blocks") == not is_copied
  })
}

fn cut_file(path: Path, size: Size) { io.open_to_write(path).resize(size) }

test "analyze mends kept edits that were cut short" with scenarios {
  with_tool(() => {
    _ = output("create t id:int")
    _ = output("insert t", "id\n1\n2\n")
    _ = output("analyze t")
    _ = output("insert t", "id\n3\n")
    cut_file("db/table-1.blocks", size_of("db/table-1.blocks") - 1)
    expect output("analyze t") == "t: sampled 3 of 3 rows\n"
    _ = output("insert t", "id\n4\n")
    expect output("edits t") == "edit,id\ninserted,4\n"
  })
}

// Returns what a new sample prints, and what shows that the table works and has its settings.
fn after_sample(command: Str) -> List<Text> {
  [command, "stats people id", "insert people more.csv", "edits people", "select people"].map(
    next => output(next)
  )
}

// The file ends with the kept edits, or else with the statistics.
test "wherever a file is cut, a sample mends it just if every row is whole" with scenarios {
  (command, ends_with_edits) =
    each(("analyze people", false), ("analyze people", true), ("refresh", true))
  is_linked = each(false, true)
  with_people(() => {
    _ = output("analyze people --rows 3 --common 1 --buckets 1 --edits 1")
    if ends_with_edits { _ = output("insert people more.csv") }
    files = files_in("db")
    size = size_of("db/table-1.blocks")
    expected = after_sample(command)
    for kept in 0..size {
      put_files("db", files)
      cut_file("db/table-1.blocks", kept)
      if is_linked { link_files("db", "snap") }
      damaged = files_in("db")
      expect_error(3, "insert people more.csv", "db/table-1.blocks has been cut short")
      if run_command("db select people").exit_code == 0 {
        expect after_sample(command) == expected
      } else {
        expect run_command("db {command}").exit_code == 3 and files_in("db") == damaged
      }

      if is_linked { expect files_in("snap") == damaged }
    }
  })
}

test "a file that was cut short isn't mended if it has lost a row that isn't drawn" with scenarios {
  is_altered = each(false, true)
  with_tool(() => {
    _ = output("create wide id:int pad:text")
    _ = output("analyze wide --rows 1 --edits 0")
    _ = output("insert wide", wide_rows([0; 30]))
    if is_altered {
      _ = output("analyze wide")
      flip_bit("db/table-1.blocks", 400_000)
    }

    cut_file("db/table-1.blocks", size_of("db/table-1.blocks") - 1)
    expect run_command("db analyze wide").exit_code == 3
  })
}

test "whatever fails while a short file is mended, the table keeps its rows" with scenarios {
  with_stale_people(() => {
    cut_file("db/table-1.blocks", size_of("db/table-1.blocks") - 1)
    check_all_or_nothing("db refresh", reads: ["db select people", "db stats people", "db status"])
  })
}

test "a session with two tables, from their creation to a drop" with scenarios {
  with_tool(() => {
    expect output("create pets id:int name:text") == "created pets\n"
    expect output("create visits pet:int day:text") == "created visits\n"
    pets = "name,id\nO'Malley,1\nRex,2\n,3\nRex,4\n\"\",5\nO'Malley,6\nRex,7\n"
    expect output("insert pets", pets) == "inserted 7 rows\n"

    refused = run_command(`db delete pets --where "id = 1" --where "id = 2"`)
    expect (refused.exit_code, refused.stdout) == (2, "") and refused.stderr.contains("twice")

    expect output("refresh --threshold 0") == "pets: sampled 7 of 7 rows\n"
    expect output("stats pets name") == """
      pets: 7 rows; sampled 7 of 7 rows, 0 edits ago

      kind     values       sampled  distinct
      missing                     1
      common   'Rex'              3
      common   'O''Malley'        2
      common   ''                 1
      total                       7         3

      """

    expect output("drop pets") == "dropped pets\n"
    expect output("tables") == "visits pet:int day:text\n"
  })
}
