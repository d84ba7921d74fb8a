// Copies of a database that share its files, as `cp -al` makes them.
import io
import server/scenarios { CommandResult, run_command, start_command, write_file }
import ../main { with_tool }
import ./databases { changes, people, with_people }
import ./helpers {
  Files, files_in, interrupt_each_operation, link_files, long_text, output, put_files, undisturbed,
}

test "a database and its hard-linked copy each keep their own rows" with scenarios {
  with_tool(() => {
    _ = output("create t id:int")
    _ = output("insert t", "id\n1\n")
    link_files("db", "snap")
    _ = output("insert t", "id\n2\n")
    expect run_command("snap delete t --where 'nope = 1'").exit_code == 1
    expect output("select t") == "id\n1\n2\n"
    _ = output("insert t", "id\n9\n", folder: "snap")
    expect (output("select t"), output("select t", folder: "snap")) == ("id\n1\n2\n", "id\n1\n9\n")
  })
}

test "a linked file is only copied by a command that adds to it" with scenarios {
  (command, is_copied) = each(
    ("add-column people age:int", false),
    ("delete people --where id=9", false),
    ("delete people --where nope=1", false),
    ("delete people --where id=1", true),
  )

  with_people(() => {
    link_files("db", "snap")
    _ = run_command("db {command}")
    expect io.is_same_file("db/table-1.blocks", "snap/table-1.blocks") == not is_copied
  })
}

test "a copy that's linked while an insert waits doesn't get its bytes" with scenarios {
  with_people(() => {
    insert = start_command("db insert people")
    scenarios.wait(1s)
    link_files("db", "snap")
    before = files_in("snap")
    insert.type_text("id\n5\n")
    insert.close_input()
    expect insert.wait_for_exit(1s) == 0
    expect files_in("snap") == before and output("select people") == "{people}5,\n"
  })
}

test "a copy that's linked in the middle of a command is safe from it" with scenarios {
  change = each(changes)
  is_original_removed = each(false, true)
  change.with_database(() => {
    (files, rows) = (files_in("db"), output("select people"))
    (_, files_after) = undisturbed(change.command, files)
    rows_after = output("select people")
    interrupt_each_operation(
      change.command,
      () => put_files("db", files),
      () => {
        link_files("db", "snap")
        if is_original_removed { io.remove_tree("db") }
        _ = output("insert people", "id\n99\n", folder: "snap")
      },
      outcome => {
        found = output("select people --where id!=99", folder: "snap")
        expect found == rows or found == rows_after
        expect output("select people --where id=99", folder: "snap").lines().size == 2
        if not is_original_removed {
          expect outcome.exit_code == 0 and files_in("db") == files_after
        }
      },
    )
  })
}

// What can be done to either copy of a database.
table WriteCommand | command: Str {
  insert           | "insert people more.csv"
  failed_insert    | "insert people bad.csv"
  update           | "update people --set id=7 --where id=2"
  delete           | "delete people --where id>4"
  refused_delete   | "delete people --where nope=1"
  move             | "delete people --where id=0"
  analyze          | "analyze people --edits 2"
  refresh          | "refresh"
  add_column       | "add-column people age:int"
  drop             | "drop people"
  create           | "create pets id:int"
  insert_pets      | "insert pets pets.csv"
}

// With no write, the other database is replaced by a copy of this one.
data WriteOrCopy { is_on_snap: Bool, write: WriteCommand? }

type WritesAndCopies = List<WriteOrCopy> where it.size <= 8

// Starts db and snap with these files, and returns all that they print during this history.
fn outcomes_of(files: Files, history: [WriteOrCopy], links: Bool) -> List<CommandResult> {
  put_files("db", files)
  ([WriteOrCopy { is_on_snap: false, write: none }] + history).flat_map(next => {
    (here, other) = if next.is_on_snap { ("snap", "db") } else { ("db", "snap") }
    write = next.write else {
      if links {
        link_files("./{here}", "./{other}")
      } else {
        put_files("./{other}", files_in("./{here}"))
      }

      return List<CommandResult>()
    }

    before = files_in("./{other}")
    outcome = run_command("{here} {write.command}")
    expect files_in("./{other}") == before
    shown = ["select people --where id!=0", "select pets", "edits people", "stats people id"]
    shown.map(command => run_command("{here} {command}")) + [outcome]
  })
}

test "hard-linked copies act as whole copies do, and never change each other" (
  history: WritesAndCopies,
) with scenarios {
  with_people(() => {
    _ = output("insert people", "id,town\n0,{long_text()}\n9,Ely\n")
    _ = output("analyze people --rows 1 --edits 0")
    write_file("pets.csv", "id\n1\n")

    // This fills a page before it's refused.
    write_file("bad.csv", "id,town\n1,{"x".repeat(70_000)}\nx,\n")
    write_file("db/table-2.blocks", "left by a killed command")
    files = files_in("db")
    expect outcomes_of(files, history, links: true) == outcomes_of(files, history, links: false)
  })
}
