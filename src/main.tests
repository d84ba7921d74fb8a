// These tests run the real main on a simulated machine.
import server/scenarios {
  CommandResult, check_all_or_nothing, check_concurrent, read_file_bytes, run_command, write_file,
}

fn with_tool(scene: fn()) { scenarios.run(main, autostart: false, scene) }

// Runs a command that has to succeed on the database "db", and returns what it printed.
fn output(command: Str, input: Str = "") -> Text {
  outcome = run_command("db {command}", input: input)
  expect (outcome.exit_code, outcome.stderr) == (0, "")
  outcome.stdout
}

fn expect_error(exit_code: Int, command: Str, message: Str, input: Str = "") {
  expect run_command("db {command}", input: input)
    == CommandResult { exit_code, stderr: "statcat: {message}\n" }
}

fn flip_bit(path: Str, at: Int) {
  var contents = read_file_bytes(path) else panic("the file exists")
  contents[at] ^= 1
  write_file(path, contents)
}

test "tables are created and listed" with scenarios {
  with_tool(() => {
    expect_error(1, "tables", "there's no database here: create a table first")
    expect output("create people id:int town:text") == "created people\n"
    expect output("create pets name:text") == "created pets\n"
    expect_error(1, "create pets id:int", "there's already a table named pets")
    expect output("tables") == "people id:int town:text\npets name:text\n"
    expect run_command("db create nothing").exit_code == 2
  })
}

test "a damaged catalog is reported, and isn't replaced" with scenarios {
  with_tool(() => {
    _ = output("create people id:int")
    flip_bit("db/catalog", 9)
    expect_error(3, "create pets id:int", "the catalog is damaged")
    expect_error(3, "tables", "the catalog is damaged")
  })
}

test "whatever fails, a table is created or not" with scenarios {
  with_tool(() => check_all_or_nothing("db create people id:int", reads: ["db tables"]))
}

test "two tables can be created at once" with scenarios {
  with_tool(() => check_concurrent("db create a id:int", "db create b id:int", reads: [
    "db tables",
  ]))
}
