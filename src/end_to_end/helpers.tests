// Ways to run commands, read what they print and look at their files, for the tests in this folder.
import file_details
import io
import sim
import server/scenarios { CommandResult, read_file_bytes, run_command, write_file }

// Runs a command that has to succeed on the database in `folder`, and returns what it printed.
pub fn output(command: Str, input: Str = "", folder: Str = "db") -> Text {
  outcome = run_command("{folder} {command}", input: input)
  expect (outcome.exit_code, outcome.stderr) == (0, "")
  outcome.stdout
}

pub fn expect_error(exit_code: Int, command: Str, message: Str, input: Str = "") {
  expect run_command("db {command}", input: input)
    == CommandResult { exit_code, stderr: "statcat: {message}\n" }
}

pub fn count_lines(command: Str, word: Str) -> Int {
  output(command).lines().count(line => line.contains(word))
}

// Returns each edit that `edits` prints, with a changed row's two lines joined.
pub fn printed_edits(table: Str) -> List<Text> {
  output("edits {table}").replace("\nafter", " after").lines()[1..].map(line => copy line)
}

pub fn explained(table: Str, condition: Str) -> Text { output("explain {table} \"{condition}\"") }

// Returns each step's estimate and true count.
pub fn figures_for(table: Str, condition: Str) -> List<(Int, Int)> {
  explained(table, condition).replace(",", "").lines().filter_map(line => {
    [estimated, actual, ..] = line.words().list() else return none
    (try estimated.to_int(), try actual.to_int())
  })
}

pub fn insert_ids(table: Str, count: Size) {
  _ = output("insert {table}", "id\n{List.filled_by(count, id => "{id}\n").join("")}")
}

// Three of these rows fill a page, so edits keep, split and empty pages.
pub fn wide_rows(ids: [Int]) -> Text {
  "id,pad\n{ids.map(id => "{id},{"x".repeat(25_000)}\n").join("")}"
}

// A row with this text takes up so much of its file that the table moves once the row is gone.
pub fn long_text() -> Text { "x".repeat(300_000) }

pub type Id = Int where 0 <= it <= 5

pub type SmallSetting = Int where 0 <= it <= 12  // For --edits or --rows.

pub fn size_of(path: Path) -> Size { io.open(path).size() }

pub fn cut_file(path: Path, size: Size) { io.open_to_write(path).resize(size) }

pub fn flip_bit(path: Str, at: Int) {
  var contents = read_file_bytes(path) else panic("the file exists")
  contents[at] ^= 1
  write_file(path, contents)
}

pub type Files = List<(Text, List<u8>)>  // The name and the bytes of each.

pub fn files_in(folder: Path) -> Files {
  io.list_names(folder).map(name => (name, io.read("{folder}/{name}")))
}

// Makes a folder with just these files, in place of whatever has that name.
pub fn put_files(folder: Path, files: Files) {
  io.remove_tree(folder)
  io.make_folders(folder)
  for (name, contents) in files { io.save("{folder}/{name}", contents) }
}

// Does what `cp -al` does, in place of whatever has that name.
pub fn link_files(from: Path, to: Path) {
  io.remove_tree(to)
  io.make_folders(to)
  for name in io.list_names(from) { file_details.make_hard_link("{from}/{name}", "{to}/{name}") }
}

// Returns the command's outcome on a database with these files, and the files that it leaves.
pub fn undisturbed(command: Str, files: Files) -> (CommandResult, Files) {
  put_files("db", files)
  (run_command(command), files_in("db"))
}

// Runs the command once for each of its file operations, and calls `interrupt` just before that
// one.
pub fn interrupt_each_operation(
  command: Str,
  prepare: fn(),
  interrupt: concurrent fn(),
  check: fn(CommandResult),
) {
  var operation = 1
  loop {
    prepare()
    (outcome, interrupted) =
      sim.pause_at_file_operation(operation, 1m, () => run_command(command), _ => interrupt())

    if interrupted is none { break }
    check(outcome)
    operation += 1
  }

  expect operation > 1
}
