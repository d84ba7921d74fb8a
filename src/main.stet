// The command line and the exit codes.
import cli
import io
import system
import ./catalog
import ./commands { Sampling }
import ./database
import ./kept_edits
import ./problems { Problem }
import ./schedule
import ./statistics
import ./table_files

// No catalog is saved without the check of its edit counts.
claim before io.Folder.save(_, _, _, _, _) { last catalog.keeps_edit_counts(_, _) returned true }

// No catalog is saved until a sync has followed the last block that was written.
claim before io.Folder.save(_, _, _, _, _) {
  after io.File.write_at(_, _, _) returned _ { table_files.WritableFile.sync(_) returned _ }
}

// These are the only ways to change a file, so their claims cover all that's written.
claim never uses files except [
  files.read,
  io.Folder.open_to_edit,
  io.Folder.open_or_create,
  io.Folder.lock,
  io.Folder.sync,
  database.Writer.commit,
  table_files.create,
  table_files.open_as_found,
  table_files.WritableFile.append,
  table_files.WritableFile.sync,
]

claim never uses database.Writer.commit except [
  database.Writer.create_table,
  database.Writer.change_table,
  database.Writer.sample_table,
  database.Writer.drop_table,
]

// Only taking a sample sets an edit count back to zero.
claim never uses catalog.Table.record_statistics except [statistics.renew]

// Rule 8: an edit is only counted by way of the recorder, which gives it its chance to be kept.
claim never uses catalog.Table.record_edits except [kept_edits.Recorder.finish]

// Stores tables, keeps their statistics fresh and explains its row estimates.
data Options {
  database: cli.File,  // the folder that holds the tables
  command: Command,
}

type Command =
  | create(table: Text, columns: Definitions)  // add a table, with columns such as id:int town:text
  | add_column(table: Text, column: Text)  // add a column, such as pence:int, after the others
  | drop(table: Text)  // remove a table
  | tables  // list the tables and their columns
  | insert(table: Text, file: cli.File?)  // add the rows of a CSV file, or of standard input
  | select(table: Text, Filter)  // print rows as CSV
  | update(table: Text, Update)  // change rows
  | delete(table: Text, Filter)  // remove rows
  | edits(table: Text)  // print the edits that have been kept since the last sample, as CSV
  | analyze(table: Text, Sampling)  // sample a table now, and replace its statistics
  | stats(table: Text, column: Text?)  // show the statistics of a table, or of one column
  | explain(table: Text, condition: Text)  // estimate how many rows match, and count them
  | status(Threshold)  // list the tables, with the largest changed share first
  | refresh(Refresh)  // sample the tables that are due, in that order

type Definitions = List<Text> where it.size > 0

data Filter {
  condition: Text?,  // only the rows that match, as in "town = 'Leeds' and id < 5"
}

data Update {
  assignments: Text,  // the new values, as in "town = 'York', id = null"
  condition: Text?,   // only the rows that match
}

data Threshold {
  threshold: Size = schedule.usual_threshold_percent,  // the changed share that makes a table due
}

data Refresh {
  threshold: Size = schedule.usual_threshold_percent,  // the changed share that makes a table due
  limit: Size?,                                        // sample at most this many tables
}

Threshold is cli.Cli { threshold as "--threshold PERCENT" }
Refresh is cli.Cli { threshold as "--threshold PERCENT" }

Update is cli.Cli {
  assignments as "--set VALUES", condition as "--where CONDITION"
}

Filter is cli.Cli { condition as "--where CONDITION" }
Options is cli.Cli { database as "DATABASE", command as "COMMAND" }

fn run(path: Path, command: Command) {
  match command {
    :create(table, columns) => commands.create(path, table, columns)
    :add_column(table, column) => commands.add_column(path, table, column)
    :drop(table) => commands.drop(path, table)
    :tables => commands.tables(path)
    :insert(table, file) => commands.insert(path, table, file?.path())
    :select(table, filter) => commands.select(path, table, filter.condition)
    :update(table, update) => commands.update(path, table, update.assignments, update.condition)
    :delete(table, filter) => commands.delete(path, table, filter.condition)
    :edits(table) => commands.list_edits(path, table)
    :analyze(table, chosen) => commands.analyze(path, table, chosen)
    :stats(table, column) => commands.stats(path, table, column)
    :explain(table, condition) => commands.explain(path, table, condition)
    :status(chosen) => commands.status(path, chosen.threshold)
    :refresh(chosen) => commands.refresh(path, chosen.threshold, chosen.limit)
  }
}

fn report(exit_code: u8, message: Str) -> u8 {
  io.report(exit_code, "statcat: {system.unquoted_line(message)}")
}

fn main() -> u8 {
  options = cli.read<Options>("statcat", reject_repeats: true) catch e { return cli.report(e) }
  run(options.database.path(), options.command) catch failure {
    return match failure {
      Problem(:refused(message)) => report(1, message)
      Problem(:damaged(message)) => report(3, message)
      io.Error(error) => report(3, "{error}")
    }
  }

  0
}
