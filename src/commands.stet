// What each command does, once its arguments have been read. `path` is the database's folder.
import cli
import io
import ./catalog { Settings, Table }
import ./conditions { Condition }
import ./corrections
import ./csv_rows
import ./database { Snapshot }
import ./estimates
import ./explanations
import ./fractions
import ./frequencies { Coverage, Positive }
import ./kept_edits { Recorder }
import ./pages { Packer }
import ./parser
import ./problems { Problem }
import ./reports
import ./rewrites
import ./schedule
import ./schema
import ./statistics
import ./table_files

pub fn create(path: Path, name: Str, definitions: [Text]) {
  schema.check_name(name)
  columns = schema.parse_columns(definitions)
  var writer = database.writer_or_new(path)
  writer.create_table(name, columns)
  Console.print("created {name}")
}

pub fn add_column(path: Path, name: Str, definition: Str) {
  column = schema.parse_column(definition)
  var writer = database.writer(path)
  writer.change_table(name, (edit table, edit _file) => table.add_column(column))
  Console.print("added {column.name} to {name}")
}

pub fn drop(path: Path, name: Str) {
  var writer = database.writer(path)
  writer.drop_table(name)
  Console.print("dropped {name}")
}

pub fn tables(path: Path) {
  for table in database.load(path).tables {
    definitions = table.columns.map(column => "{column.name}:{column.kind.name}")
    Console.print("{table.name} {definitions.join(" ")}")
  }
}

pub fn insert(path: Path, name: Str, source: Path?) {
  var writer = database.writer(path)
  inserted = writer.change_table(name, (edit table, edit file) => {
    var packer = Packer.after(file, table.pages), recorder = Recorder(table, file)
    csv_rows.read_rows(io.reader_or_stdin(source), table.columns, row => {
      packer.add(edit file, row)
      recorder.add(edit file, () => :inserted(row))
    })

    // With no new rows, finishing would still replace the last page.
    if recorder.count == 0 { return 0 }
    recorder.finish(edit table, packer.finish(edit file), edit file)
  })

  Console.print("inserted {reports.counted(inserted, "row")}")
}

fn parse_filter(filter: Str?, table: Table) -> Condition {
  if filter is some(text) {
    parser.parse_condition(text, table.columns)
  } else {
    conditions.every_row()
  }
}

pub fn select(path: Path, name: Str, filter: Str?) {
  snapshot = database.snapshot(path, name)
  condition = parse_filter(filter, snapshot.table)
  io.with_stdout(print => {
    print(csv_rows.header_line(snapshot.table.columns))
    snapshot.each_row(row => if condition.matches(row) { print(csv_rows.row_line(row)) })
  })
}

pub fn update(path: Path, name: Str, assignments: Str, filter: Str?) {
  var writer = database.writer(path)
  updated = writer.change_table(name, (edit table, edit file) => {
    rewrite = rewrites.Rewrite.update(parser.parse_assignments(assignments, table.columns))
    rewrites.apply(edit table, edit file, parse_filter(filter, table), rewrite)
  })

  Console.print("updated {reports.counted(updated, "row")}")
}

pub fn delete(path: Path, name: Str, filter: Str?) {
  var writer = database.writer(path)
  deleted = writer.change_table(name, (edit table, edit file) => {
    rewrites.apply(edit table, edit file, parse_filter(filter, table), :delete)
  })

  Console.print("deleted {reports.counted(deleted, "row")}")
}

pub fn list_edits(path: Path, name: Str) {
  Snapshot { table, file } = database.snapshot(path, name)
  io.with_stdout(print => {
    print("edit,{csv_rows.header_line(table.columns)}")
    kept_edits.each_kept(table, file, kept => print(match kept {
      :inserted(row) => "inserted,{csv_rows.row_line(row)}"
      :deleted(row) => "deleted,{csv_rows.row_line(row)}"
      :changed(before, after) =>
        "before,{csv_rows.row_line(before)}after,{csv_rows.row_line(after)}"
    }))
  })
}

// The options of analyze. The table keeps them for its later samples.
pub data Sampling {
  rows: Positive?,     // how many rows to sample (at first 30000)
  common: Size?,       // how many common values to keep (at first 100)
  buckets: Positive?,  // how many range buckets to make (at first 100)
  pairs: Size?,        // how many related pairs of columns to keep (at first 30)
  edit_limit: Size?,   // how many of the edits since the sample to keep (at first 3000)
}

pub Sampling is cli.Cli { edit_limit as "--edits" }

fn Sampling.applied_to(self, take settings: Settings) -> Settings {
  settings.sample_rows = @rows else settings.sample_rows
  settings.detail.common = @common else settings.detail.common
  settings.detail.buckets = @buckets else settings.detail.buckets
  settings.pairs = @pairs else settings.pairs
  settings.edit_limit = @edit_limit else settings.edit_limit
  settings
}

pub fn analyze(path: Path, name: Str, chosen: Sampling) {
  var writer = database.writer(path)
  settings = chosen.applied_to(writer.catalog.table(name).settings)
  coverage = writer.sample_table(name, settings)
  Console.print("{name}: {reports.sample_size(coverage)}")
}

pub fn stats(path: Path, name: Str, column_name: Str?) {
  Snapshot { table, file } = database.snapshot(path, name)
  column = column_name.map(each => schema.find_column(table.columns, each))
  known = statistics.load(table, file)
  var report = reports.freshness(table, known)
  if known is some(found) {
    report += "\n"
    report += match column {
      some(index) => reports.column_detail(found.columns[index])
      none => reports.overview(table, found)
    }
  }

  io.write_stdout(report)
}

spec fn rows_counted() -> Int { explanations.Explanation.count.calls.size }

fn count_rows(edit explanation: explanations.Explanation, snapshot: Snapshot) {
  claim if succeeds {
    rows_counted() == snapshot.table.pages.sum(page => page.rows)
  }

  for done, page in snapshot.table.pages {
    invariant rows_counted() == snapshot.table.pages[..done].sum(each => each.rows)

    for row in page.read_rows(snapshot.file, snapshot.table.width()) { explanation.count(row) }
  }
}

pub fn explain(path: Path, name: Str, condition: Str) {
  // Rule 3, against the rows that were just read, and not the size that the statistics remember.
  claim before explanations.step_line(_, estimated, _, _) { 0 <= estimated <= rows_counted() }
  claim before explanations.independence_remark(estimated) { 0 <= estimated <= rows_counted() }

  // Each estimate is a fraction of all those rows, which is also the size in the heading, or else
  // starts from a fraction of the rows at the sample.
  claim before estimates.Estimate.rows(_, rows) { rows == rows_counted() }
  claim before fractions.Fraction.of_rows(_, rows) {
    rows == rows_counted()
      or last corrections.corrector_for(_, _) returned some(used) and rows == used.rows_then
  }

  claim before reports.freshness(shown, _) { shown.pages.sum(page => page.rows) == rows_counted() }

  snapshot = database.snapshot(path, name)
  table = snapshot.table
  known = statistics.load(table, snapshot.file)
  estimate = estimates.estimate(parser.parse_condition(condition, table.columns), known)
  var explanation = explanations.of_estimate(estimate)
  count_rows(edit explanation, snapshot)
  corrector = corrections.corrector_for(table, known)
  if corrector is not none {
    kept_edits.each_kept(table, snapshot.file, kept => explanation.count_edit(kept))
  }

  io.write_stdout(
    "{reports.freshness(table, known)}\n{explanation.text(table.columns, table.rows(), corrector)}"
  )
}

pub fn status(path: Path, threshold_percent: Size) {
  io.write_stdout(reports.status(database.load(path), threshold_percent))
}

spec fn has_write_failed() -> Bool {
  table_files.create failed
    or table_files.WritableFile.append failed
    or table_files.WritableFile.sync failed
    or database.Writer.commit failed
}

fn resample(edit writer: database.Writer, name: Str) -> Coverage {
  claim before database.Writer.sample_table(_, sampled, _) { sampled == name }
  claim if succeeds {
    statistics.renew returned _ and database.Writer.sample_table returned _
  }

  // A disk error ends the whole refresh, so only a write may give one.
  claim if fails io.Error(_) { has_write_failed() }

  // It's safe to go on after a damaged table, since the saved catalog is still the writer's.
  claim if fails Problem.damaged(_) { database.Writer.commit never called }

  writer.sample_table(name)
}

spec fn tables_refreshed() -> Int { resample.calls.count(call => call.result is not none) }

// The lock is held throughout, so no edit can put the queue out of date.
pub fn refresh(path: Path, threshold_percent: Size, limit: Size?) {
  // Rule 4: it asks which of this database's tables are due, and takes them in that order.
  claim before schedule.due(listed, percent) {
    percent == threshold_percent
      and any database.writer(_) returned opened { identical(listed, opened.catalog.tables[..]) }
  }

  claim before resample(_, name) {
    last schedule.due returned queued and queued.get(resample.calls.size)?.name == name
  }

  // It keeps to its limit, and nothing else stops it early, not even a damaged table.
  claim before resample(_, _) { limit is not some(most) or tables_refreshed() < most }
  claim if succeeds or (fails Problem.damaged(_) and schedule.due called) {
    last schedule.due returned queued
      and (resample.calls.size == queued.size or limit is some(most) and tables_refreshed() == most)
  }

  claim if succeeds { resample never failed }

  var writer = database.writer(path), refreshed = 0, unreadable = 0
  due = schedule.due(writer.catalog.tables, threshold_percent)
  if due.is_empty() { Console.print("no table is due") }
  for turn, entry in due {
    invariant resample.calls.size == turn and tables_refreshed() == refreshed
    invariant limit is not some(most) or refreshed <= most
    invariant unreadable >= 0 and (unreadable > 0 or resample never failed)

    if refreshed == limit { break }

    // A damaged table stays at the head of the queue, and mustn't keep the others from their turn.
    coverage = resample(edit writer, entry.name) catch Problem.damaged(why) {
      io.print_error("statcat: {entry.name}: {why}")
      unreadable += 1
      continue
    }

    refreshed += 1
    Console.print("{entry.name}: {reports.sample_size(coverage)}")
  }

  if unreadable > 0 {
    fail Problem.damaged("{reports.counted(unreadable, "table")} couldn't be sampled")
  }
}
