// What the database knows about its tables. The catalog is saved whole, so a table's pages, its
// edit count, its kept edits and its statistics always change together.
import bytes { Bytes }
import ./column_statistics { Detail }
import ./frequencies { Positive }
import ./pages { Page }
import ./problems { Problem }
import ./schema { Column }
import ./table_files { Block }

// How a table is sampled.
pub data Settings {
  sample_rows: Positive = 30_000,
  detail: Detail = Detail {},
  pairs: Size = 30,         // How many related pairs of columns get joint statistics.
  edit_limit: Size = 3000,  // How many of the edits since a sample are kept.
}

// The limit and `Table.edit_count` are stored under the name that they both once had.
pub Settings is Bytes { edit_limit as "edits" }

pub data LastSample {
  number: Positive,  // A table's first sample is number 1.
  table_rows: Size,
  statistics: Block,
  edit_log: List<Page>? = none,  // None if the sample was taken before edits were kept.
}

pub type Table {
  pub readonly name: Text,
  pub readonly columns: List<Column>,
  pub readonly file_number: Int,
  pub readonly file_end: Size = 0,  // Where the file's committed blocks end.
  pub readonly pages: List<Page> = [],
  pub readonly edit_count: Size = 0,  // Rows inserted, changed or deleted since the last sample.
  pub readonly last_sample: LastSample? = none,
  pub settings: Settings = Settings {},
}
  // Rule 5: only new statistics lower the edit count.
  claim every method except [record_statistics] { @edit_count >= old @edit_count }
  // Nor does anything else change which sample the table has, or the base of its changed share.
  claim every method except [record_statistics] {
    @last_sample?.number == (old @last_sample)?.number
      and @last_sample?.table_rows == (old @last_sample)?.table_rows
  }

pub Table is Bytes { edit_count as "edits" }

pub fn Table.rows(self) -> Size { @pages.sum(page => page.rows) }

pub fn Table.width(self) -> Size { @columns.size }

pub fn Table.samples_taken(self) -> Int { @last_sample?.number else 0 }

// The pages that hold the edits that have been kept since the last sample.
pub fn Table.edit_log(self) -> List<Page> { @last_sample?.edit_log else [] }

// The setting only changes along with a new sample, so this is the same for all of a log's life.
pub fn Table.edit_limit(self) -> Size {
  if @last_sample?.edit_log is none { 0 } else { @settings.edit_limit }
}

pub fn Table.edits_kept(self) -> Size { min(@edit_count, @edit_limit()) }

// Nothing that's stored is written again. Rows, kept edits and statistics are widened when read.
pub fn Table.add_column(edit self, take column: Column) {
  claim succeeds == every had in old @columns { had.name != (old column).name }
  claim identical(@columns, if succeeds { old @columns + [old column] } else { old @columns })

  // Rule 10, and it's neither an edit nor a sample: all else about the table is as it was.
  claim identical(self, Table { ..old self, columns: @columns })

  if @columns.any(each => each.name == column.name) {
    fail Problem.refused("{@name} already has a column named {column.name}")
  }

  @columns.push(column)
}

pub fn Table.record_edit_log(edit self, take pages: List<Page>) {
  if edit @last_sample is some(last) and last.edit_log is not none { last.edit_log = pages }
}

// Gives the table the pages that came from editing `count` rows.
pub fn Table.record_edits(edit self, take pages: List<Page>, count: Size) {
  claim @edit_count == old @edit_count + count

  @pages = pages
  @edit_count += count
}

// Gives the table statistics of the rows that it has now.
pub fn Table.record_statistics(edit self, statistics: Block) {
  claim @edit_count == 0 and @samples_taken() == (old self).samples_taken() + 1
  claim @last_sample is some(last) and last.table_rows == @rows() and last.statistics == statistics

  // Rule 8: the old edits are discarded, and new ones will be kept.
  claim @edit_log().is_empty() and @edit_limit() == (old self).settings.edit_limit

  number = @samples_taken() + 1
  @last_sample = LastSample { number, table_rows: @rows(), statistics, edit_log: some([]) }
  @edit_count = 0
}

pub fn Table.record_file_end(edit self, end: Size) { @file_end = end }

// The bytes of its file that the table still uses.
pub fn Table.live_bytes(self) -> Size {
  @pages.sum(page => page.block.size)
    + @edit_log().sum(page => page.block.size)
    + (@last_sample?.statistics.size else 0)
}

// Points the table at copies of its rows, its statistics and its kept edits in another file.
pub fn Table.record_move(
  edit self,
  file_number: Int,
  take pages: List<Page>,
  statistics: Block?,
  take edit_log: List<Page>,
) {
  @file_number = file_number
  @pages = pages
  @record_edit_log(edit_log)
  if edit @last_sample is some(last) {
    last.statistics = statistics else panic("the statistics were copied too")
  }
}

// The oldest table comes first, which is how equal shares are told apart.
pub type Catalog { pub readonly tables: List<Table> = [], next_file_number: Int = 1 }
  claim every method { @next_file_number >= old @next_file_number }

pub Catalog is Bytes { is_saved = true }

pub fn Catalog.empty() -> Catalog { Catalog {} }

fn Catalog.position(self, name: Str) -> Size {
  @tables.find_where(table => table.name == name)
    else fail Problem.refused("there's no table named {name}")
}

pub fn Catalog.table(self, name: Str) -> Table { @tables[@position(name)] }

// Replaces the table that has the same name.
pub fn Catalog.put(edit self, take table: Table) {
  position = @position(table.name)
  @tables[position] = table
}

// A number is never committed twice, so a reader can't open another table's file by mistake.
pub fn Catalog.new_file_number(edit self) -> Int {
  claim old @next_file_number <= result < @next_file_number

  @next_file_number += 1
  @next_file_number - 1
}

pub fn Catalog.create(edit self, name: Str, columns: [Column]) -> Table {
  claim if succeeds { identical(@tables, old @tables + [result]) }

  schema.check_name(name)
  if @tables.any(table => table.name == name) {
    fail Problem.refused("there's already a table named {name}")
  }

  table = Table { name, columns, file_number: @new_file_number() }
  @tables.push(table)
  table
}

pub fn Catalog.drop(edit self, name: Str) {
  claim if succeeds {
    (old @tables).find_where(table => table.name == name) is some(at)
      and identical(@tables, (old @tables).without(at))
  }

  _ = @tables.remove(@position(name))
}

// Rule 5, as every commit checks it: until a table has a newer sample, its edit count rises by at
// least the edits that its pages show.
pub fn keeps_edit_counts(was: Catalog, now: Catalog) -> Bool {
  positions = Map.of_pairs(List.filled_by(was.tables.size, at => (was.tables[at].name[..], at)))
  now.tables.all(after => {
    before = was.tables[positions.get(after.name) else return after.edit_count >= after.rows()]
    if after.last_sample is some(last) and last.number > before.samples_taken() {
      after.edit_count >= (after.rows() - last.table_rows).abs()
    } else {
      after.edit_count - before.edit_count >= least_edits(before, after)
    }
  })
}

// An update leaves the number of rows alone, but can't change a row without replacing its page. So
// a page may only be replaced for an edit. A move replaces them all, and may be due to just one.
fn least_edits(before: Table, after: Table) -> Int {
  added_or_removed = (after.rows() - before.rows()).abs()
  if after.file_number != before.file_number { return max(added_or_removed, 1) }
  if after.pages == before.pages { return 0 }

  kept = Set.of(after.pages.map(page => page.block.at))
  max(added_or_removed, before.pages.count(page => not kept.has(page.block.at)))
}
