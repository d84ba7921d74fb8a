// A table's statistics, and how they're renewed and stored.
import bytes { Bytes }
import random
import ./catalog { LastSample, Settings, Table }
import ./column_statistics { ColumnStatistics }
import ./frequencies { Coverage }
import ./joint_statistics { JointStatistics, Pair }
import ./relations
import ./sampling
import ./table_files { TableFile, WritableFile }
import ./values { Row }

pub data Statistics {
  coverage: Coverage,
  columns: List<ColumnStatistics>,
  joints: List<JointStatistics>,  // The most strongly related pair comes first.
}

pub Statistics is Bytes { is_saved = true }

// A column that was added after the sample was missing from every sampled row, and so is related to
// no other.
fn Statistics.widen(edit self, width: Size) {
  claim @columns.size == max(old @columns.size, width)
  claim identical(self, Statistics { ..old self, columns: @columns })
  claim identical(@columns[..old @columns.size], old @columns[..])

  // Rule 1: an added column counts the same sampled rows as the others.
  claim every at in old @columns.size..@columns.size {
    @columns[at].sampled == @coverage.sampled and @columns[at].missing == @coverage.sampled
  }

  @columns.grow_to(width, column_statistics.all_missing(@coverage.sampled))
}

// Works out the statistics of a table that has `table_rows` rows, from a sample of them.
pub fn of_sample(sample: [Row], width: Size, table_rows: Size, settings: Settings) -> Statistics {
  claim every column in result.columns { column.sampled == sample.size }
  claim every joint in result.joints { joint.sampled == sample.size }
  claim result.columns.size == width
  claim result.coverage.sampled == sample.size and result.coverage.table_rows == table_rows

  // The strongest of the related pairs are kept, as many as the settings allow.
  claim result.joints.size <= settings.pairs
  claim if settings.pairs > 0 {
    last relations.learn(_) returned found
      and result.joints.size == min(settings.pairs, found.size)
      and every at, joint in result.joints { identical(joint.relation, found[at]) }
  }

  // With no pairs to keep, no work is done on any two columns.
  claim if settings.pairs == 0 {
    relations.learn never called and joint_statistics.summarize never called
  }

  coverage = Coverage { sampled: sample.size, table_rows }
  cells = List.filled_by(width, column => sample.map(row => copy row.cells[column]))
  columns = cells.map(column => column_statistics.summarize(column, coverage, settings.detail))
  if settings.pairs == 0 { return Statistics { coverage, columns, joints: [] } }

  related = relations.learn(cells)
  joints = related.first_items(settings.pairs).map(relation => {
    pairs = sample.map(row => Pair {
      first: row.cells[relation.predictor],
      second: row.cells[relation.predicted],
    })

    joint_statistics.summarize(relation, pairs, coverage, settings.detail)
  })

  Statistics { coverage, columns, joints }
}

// Samples the table, and points it at the new statistics. The old ones stay in the file, for
// readers that have started and in case this is never committed.
pub fn renew(edit table: Table, edit file: WritableFile) -> Coverage {
  // No two samples of a table have the same seed, but the same history gives the same statistics.
  claim before random.new(seed) { seed == (old table).samples_taken() }
  claim if succeeds { table.samples_taken() == (old table).samples_taken() + 1 }

  // The statistics are made with the table's own settings.
  claim before of_sample(_, _, _, settings) { settings == (old table).settings }

  var rng = random.new(table.samples_taken())
  sample =
    sampling.draw(file.contents, table.pages, table.width(), table.settings.sample_rows, edit rng)
  fresh = of_sample(sample, table.width(), table.rows(), table.settings)
  table.record_statistics(file.append(bytes.encode(fresh)))
  fresh.coverage
}

// Returns none if the table has never been sampled.
pub fn load(table: Table, file: TableFile) -> Statistics? {
  // Rule 5: statistics that can't be read are an error, and never pass for none.
  claim if succeeds { (result is none) == (table.last_sample is none) }

  block = try table.last_sample?.statistics
  var known = bytes.try_decode<Statistics>(file.read(block)) else fail file.damage_at(block)
  known.widen(table.width())
  known
}
