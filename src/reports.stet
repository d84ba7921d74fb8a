// Statistics, as text for people.
import unicode
import ./catalog { Catalog, Table }
import ./column_statistics { ColumnStatistics, Span }
import ./frequencies { Coverage }
import ./relations { Relation }
import ./schedule
import ./schema { Column }
import ./statistics { Statistics }

pub fn counted(count: Int, noun: Str) -> Text {
  "{count.with_commas()} {noun}{if count == 1 { "" } else { "s" }}"
}

pub fn percent(part: Int, whole: Int) -> Text { "{(100.0 * F64(part) / F64(whole)).to_fixed(1)}%" }

pub fn sample_size(coverage: Coverage) -> Text {
  "sampled {coverage.sampled.with_commas()} of {counted(coverage.table_rows, "row")}"
}

// Lines up the rows under their headings. The first `labels` columns are text, and the rest are
// numbers.
pub fn columns_of(headings: [Text], rows: [List<Text>], labels: Size) -> Text {
  alignments =
    List.filled_by(headings.size, index => if index < labels { unicode.Align.left } else { :right })
  unicode.format_table([copy headings] + rows, alignments)
}

pub fn status(catalog: Catalog, threshold_percent: Size) -> Text {
  rows = schedule.queue(catalog.tables).map(entry => {
    table = catalog.tables[entry.position]
    line: List<Text> = [
      entry.name,
      if entry.is_due(threshold_percent) { "due" } else { "ok" },
      table.rows().with_commas(),
      table.last_sample?.table_rows.with_commas() else "never",
      table.edit_count.with_commas(),
      if entry.share.base == 0 { "all" } else { percent(entry.share.edit_count, entry.share.base) },
    ]

    line
  })

  columns_of(["table", "state", "rows", "when sampled", "edits", "changed"], rows, 2)
}

// How old the statistics are.
pub fn freshness(table: Table, known: Statistics?) -> Text {
  history = if known is some(found) {
    "{sample_size(found.coverage)}, {counted(table.edit_count, "edit")} ago"
  } else {
    "never sampled"
  }

  "{table.name}: {counted(table.rows(), "row")}; {history}\n"
}

pub fn overview(table: Table, known: Statistics) -> Text {
  columns = column_overview(table, known)
  if known.joints.is_empty() { columns } else { "{columns}\n{joint_overview(table, known)}" }
}

pub fn relation_text(relation: Relation, columns: [Column]) -> Text {
  (predictor, predicted) = (columns[relation.predictor].name, columns[relation.predicted].name)
  match relation.basis {
    :values => "{predictor} predicts {predicted}"
    :ranges => "{predictor} moves with {predicted}"
  }
}

fn joint_overview(table: Table, known: Statistics) -> Text {
  var rows = List<List<Text>>()
  for joint in known.joints {
    rows.push([
      relation_text(joint.relation, table.columns),
      "{(100.0 * joint.relation.strength).to_fixed(0)}%",
      joint.common.sum(each => each.rows).with_commas(),
      joint.buckets.sum(each => each.rows).with_commas(),
      joint.sampled.with_commas(),
    ])
  }

  columns_of(["related columns", "strength", "common", "+ in buckets", "= sampled"], rows, 1)
}

fn column_overview(table: Table, known: Statistics) -> Text {
  var rows = List<List<Text>>()
  for index, column in known.columns {
    counts = [
      column.missing,
      column.common.sum(each => each.rows),
      column.buckets.sum(each => each.rows),
      column.sampled,
      column.distinct,
    ]

    rows.push([copy table.columns[index].name] + counts.map(count => count.with_commas()))
  }

  columns_of(["column", "missing", "+ common", "+ in buckets", "= sampled", "distinct"], rows, 1)
}

pub fn column_detail(column: ColumnStatistics) -> Text {
  var rows: List<List<Text>> = [["missing", "", column.missing.with_commas()]]
  for each in column.common {
    rows.push(["common", each.item.literal(), each.rows.with_commas()])
  }

  for each in column.buckets {
    rows.push([
      "bucket",
      span_text(each.span),
      each.rows.with_commas(),
      each.span.distinct.with_commas(),
    ])
  }

  rows.push(["total", "", column.sampled.with_commas(), column.distinct.with_commas()])
  columns_of(["kind", "values", "sampled", "distinct"], rows, 2)
}

fn span_text(span: Span) -> Text {
  if span.low == span.high {
    span.low.literal()
  } else {
    "{span.low.literal()} to {span.high.literal()}"
  }
}
