// Rows as CSV. An empty cell is a missing value, and "" is an empty text.
import csv
import io
import system
import ./problems { Problem }
import ./schema { Column }
import ./values { Row, Value }

// Passes each row of the input to `handle`. The first line names the columns, in any order, and
// those that it leaves out are missing.
pub fn read_rows<E>(take input: io.Reader, columns: [Column], handle: fn(Row) fails E) {
  var reader = csv.line_reader(','), nulls = List<Bool>(), header: List<Size>? = none
  reader.max_row_bytes = system.no_limit
  loop {
    line = input.read_until('\n')

    // The CSV reader skips blank lines, but that's how a lone column's missing value is written.
    is_blank = line is some(text) and (text.is_empty() or text == "\r".bytes)
    is_missing_value = is_blank and header is some([_]) and not reader.is_mid_row()
    if is_missing_value { handle(empty_row(columns)) }

    step = if line is some(text) { reader.add_line(concat([text, "\n"])) } else { reader.end() }
    match step {
      :need_input => {}
      :invalid(reason) => fail Problem.refused("line {reader.error_line()}: {reason.message()}")
      :row => if header is some(positions) {
        reader.find_nulls(edit nulls)
        row = parse_row(columns, positions, reader.row, nulls) catch Problem.refused(why) {
          fail Problem.refused("line {reader.line}: {why}")
        }

        handle(row)
      } else {
        header = parse_header(columns, reader.row)
      }
    }

    if line is none { break }
  }

  if header is none { fail Problem.refused("the input has no header line") }
}

// Returns where each of the named columns is in a row.
fn parse_header(columns: [Column], names: [Text]) -> List<Size> {
  var positions = List<Size>()
  for name in names {
    position = schema.find_column(columns, name)
    if positions.has(position) { fail Problem.refused("the header names {name} twice") }
    positions.push(position)
  }

  positions
}

fn empty_row(columns: [Column]) -> Row { Row { cells: List.filled(columns.size, none) } }

fn parse_row(columns: [Column], positions: [Size], cells: [Text], nulls: [Bool]) -> Row {
  if cells.size != positions.size {
    fail Problem.refused("expected {positions.size.with_noun("cell", "cells")}, not {cells.size}")
  }

  var row = empty_row(columns)
  for index, position in positions {
    // Some programs quote every cell, so "" is missing too where it can't be a text.
    is_missing = nulls[index] or (columns[position].kind is :int and cells[index].is_empty())
    if not is_missing {
      row.cells[position] = values.parse(columns[position], cells[index])
    }
  }

  row
}

pub fn header_line(columns: [Column]) -> Text { "{columns.map(column => column.name).join(",")}\n" }

pub fn row_line(row: Row) -> Text {
  var line = ""
  texts = row.cells.map(cell => cell?.plain_text() else "")
  csv.add_row_with_nulls(edit line, texts, row.cells.map(cell => cell is none), ',')
  line
}
