// A new design from a CSV file, whose first row has the columns' names.
import csv
import system
import unicode
import ./columns { Row }
import ./design { Design, one_line }

pub data Invalid { reason: Text }

const ending = ".csv"

// Returns the name for the design that starts from this file, or none if it isn't a CSV file's.
pub fn design_name(name: Str) -> Text? {
  if not name.lower_ascii().ends_with(ending) { return none }
  "{name[..name.size - ending.size]}.json"
}

// Makes of each cell what pasting it would.
fn tidied(cells: [Text]) -> Row { cells.map(cell => copy unicode.trim(one_line(cell))) }

// The cells of each row, by the library's definition of CSV.
spec fn cells_in(text: [u8]) -> List<List<List<u8>>> {
  csv.table_of(csv.without_bom(text, true), ',')
}

// The text is standard CSV from start to end, and its rows are all as long as the first.
spec fn is_even_table(text: [u8]) -> Bool {
  csv.is_table(csv.without_bom(text, true), ',', system.no_limit)
    and every cells in cells_in(text) { cells.size == cells_in(text)[0].size }
}

// Returns every row as it's written, or fails at the first bad one.
fn rows_in(text: Str) -> List<Row> {
  claim succeeds == is_even_table(text)
  claim if succeeds { csv.has_same_cells(result, cells_in(text)) }

  var reader = csv.reader(text, ','), rows = List<Row>()
  while reader.next() {
    invariant csv.has_same_cells(rows, cells_in(text)[..rows.size])
    invariant csv.table_of(reader.remaining(), ',') == cells_in(text)[rows.size..]
    invariant csv.is_table(reader.remaining(), ',', system.no_limit)
      == csv.is_table(csv.without_bom(text, true), ',', system.no_limit)
    invariant every row in rows { row.size == rows[0].size }

    if rows.first() is some(names) and reader.row.size != names.size {
      fail Invalid {
        reason: "The row on line {reader.line} has {reader.row.size.with_noun("value", "values")}, "
          + "for {names.size.with_noun("column", "columns")}.",
      }
    }

    rows.push(reader.row)
  }

  rows
}

fn design_from(text: Str) -> Design {
  rows = rows_in(text).map(row => tidied(row))
  names = rows.first() else fail Invalid { reason: "It has no column names." }
  Design.new(names, copy rows[1..])
}

pub fn decode(contents: [u8]) -> Design fails Invalid {
  claim if succeeds {
    contents.utf8() is some(text)
      and [result.names] + result.rows == rows_in(text).map(row => tidied(row))
  }

  // A file is never opened in part.
  claim if succeeds {
    is_even_table(contents) and result.rows.size + 1 == cells_in(contents).size
  }

  claim if succeeds { result.confirmed.is_empty() and result.split.is_empty() }

  text = contents.utf8() else fail Invalid { reason: "It isn't UTF-8." }
  design_from(text) catch e {
    fail match e {
      Invalid(invalid) => invalid
      csv.ParseError(error) => Invalid { reason: "On line {error.line}, {error.kind.message()}." }
      design.Refusal(refusal) => Invalid { reason: refusal.message }
    }
  }
}
