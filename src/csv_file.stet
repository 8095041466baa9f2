// A new design from a CSV file, whose first row has the columns' names.
import csv
import unicode
import ./columns { Row }
import ./design { Design, one_line }

pub data Invalid { reason: Text }

const ending = ".csv"

// Returns the name for the design that starts from this file, or none if it isn't a CSV file's.
pub fn design_name(name: Str) -> Text? {
  if not name.lower_ascii().ends_with(ending) { return none }
  "{name[..name.size - ending.size]}.json"
}

// Makes of each cell what pasting it would.
fn tidied(cells: [Text]) -> Row { cells.map(cell => copy unicode.trim(one_line(cell))) }

fn design_from(text: Str) -> Design {
  var reader = csv.reader(text, ',')
  if not reader.next() { fail Invalid { reason: "It has no column names." } }
  names = tidied(reader.row)

  var rows = List<Row>()
  while reader.next() {
    if reader.row.size != names.size {
      fail Invalid {
        reason: "The row on line {reader.line} has {reader.row.size.with_noun("value", "values")}, "
          + "for {names.size.with_noun("column", "columns")}.",
      }
    }

    rows.push(tidied(reader.row))
  }

  Design.new(names, rows)
}

pub fn decode(contents: [u8]) -> Design fails Invalid {
  text = contents.utf8() else fail Invalid { reason: "It isn't UTF-8." }
  design_from(text) catch e {
    fail match e {
      Invalid(invalid) => invalid
      csv.ParseError(error) => Invalid { reason: "On line {error.line}, {error.kind.message()}." }
      design.Refusal(refusal) => Invalid { reason: refusal.message }
    }
  }
}
