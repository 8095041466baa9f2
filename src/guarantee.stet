// Tells a split that the rules make safe from one that only happens to suit the sample.
//
// The method is known as the chase. Imagine any row of the rejoin, and for each table a row of some
// sample that supplied its piece. The rules force some of those rows' other cells to be equal. The
// split is safe just if that turns one of them into the rejoined row itself.
import ./columns { Columns, Row }
import ./rules { Rule }

// Stands for the rejoined row's value in any column. It sorts before every other value.
const wanted = ""

fn suppliers(width: Size, tables: [Columns]) -> List<Row> {
  List.filled_by(tables.size, at => {
    List.filled_by(width, column => if tables[at].has(column) { copy wanted } else { "{at}" })
  })
}

// Mends one conflict by making its two values one, and returns false if there was none.
fn mend_one_conflict(edit rows: List<Row>, rules: [Rule]) -> Bool {
  for rule in rules {
    conflict = rule.find_conflict(rows) else continue
    values = [rows[conflict.first][rule.decided], rows[conflict.second][rule.decided]].sorted()
    for edit row in rows {
      if row[rule.decided] == values[1] { row[rule.decided] = values[0] }
    }

    return true
  }

  false
}

fn chase(width: Size, tables: [Columns], rules: [Rule]) -> List<Row> {
  var rows = suppliers(width, tables)
  while mend_one_conflict(edit rows, rules) {}
  rows
}

// Whether the tables rejoin without a false row for every sample that fits the rules.
pub fn is_guaranteed(width: Size, tables: [Columns], rules: [Rule]) -> Bool {
  chase(width, tables, rules).any(row => row.all(value => value == wanted))
}
