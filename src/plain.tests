// Plain, slow versions of the spec's terms, for designs of five columns. They call none of the
// program's code.
import ./columns { Columns, Row }
import ./design { Design }
import ./repeats { Cell }
import ./rules { Rule }
import ./samples { columns_of, width }

pub fn plainly_fits(rule: Rule, rows: [Row]) -> Bool {
  rows.all(a => rows.all(b => {
    rule.given.any(column => a[column] != b[column]) or a[rule.decided] == b[rule.decided]
  }))
}

// The first row that contradicts an earlier one, after the first that it contradicts.
pub fn plain_conflict(rule: Rule, rows: [Row]) -> (Size, Size)? {
  for second, row in rows {
    if rows[..second].find_where(it => not plainly_fits(rule, [it, row])) is some(first) {
      return (first, second)
    }
  }

  none
}

// Two rows that agree just in the columns of `mask`.
pub fn pair_agreeing_in(mask: Int) -> List<Row> {
  [31, mask].map(bits => List.filled_by(width, column => "{(bits >> column) & 1}"))
}

// The rules imply another if no two rows fit them and contradict it.
pub fn plainly_implies(rules: [Rule], implied: Rule) -> Bool {
  for mask in 0..32 {
    pair = pair_agreeing_in(mask)
    if rules.all(rule => plainly_fits(rule, pair)) and not plainly_fits(implied, pair) {
      return false
    }
  }

  true
}

// The confirmed rules that aren't broken.
pub fn plain_rules_in_use(design: Design) -> List<Rule> {
  design.confirmed.filter(rule => plainly_fits(rule, design.rows))
}

// A row as a table has it, with none in the columns that the table lacks.
pub type Piece = List<Text?>

pub fn piece_of(row: [Text], table: [Size]) -> Piece {
  List.filled_by(row.size, at => if table.has(at) { copy row[at] } else { none })
}

pub fn sample_pieces(design: Design) -> List<Piece> {
  design.rows.map(row => piece_of(row, columns_of(31)))
}

// The distinct rows of each table.
pub fn split_pieces(rows: [Row], tables: [Columns]) -> List<List<Piece>> {
  tables.map(table => Set.of(rows.map(row => piece_of(row, table))).keys())
}

pub fn plainly_share(a: Piece, b: Piece, column: Size, rules: [Rule]) -> Bool {
  given = columns_of(31).filter(at => at != column and a[at] is not none and a[at] == b[at])
  a[column] is not none
    and b[column] is not none
    and plainly_implies(rules, Rule { given, decided: column })
}

// Each repeat, with the same column's cell in the first row that shares its fact.
pub fn plain_repeats(tables: [List<Piece>], rules: [Rule]) -> Map<Cell, Cell> {
  var found = Map<Cell, Cell>(), earlier = List<(Size, Size)>()
  for table, pieces in tables {
    for row, piece in pieces {
      for column in 0..width {
        first = earlier.first_where(it => plainly_share(tables[it.0][it.1], piece, column, rules))
          else continue
        found[Cell { table, row, column }] = Cell { table: first.0, row: first.1, column }
      }

      earlier.push((table, row))
    }
  }

  found
}

// A row of a table as it's drawn, with a * before each repeat.
pub fn marked_line(piece: Piece, table: Size, row: Size, found: Map<Cell, Cell>) -> Text {
  columns_of(31)
    .filter_map(column => {
      (if found.has(Cell { table, row, column }) { "*" } else { "" }) + try piece[column]
    })
    .join(" ")
}

// Tries every row that could be made of three values, and keeps those whose pieces are all stored.
pub fn plain_join(rows: [Row], tables: [Columns]) -> Set<Row> {
  var joined = Set<Row>()
  for number in 0..243 {
    row: Row = List.filled_by(width, column => "{number / 3.pow(column) % 3}")
    if tables.all(table => rows.any(source => table.all(at => source[at] == row[at]))) {
      joined.add(row)
    }
  }

  joined
}
