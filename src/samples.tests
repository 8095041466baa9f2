// Small samples for tests, and plain versions of the spec's terms. The plain versions call none
// of the program's code.
import ./columns { Columns, Row }
import ./design { Design }
import ./repeats { Cell }
import ./rules { Rule }

pub const width = 5

// With only three values, generated rows often agree.
pub type Value = Int where 0 <= it <= 2
pub type SmallRow = [Value; 5]

// A set of columns that isn't empty, with a bit for each.
pub type Mask = Int where 1 <= it <= 31
pub type Position = Int where 0 <= it <= 4
pub data SmallRule { given: Mask, decided: Position }

// These fit on a screen.
pub type FewRows = List<SmallRow> where it.size <= 6
pub type FewRules = List<SmallRule> where it.size <= 6
pub type FewMasks = List<Mask> where it.size <= 5

pub fn rows_of(small: [SmallRow]) -> List<Row> { small.map(row => row.map(value => "{value}")) }

pub fn columns_of(mask: Int) -> Columns {
  var columns = Columns()
  for column in 0..width {
    if (mask >> column) & 1 == 1 { columns.push(column) }
  }

  columns
}

pub fn rule(given: Columns, decided: Size) -> Rule { Rule { given, decided } }

pub fn rule_of(small: SmallRule) -> Rule {
  Rule { given: columns_of(small.given), decided: small.decided }
}

// Confirms each rule that can be, whether or not the rows keep it.
pub fn design_of(small: [SmallRow], picks: [SmallRule]) -> Design {
  var design = Design.new(["a", "b", "c", "d", "e"], rows_of(small))
  for pick in picks {
    design.confirm(rule_of(pick)) catch :decides_itself {}
  }

  design
}

// Reads rows such as "a 1, b 2".
pub fn parse_rows(text: Str) -> List<Row> {
  text.split(',').map(line => line.words().map(word => "{word}"))
}

pub fn plainly_fits(rule: Rule, rows: [Row]) -> Bool {
  rows.all(a => rows.all(b => {
    rule.given.any(column => a[column] != b[column]) or a[rule.decided] == b[rule.decided]
  }))
}

// The first row that contradicts an earlier one, after the first that it contradicts.
pub fn plain_conflict(rule: Rule, rows: [Row]) -> (Size, Size)? {
  for second, row in rows {
    if rows[..second].find_where(it => not plainly_fits(rule, [it, row])) is some(first) {
      return (first, second)
    }
  }

  none
}

// Two rows that agree just in the columns of `mask`.
pub fn pair_agreeing_in(mask: Int) -> List<Row> {
  [31, mask].map(bits => List.filled_by(width, column => "{(bits >> column) & 1}"))
}

// The rules imply another if no two rows fit them and contradict it.
pub fn plainly_implies(rules: [Rule], implied: Rule) -> Bool {
  for mask in 0..32 {
    pair = pair_agreeing_in(mask)
    if rules.all(rule => plainly_fits(rule, pair)) and not plainly_fits(implied, pair) {
      return false
    }
  }

  true
}

// The confirmed rules that aren't broken.
pub fn plain_rules_in_use(design: Design) -> List<Rule> {
  design.confirmed.filter(rule => plainly_fits(rule, design.rows))
}

// A row as a table has it, with none in the columns that the table lacks.
pub type Piece = List<Text?>

pub fn piece_of(row: [Text], table: [Size]) -> Piece {
  List.filled_by(row.size, at => if table.has(at) { copy row[at] } else { none })
}

pub fn sample_pieces(design: Design) -> List<Piece> {
  design.rows.map(row => piece_of(row, columns_of(31)))
}

// The distinct rows of each table.
pub fn split_pieces(rows: [Row], tables: [Columns]) -> List<List<Piece>> {
  tables.map(table => Set.of(rows.map(row => piece_of(row, table))).keys())
}

pub fn plainly_share(a: Piece, b: Piece, column: Size, rules: [Rule]) -> Bool {
  given = columns_of(31).filter(at => at != column and a[at] is not none and a[at] == b[at])
  a[column] is not none
    and b[column] is not none
    and plainly_implies(rules, Rule { given, decided: column })
}

// Each repeat, with the same column's cell in the first row that shares its fact.
pub fn plain_repeats(tables: [List<Piece>], rules: [Rule]) -> Map<Cell, Cell> {
  var found = Map<Cell, Cell>(), earlier = List<(Size, Size)>()
  for table, pieces in tables {
    for row, piece in pieces {
      for column in 0..width {
        first = earlier.first_where(it => plainly_share(tables[it.0][it.1], piece, column, rules))
          else continue
        found[Cell { table, row, column }] = Cell { table: first.0, row: first.1, column }
      }

      earlier.push((table, row))
    }
  }

  found
}

// A row of a table as it's drawn, with a * before each repeat.
pub fn marked_line(piece: Piece, table: Size, row: Size, found: Map<Cell, Cell>) -> Text {
  columns_of(31)
    .filter_map(column => {
      (if found.has(Cell { table, row, column }) { "*" } else { "" }) + try piece[column]
    })
    .join(" ")
}

// Drops the rows that would break its rules, so that all of them are in use.
pub fn fitting_design(small: [SmallRow], picks: [SmallRule]) -> Design {
  all = design_of(small, picks)
  var design = Design.new(all.names, rows_fitting(all.confirmed, all.rows))
  for rule in all.confirmed { design.confirm(rule) }
  design
}

// In the example's columns.
pub const product_decides_price = Rule { given: [3], decided: 4 }

// The example, with order → customer, customer → city and product → price confirmed.
pub fn orders(take split: List<Columns> = []) -> Design {
  var design = Design.example()
  for (given, decided) in [(0, 1), (1, 2), (3, 4)] {
    design.confirm(Rule { given: [given], decided })
  }

  design.set_split(split)
  design
}

// Each product has two rows and one price, and that rule is confirmed.
pub fn price_list(row_count: Size) -> Design {
  rows: List<Row> = List.filled_by(row_count, row => ["P{row / 2}", "{row / 2}"])
  var design = Design.new(["product", "price"], rows)
  design.confirm(Rule { given: [0], decided: 1 })
  design
}

// Either a or b decides c. Rows 1 and 2 share no fact, but each shares one with row 3.
pub fn linked_by_third_row() -> Design {
  var design = Design.new(["a", "b", "c"], parse_rows("1 p x, 2 q x, 1 q x, 3 r x"))
  for given in [0, 1] { design.confirm(Rule { given: [given], decided: 2 }) }
  design
}

// Makes a split from the masks, with one more table for any columns that they leave out.
pub fn split_of(masks: [Mask]) -> List<Columns> {
  var missing = 31
  for mask in masks { missing &= ~mask }
  masks.map(mask => columns_of(mask)) + if missing == 0 { [] } else { [columns_of(missing)] }
}

// Tries every row that could be made of three values, and keeps those whose pieces are all stored.
pub fn plain_join(rows: [Row], tables: [Columns]) -> Set<Row> {
  var joined = Set<Row>()
  for number in 0..243 {
    row: Row = List.filled_by(width, column => "{number / 3.pow(column) % 3}")
    if tables.all(table => rows.any(source => table.all(at => source[at] == row[at]))) {
      joined.add(row)
    }
  }

  joined
}

// Keeps each row that contradicts none that was kept before it.
pub fn rows_fitting(rules: [Rule], rows: [Row]) -> List<Row> {
  var kept = List<Row>()
  for row in rows {
    if rules.all(rule => plainly_fits(rule, kept + [row])) { kept.push(row) }
  }

  kept
}

// Most rows share a 0, so joining any two tables makes many rows, and the third table then discards
// most of it.
pub fn too_large_to_check() -> Design {
  var rows: List<Row> = [["0", "0", "0"]]
  for n in 1..=150 {
    rows.extend([["{n}", "0", "0"], ["0", "{n}", "0"], ["0", "0", "{n}"]])
  }

  var design = Design.new(["a", "b", "c"], rows)
  design.set_split([[0, 1], [1, 2], [0, 2]])
  design
}

// Rows 4 and 11 break its one confirmed rule, which is too long for the list at 80 by 24.
pub fn shipments(last_quantity: Str = "77") -> Design {
  var rows: List<Row> = List.filled_by(10, n => ["{1001 + n}", "PEN", "1"])
  rows.push(["1004", "PEN", last_quantity])
  var design = Design.new(["order_number", "product_code", "quantity_shipped"], rows)
  design.confirm(Rule { given: [0, 1], decided: 2 })
  design
}
