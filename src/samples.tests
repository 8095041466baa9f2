// Designs for tests: first those that are generated, and then some that are written out.
import ./columns { Columns, Row }
import ./design { Design }
import ./plain { plainly_fits }
import ./rules { Rule }

pub const width = 5

// With only three values, generated rows often agree.
pub type Value = Int where 0 <= it <= 2
pub type SmallRow = [Value; 5]

// A set of columns that isn't empty, with a bit for each.
pub type Mask = Int where 1 <= it <= 31
pub type Position = Int where 0 <= it <= 4
pub data SmallRule { given: Mask, decided: Position }

// These fit on a screen.
pub type FewRows = List<SmallRow> where it.size <= 6
pub type FewRules = List<SmallRule> where it.size <= 6
pub type FewMasks = List<Mask> where it.size <= 5

pub fn rows_of(small: [SmallRow]) -> List<Row> { small.map(row => row.map(value => "{value}")) }

pub fn columns_of(mask: Int) -> Columns {
  var columns = Columns()
  for column in 0..width {
    if (mask >> column) & 1 == 1 { columns.push(column) }
  }

  columns
}

pub fn rule(given: Columns, decided: Size) -> Rule { Rule { given, decided } }

pub fn rule_of(small: SmallRule) -> Rule {
  Rule { given: columns_of(small.given), decided: small.decided }
}

// Makes a split from the masks, with one more table for any columns that they leave out.
pub fn split_of(masks: [Mask]) -> List<Columns> {
  var missing = 31
  for mask in masks { missing &= ~mask }
  masks.map(mask => columns_of(mask)) + if missing == 0 { [] } else { [columns_of(missing)] }
}

// Confirms each rule that can be, whether or not the rows keep it.
pub fn design_of(small: [SmallRow], picks: [SmallRule]) -> Design {
  var design = Design.new(["a", "b", "c", "d", "e"], rows_of(small))
  for pick in picks {
    design.confirm(rule_of(pick)) catch :decides_itself {}
  }

  design
}

// Reads rows such as "a 1, b 2".
pub fn parse_rows(text: Str) -> List<Row> {
  text.split(',').map(line => line.words().map(word => "{word}"))
}

// Keeps each row that contradicts none that was kept before it.
pub fn rows_fitting(rules: [Rule], rows: [Row]) -> List<Row> {
  var kept = List<Row>()
  for row in rows {
    if rules.all(rule => plainly_fits(rule, kept + [row])) { kept.push(row) }
  }

  kept
}

// Drops the rows that would break its rules, so that all of them are in use.
pub fn fitting_design(small: [SmallRow], picks: [SmallRule]) -> Design {
  all = design_of(small, picks)
  var design = Design.new(all.names, rows_fitting(all.confirmed, all.rows))
  for rule in all.confirmed { design.confirm(rule) }
  design
}

// The example, as a spreadsheet would have it.
pub const orders_csv = """
  order,customer,city,product,price,quantity
  1001,Ada,Leeds,PEN,2.50,4
  1001,Ada,Leeds,INK,6.00,1
  1002,Ben,York,PEN,2.50,1
  1002,Ben,York,PAD,3.75,1
  1003,Cleo,Leeds,INK,6.00,1
  1004,Ada,Leeds,PAD,3.75,4
  1004,Ada,Leeds,PEN,2.50,1
  """

// In the example's columns.
pub const product_decides_price = Rule { given: [3], decided: 4 }

// The example, with order → customer, customer → city and product → price confirmed.
pub fn orders(take split: List<Columns> = []) -> Design {
  var design = Design.example()
  for (given, decided) in [(0, 1), (1, 2), (3, 4)] {
    design.confirm(Rule { given: [given], decided })
  }

  design.set_split(split)
  design
}

// Each product has two rows and one price, and that rule is confirmed.
pub fn price_list(row_count: Size) -> Design {
  rows: List<Row> = List.filled_by(row_count, row => ["P{row / 2}", "{row / 2}"])
  var design = Design.new(["product", "price"], rows)
  design.confirm(Rule { given: [0], decided: 1 })
  design
}

// Either a or b decides c. Rows 1 and 2 share no fact, but each shares one with row 3.
pub fn linked_by_third_row() -> Design {
  var design = Design.new(["a", "b", "c"], parse_rows("1 p x, 2 q x, 1 q x, 3 r x"))
  for given in [0, 1] { design.confirm(Rule { given: [given], decided: 2 }) }
  design
}

// Most rows share a 0, so joining any two tables makes many rows, and the third table then discards
// most of it.
pub fn too_large_to_check() -> Design {
  var rows: List<Row> = [["0", "0", "0"]]
  for n in 1..=150 {
    rows.extend([["{n}", "0", "0"], ["0", "{n}", "0"], ["0", "0", "{n}"]])
  }

  var design = Design.new(["a", "b", "c"], rows)
  design.set_split([[0, 1], [1, 2], [0, 2]])
  design
}

// Rows 4 and 11 break its one confirmed rule, which is too long for the list at 80 by 24.
pub fn shipments(last_quantity: Str = "77") -> Design {
  var rows: List<Row> = List.filled_by(10, n => ["{1001 + n}", "PEN", "1"])
  rows.push(["1004", "PEN", last_quantity])
  var design = Design.new(["order_number", "product_code", "quantity_shipped"], rows)
  design.confirm(Rule { given: [0, 1], decided: 2 })
  design
}
