// Finds the facts that are stored more than once, in the sample or in a split.
import ./columns { Columns, Row, all_columns, are_alike, has_all, project, shrink }
import ./design { Design }
import ./rules { Rule, closure }

// Tables, their rows and the rules in use. Each row is given as a whole row of the sample, of which
// its table has only its own columns.
pub data Storage { tables: List<Columns>, stored: List<List<Row>>, rules: List<Rule> }

// `row` is a position in the table, and `column` a position in the sample.
pub data Cell { table: Size = 0, row: Size, column: Size }

// The sample is one table, which unlike those of a split may have identical rows.
pub fn Storage.of_sample(design: Design) -> Storage {
  Storage {
    tables: [all_columns(design.width())],
    stored: [design.rows],
    rules: design.usable_rules(),
  }
}

fn is_decided(column: Size, given: [Size], rules: [Rule]) -> Bool {
  closure(rules, given).has(column)
}

// The columns that two tables both have, apart from this one.
fn others_in_both(a: [Size], b: [Size], column: Size) -> Columns {
  a.filter(other => other != column and b.has(other))
}

fn agreeing(a: [Text], b: [Text], columns: [Size]) -> Columns {
  columns.filter(column => a[column] == b[column])
}

// The positions of the rows that have each set of values in these columns, in rising order.
fn group_rows(rows: [Row], columns: [Size]) -> Map<Row, List<Size>> {
  var groups = Map<Row, List<Size>>()
  for at, row in rows { groups.get_or_insert(project(row, columns), []).push(at) }
  groups
}

// Adds the cells of `table` whose fact is shared by an earlier row that's in `source`, and that
// agrees in the columns that the rule is given.
fn Storage.add_repeats(self, edit found: Set<Cell>, table: Size, source: Size, rule: Rule) {
  column = rule.decided
  if not @tables[table].has(column) or not @tables[source].has(column) { return }
  others = others_in_both(@tables[source], @tables[table], column)
  if not is_decided(column, others, @rules) { return }

  // Where a table lacks some of the rule's columns, each pair of rows needs a chain of rules. Many
  // pairs agree in the same columns, so the answers are kept.
  is_direct = has_all(others, rule.given)
  var answers = Map<Columns, Bool>()
  groups = group_rows(@stored[source], rule.given)
  for row, values in @stored[table] {
    cell = Cell { table, row, column }
    if found.has(cell) { continue }
    group = groups.get(project(values, rule.given)) else continue
    for earlier in group {
      if source == table and earlier >= row { break }
      if not is_direct {
        given = agreeing(@stored[source][earlier], values, others)
        if not answers.get_or_insert_by(given, () => is_decided(column, given, @rules)) { continue }
      }

      found.add(cell)
      break
    }
  }
}

// Returns the cells whose fact an earlier row shares. Any chain of rules ends in one that decides
// the cell's column, so only rows that agree in what such a rule is given need to be compared.
pub fn Storage.repeats(self) -> Set<Cell> {
  var found = Set<Cell>()
  for table in 0..@tables.size {
    for source in 0..table + 1 {
      for rule in @rules { @add_repeats(edit found, table, source, rule) }
    }
  }

  found
}

// Why a cell is a repeat. `first` is in the first row that shares its fact, and `given` are columns
// that decide the fact, with none to spare. `values` is the cell's own row.
pub data Explanation { first: Cell, given: Columns, values: Row }

// Returns none if the cell isn't a repeat.
pub fn Storage.explain(self, cell: Cell) -> Explanation? {
  (column, values) = (cell.column, try @stored[cell.table].get(cell.row))
  if not @tables[cell.table].has(column) { return none }
  for table in 0..cell.table + 1 {
    if not @tables[table].has(column) { continue }
    others = others_in_both(@tables[table], @tables[cell.table], column)
    for row in 0..if table == cell.table { cell.row } else { @stored[table].size } {
      shared = agreeing(@stored[table][row], values, others)
      if not is_decided(column, shared, @rules) { continue }
      given = shrink(shared, fewer => is_decided(column, fewer, @rules))
      return Explanation { first: Cell { table, row, column }, given, values }
    }
  }

  none
}

// Returns this row of the sample, the rows that share its fact in the column, and so on from them.
pub fn rows_with_copies(design: Design, row: Size, column: Size) -> List<Size> {
  // Rows of the sample have every column, so they never need a chain of rules.
  rules = design.usable_rules().filter(rule => rule.decided == column)
  rows = design.rows
  var found: List<Size> = [row]
  var is_found = List.filled_by(rows.size, at => at == row)
  var done: Size = 0
  while done < found.size {
    from = found[done]
    for other, values in rows {
      if not is_found[other] and rules.any(rule => are_alike(rows[from], values, rule.given)) {
        is_found[other] = true
        found.push(other)
      }
    }

    done += 1
  }

  found
}
