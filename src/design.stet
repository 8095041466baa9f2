// All that the learner has made: her sample, the rules that she confirmed and her own split.
import unicode
import ./columns { Columns, Row, after_removing, all_have_width, named, toggled }
import ./rules { Rule, fits }

pub type Design {
  pub readonly names: List<Text>,
  pub readonly rows: List<Row> = [],
  pub readonly confirmed: List<Rule> = [],
  pub readonly split: List<Columns> = [],
}
  claim @names.size > 0 and all_have_width(@rows, @names.size)
  claim every rule in @confirmed { rule.is_proper(@names.size) }

  // No other edit changes which rules are confirmed, or which columns they're about.
  claim every method except [confirm, withdraw, remove_column] { @confirmed == old @confirmed }
  claim every method except [rename, remove_column] { (old @names).is_prefix_of(@names) }

pub Design is Equal

pub table Refusal | message: Str {
  blank_name      | "A column needs a name."
  name_taken      | "Two columns can't have the same name."
  no_columns      | "The table needs at least one column."
  uneven_row      | "Each row needs one value for each column."
  nothing_given   | "A rule needs at least one column that decides."
  decides_itself  | "A column always decides itself."
}

fn check_name(name: Str, others: [Text]) {
  if unicode.trim(name).is_empty() { fail Refusal.blank_name }
  if others.any(other => unicode.name_key(other) == unicode.name_key(name)) {
    fail Refusal.name_taken
  }
}

pub fn Design.new(take names: List<Text>, take rows: List<Row>) -> Design {
  claim if succeeds { result.names == old names and result.rows == old rows }
  claim if succeeds { result.confirmed.is_empty() and result.split.is_empty() }

  if names.is_empty() { fail Refusal.no_columns }
  for at, name in names { check_name(name, names[..at]) }
  if rows.any(row => row.size != names.size) { fail Refusal.uneven_row }
  Design { names, rows }
}

pub fn Design.blank() -> Design { Design { names: ["column 1", "column 2"], rows: [["", ""]] } }

// Orders, with three rules that are meant and several that only happen to fit.
pub fn Design.example() -> Design {
  Design {
    names: ["order", "customer", "city", "product", "price", "quantity"],
    rows: [
      ["1001", "Ada", "Leeds", "PEN", "2.50", "4"],
      ["1001", "Ada", "Leeds", "INK", "6.00", "1"],
      ["1002", "Ben", "York", "PEN", "2.50", "1"],
      ["1002", "Ben", "York", "PAD", "3.75", "1"],
      ["1003", "Cleo", "Leeds", "INK", "6.00", "1"],
      ["1004", "Ada", "Leeds", "PAD", "3.75", "4"],
      ["1004", "Ada", "Leeds", "PEN", "2.50", "1"],
    ],
  }
}

pub fn Design.width(self) -> Size { @names.size }

const breaks = ascii_set("\t\n\x0b\x0c\r")

// Joins the lines and tabbed parts with a space. Spaces stay as they are, as if they were typed.
pub fn one_line(text: Str) -> Text {
  text.split_in(breaks).filter(piece => not piece.is_empty()).join(" ")
}

// Spaces at either end are dropped, since they would break a rule and couldn't be seen.
pub fn Design.set_cell(edit self, row: Size, column: Size, value: Str) {
  @rows[row][column] = copy unicode.trim(value)
}

// These rows have the value in the column, and every other cell is as it was.
pub spec fn is_set_in(after: [Row], before: [Row], rows: [Size], column: Size, value: Str) -> Bool {
  after.size == before.size and every at, row in before {
    after[at].size == row.size and every other, was in row {
      after[at][other] == if other == column and rows.has(at) { value } else { was }
    }
  }
}

pub fn Design.set_cells(edit self, rows: [Size], column: Size, value: Str) {
  claim is_set_in(@rows, old @rows, rows, column, unicode.trim(value))
  claim @names == old @names and @split == old @split
  claim every row in rows { row < @rows.size and column < @names.size }

  for row in rows { @set_cell(row, column, value) }
}

pub fn Design.insert_blank_row(edit self, at: Size) { @rows.insert(at, List.filled(@width(), "")) }

pub fn Design.copy_row(edit self, at: Size) { @rows.insert(at + 1, @rows[at]) }

pub fn Design.remove_row(edit self, at: Size) { _ = @rows.remove(at) }

pub fn Design.rename(edit self, column: Size, name: Str) {
  claim @names.size == (old @names).size
  claim every at, before in old @names { at == column or @names[at] == before }

  check_name(name, @names[..column])
  check_name(name, @names[column + 1..])
  @names[column] = copy unicode.trim(name)
}

// Adds a blank column at the end.
pub fn Design.add_column(edit self) {
  taken = Set.of(@names.map(name => unicode.name_key(name)))
  var number = @width() + 1
  while taken.has("column {number}") { number += 1 }
  @rows = @rows.map(row => row + [""])
  @names.push("column {number}")
}

// The confirmed rules that mention the column go with it.
pub fn Design.remove_column(edit self, column: Size) {
  require column < @names.size
  claim fails == ((old @names).size == 1)
  claim if fails { self == old self }
  claim if succeeds {
    @names == (old @names).without(column) and @rows == (old @rows).map(row => row.without(column))
  }

  // The other rules, and her tables, are about the same named columns as before.
  claim if succeeds {
    @confirmed.map(rule => rule.named(@names))
      == (old @confirmed)
        .filter(rule => not rule.mentions(column))
        .map(rule => rule.named(old @names))
  }

  claim if succeeds {
    @split.map(table => named(table, @names))
      == (old @split).map(table => named(table.filter(at => at != column), old @names))
  }

  if @width() == 1 { fail Refusal.no_columns }
  @rows = @rows.map(row => copy row[..column] + copy row[column + 1..])
  _ = @names.remove(column)
  @confirmed = @confirmed.filter_map(rule => rule.after_removing(column))
  @split = @split.map(table => after_removing(table, column))
}

// allow(slow-guard): It goes through the rule's few columns anyway.
pub fn Design.confirm(edit self, rule: Rule) {
  require rule.given.all(column => column < @names.size)
  claim fails == (rule.given.is_empty() or rule.given.has(rule.decided))
  claim every other: Rule {
    @confirmed.has(other) == ((old @confirmed).has(other) or (succeeds and other == rule))
  }

  if rule.given.is_empty() { fail Refusal.nothing_given }
  if rule.given.has(rule.decided) { fail Refusal.decides_itself }
  @confirmed.push_unique(rule)
}

pub fn Design.withdraw(edit self, rule: Rule) {
  claim every other: Rule {
    @confirmed.has(other) == ((old @confirmed).has(other) and other != rule)
  }

  @confirmed.retain(other => other != rule)
}

// The confirmed rules that aren't broken. One that the sample contradicts would make a split invent
// rows.
pub spec fn Design.rules_in_use(self) -> List<Rule> { @confirmed.filter(rule => fits(rule, @rows)) }

// This goes through the sample for each rule.
pub fn Design.find_rules_in_use(self) -> List<Rule> {
  claim result == @rules_in_use()
  claim every rule in result { @confirmed.has(rule) and fits(rule, @rows) }
  claim every rule in @confirmed {
    if fits(rule, @rows) { result.has(rule) }
  }

  @confirmed.filter(rule => rule.find_conflict(@rows) is none)
}

pub fn Design.set_split(edit self, take tables: List<Columns>) { @split = tables }

pub fn Design.add_table(edit self) { @split.push([]) }

pub fn Design.remove_table(edit self, at: Size) { _ = @split.remove(at) }

pub fn Design.toggle_in_table(edit self, at: Size, column: Size) {
  @split[at] = toggled(@split[at], column)
}
