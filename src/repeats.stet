// Finds the facts that are stored more than once, in the sample or in a split.
part proofs/repeats

import ./columns {
  Columns, Row, agree, all_columns, are_distinct_in, are_groups, group_rows, has_all, includes,
  project, shrink, values_in, without,
}
import ./design { Design }
import ./normal_form { holds_fact, store_each_fact_once }
import ./rules { Agreement, Rule, closure, contradict, implies, more_implies_more }

// Tables, their rows and the rules in use. Each row is given as a whole row of the sample, of which
// its table has only its own columns.
pub data Storage { tables: List<Columns>, stored: List<List<Row>>, rules: List<Rule> }

// `row` is a position in the table, and `column` a position in the sample.
pub data Cell { table: Size = 0, row: Size, column: Size }

pub spec fn Cell.is_before(self, later: Cell) -> Bool {
  @table < later.table or (@table == later.table and @row < later.row)
}

pub spec fn Storage.row_of(self, cell: Cell) -> Row {
  (@stored.get(cell.table) else []).get(cell.row) else []
}

pub spec fn Storage.has(self, cell: Cell) -> Bool {
  cell.table < @tables.size
    and cell.table < @stored.size
    and cell.row < @stored[cell.table].size
    and @tables[cell.table].has(cell.column)
}

// The other columns that the two cells' rows both have, and agree in.
pub spec fn Storage.in_common(self, a: Cell, b: Cell) -> List<Size> {
  (@tables.get(a.table) else []).filter(other => {
    other != a.column
      and (@tables.get(b.table) else []).has(other)
      and @row_of(a).get(other) == @row_of(b).get(other)
  })
}

pub spec fn Storage.share_fact(self, a: Cell, b: Cell) -> Bool {
  @has(a) and @has(b) and a.column == b.column and implies(@rules, @in_common(a, b), a.column)
}

pub spec fn Storage.is_repeat(self, cell: Cell) -> Bool {
  any earlier: Cell { earlier.is_before(cell) and @share_fact(earlier, cell) }
}

// These are all of the repeats, and nothing else.
pub spec fn Storage.has_just(self, repeats: Set<Cell>) -> Bool {
  every cell: Cell { repeats.has(cell) == @is_repeat(cell) }
}

// No two rows contradict a rule, whichever tables they're in.
pub spec fn Storage.keeps_rules(self) -> Bool {
  every a: Cell {
    every b: Cell {
      if @has(a) and @has(b) {
        every rule in @rules { not contradict(@row_of(a), @row_of(b), rule) }
      }
    }
  }
}

pub spec fn Storage.is_sample_of(self, design: Design) -> Bool {
  @tables.size == 1
    and (every column: Size { @tables[0].has(column) == (column < design.names.size) })
    and @stored == [design.rows]
    and @rules == design.rules_in_use()
}

// The sample is one table, which unlike those of a split may have identical rows.
pub fn Storage.of_sample(design: Design) -> Storage {
  claim result.is_sample_of(design) and result.keeps_rules()

  Storage {
    tables: [all_columns(design.width())],
    stored: [design.rows],
    rules: design.find_rules_in_use(),
  }
}

fn is_decided(column: Size, given: [Size], rules: [Rule]) -> Bool {
  claim result == implies(rules, given, column)

  closure(rules, given).has(column)
}

// Returns some of the given columns that still decide this one, with none to spare.
fn just_enough(column: Size, given: [Size], rules: [Rule]) -> Columns {
  proved require implies(rules, given, column)
  claim includes(given, result) and implies(rules, result, column)
  claim every spare in result { not implies(rules, without(result, spare), column) }

  shrink(given, fewer => is_decided(column, fewer, rules))
}

// Returns each set of these columns that decides this one with none to spare. There can be very
// many, so it returns none if it hasn't finished after `max_tries`.
fn deciding_sets(column: Size, among: [Size], rules: [Rule], max_tries: Size) -> List<Columns>? {
  claim if result is some(sets) {
    (every set in sets { includes(among, set) and implies(rules, set, column) })
      and accounts_for_all(sets, [], column, among, rules)
  }

  var sets = List<Columns>(), waiting: List<Columns> = [copy among]
  for _ in 0..max_tries {
    invariant every set in sets { includes(among, set) and implies(rules, set, column) }
    invariant every within in waiting { includes(among, within) }
    invariant accounts_for_all(sets, waiting, column, among, rules)

    within = waiting.pop() else return sets
    prove every given: Columns {
      if includes(within, given) and implies(rules, given, column) {
        implies(rules, within, column)
      }
    } by {
      if includes(within, given) { more_implies_more(rules, given, within) }
    }

    if not is_decided(column, within, rules) { continue }
    set = copy sets.first_where(it => has_all(within, it)) else just_enough(column, within, rules)
    sets.push_unique(set)

    // Any other set lacks one of this one's columns.
    smaller = set.map(lacking => without(within, lacking))
    prove every given: Columns {
      if includes(within, given) and not includes(given, set) {
        any fewer in smaller { includes(fewer, given) }
      }
    } by {
      prove every at, lacking in set {
        if includes(within, given) and not given.has(lacking) { includes(smaller[at], given) }
      }
    }

    waiting.append(smaller)
  }

  none
}

// The columns that two tables both have, apart from this one.
fn others_in_both(a: [Size], b: [Size], column: Size) -> Columns {
  claim every other: Size {
    result.has(other) == (other != column and a.has(other) and b.has(other))
  }

  a.filter(other => other != column and b.has(other))
}

fn agreeing(a: [Text], b: [Text], columns: [Size]) -> Columns {
  claim every column: Size {
    result.has(column) == (columns.has(column) and a.get(column) == b.get(column))
  }

  columns.filter(column => a[column] == b[column])
}

// Whether the cell's fact is shared by an earlier row among these rows of the table `source`. Many
// pairs of rows agree in the same columns, so `answers` keeps whether those decide the cell's.
fn Storage.is_shared_in(
  self,
  cell: Cell,
  source: Size,
  rows: [Size],
  edit answers: Map<Columns, Bool>,
) -> Bool {
  proved require @has(cell), source <= cell.table, @tables[source].has(cell.column)
  proved require are_right(answers, cell.column, @rules)
  claim are_right(answers, cell.column, @rules)
  claim result == any row in rows { @repeats_from(cell, source, row) }

  (column, values) = (cell.column, @stored[cell.table][cell.row])
  others = others_in_both(@tables[source], @tables[cell.table], column)
  for at, row in rows {
    invariant are_right(answers, column, @rules)
    invariant every other in rows[..at] { not @repeats_from(cell, source, other) }

    if source == cell.table and row >= cell.row { continue }
    given = agreeing(@stored[source][row], values, others)
    proof @share_just_if_decided(Cell { table: source, row, column }, cell, given)
    if answers.get_or_insert_by(given, () => is_decided(column, given, @rules)) { return true }
  }

  false
}

// Finds a rule's repeats when both tables have all of its columns. Rows that agree in what it's
// given then share the fact, so each row takes one lookup.
fn Storage.add_repeats_by_lookup(
  self,
  edit found: Set<Cell>,
  table: Size,
  source: Size,
  rule: Rule,
) {
  proved require source <= table, table < @tables.size
  proved require @tables[table].has(rule.decided), @tables[source].has(rule.decided)
  proved require implies(@rules, rule.given, rule.decided)
  proved require every column in rule.given {
    column != rule.decided and @tables[source].has(column) and @tables[table].has(column)
  }

  claim @only_adds_repeats(old found, found)
  claim @has_found_by(found, table, source, rule)

  groups = group_rows(@stored[source], rule.given)
  for row, values in @stored[table] {
    invariant @only_adds_repeats(old found, found)
    invariant every cell: Cell {
      if cell.table == table and cell.row < row and @repeats_by(cell, source, rule) {
        found.has(cell)
      }
    }

    cell = Cell { table, row, column: rule.decided }
    if found.has(cell) { continue }
    key = project(values, rule.given)
    proof columns.group_agrees(groups, @stored[source], rule.given, values)
    group = groups.get(key) else continue
    prove if @repeats_by(cell, source, rule) {
      any at in group { @repeats_from(cell, source, at) }
    }

    prove every at in group {
      if source < table or at < row { @repeats_from(cell, source, at) }
    } by {
      @share_just_if_decided(
        Cell { table: source, row: at, column: rule.decided },
        cell,
        rule.given,
      )
    }

    if group.any(earlier => source < table or earlier < row) { found.add(cell) }
  }
}

// Finds a rule's repeats by following the chain of rules for each pair of rows in a group.
// `groups` has the rows of `source`, by their values in what the rule is given.
fn Storage.add_repeats_by_pairs(
  self,
  edit found: Set<Cell>,
  table: Size,
  source: Size,
  rule: Rule,
  groups: Map<Row, List<Size>>,
) {
  proved require source <= table, table < @tables.size, source < @stored.size
  proved require @tables[table].has(rule.decided), @tables[source].has(rule.decided)
  proved require are_groups(groups, @stored[source], rule.given)
  proved require every values in @stored[source] {
    every column in rule.given { column < values.size }
  }

  claim @only_adds_repeats(old found, found)
  claim @has_found_by(found, table, source, rule)

  var answers = Map<Columns, Bool>()
  for row, values in @stored[table] {
    invariant @only_adds_repeats(old found, found)
    invariant every cell: Cell {
      if cell.table == table and cell.row < row and @repeats_by(cell, source, rule) {
        found.has(cell)
      }
    }

    cell = Cell { table, row, column: rule.decided }
    if found.has(cell) { continue }
    key = project(values, rule.given)
    proof columns.group_agrees(groups, @stored[source], rule.given, values)
    group = groups.get(key) else continue

    if @is_shared_in(cell, source, group, edit answers) { found.add(cell) }
  }
}

// Adds the cells of `table` that repeat a fact from `source`, by a chain that ends in this rule.
// It chooses the quickest way that will find them all.
fn Storage.add_repeats_by(self, edit found: Set<Cell>, table: Size, source: Size, rule: Rule) {
  proved require source <= table, implies(@rules, rule.given, rule.decided)
  claim @only_adds_repeats(old found, found)
  claim @has_found_by(found, table, source, rule)

  column = rule.decided
  if not @tables[table].has(column) or not @tables[source].has(column) { return }
  others = others_in_both(@tables[source], @tables[table], column)
  if not is_decided(column, others, @rules) {
    prove every a: Cell {
      every b: Cell {
        if a.table == source and b.table == table and b.column == column { not @share_fact(a, b) }
      }
    } by {
      if @share_fact(a, b) { @share_just_if_decided(a, b, others) }
    }

    return
  }

  if has_all(others, rule.given) {
    return @add_repeats_by_lookup(edit found, table, source, rule)
  }

  // A chain has to lead to the rule from columns that both tables have. Each set of columns that
  // one can start from is a rule that needs no chain, and costs a lookup for each row. Comparing
  // pairs costs each row up to the largest group's size instead. A try finds at most one set, so
  // after that many tries the sets are no longer sure to be the quicker way.
  groups = group_rows(@stored[source], rule.given)
  largest = groups.map((_, group) => group.size).max() else 0
  sets = deciding_sets(column, others, @rules, max_tries: largest)
    else return @add_repeats_by_pairs(edit found, table, source, rule, groups)

  for done, given in sets {
    invariant every set in sets[..done] {
      @has_found_by(found, table, source, Rule { given: set, decided: column })
    }

    @add_repeats_by_lookup(edit found, table, source, Rule { given, decided: column })
  }

  proof @some_set_finds_each(table, source, rule, others, sets)
}

// Adds the cells of `table` that repeat a fact from `source`. Any chain of rules ends in one that
// decides the cell's column, so only rows that agree in what such a rule is given are compared.
fn Storage.add_repeats_from(self, edit found: Set<Cell>, table: Size, source: Size) {
  proved require source <= table, @keeps_rules()
  claim @only_adds_repeats(old found, found)
  claim @has_found(found, table, source)

  for rule in @rules { @add_repeats_by(edit found, table, source, rule) }

  prove @has_found(found, table, source) by { @every_rule_finds_all(found, table, source) }
}

// Returns the cells whose fact an earlier row shares.
pub fn Storage.repeats(self) -> Set<Cell> {
  proved require @keeps_rules()
  claim @has_just(result)

  var found = Set<Cell>()
  for table in 0..@tables.size {
    invariant every cell in found { @is_repeat(cell) }

    for source in 0..table + 1 {
      invariant every cell: Cell {
        if cell.table < table and @is_repeat(cell) { found.has(cell) }
      }

      invariant every done in 0..source { @has_found(found, table, done) }

      @add_repeats_from(edit found, table, source)
    }

    prove every a: Cell {
      every b: Cell {
        if b.table == table and a.is_before(b) and @share_fact(a, b) { found.has(b) }
      }
    } by {
      prove @has_found(found, table, a.table)
    }
  }

  found
}

// Why a cell is a repeat. `first` is in the first row that shares its fact, and `given` are columns
// that decide the fact, with none to spare. `values` is the cell's own row.
pub data Explanation { first: Cell, given: Columns, values: Row }

// Returns none if the cell isn't a repeat.
pub fn Storage.explain(self, cell: Cell) -> Explanation? {
  claim (result is not none) == @is_repeat(cell)
  claim if result is some(Explanation { first, given, values }) {
    first.is_before(cell)
      and @share_fact(first, cell)
      and (every other: Cell {
        if other.is_before(first) { not @share_fact(other, cell) }
      })
      and values == @row_of(cell)
      and includes(@in_common(first, cell), given)
      and implies(@rules, given, cell.column)
      and every spare in given { not implies(@rules, without(given, spare), cell.column) }
  }

  (column, values) = (cell.column, try @stored[cell.table].get(cell.row))
  if not @tables[cell.table].has(column) { return none }
  for table in 0..cell.table + 1 {
    invariant every other: Cell {
      if other.table < table and other.is_before(cell) { not @share_fact(other, cell) }
    }

    if not @tables[table].has(column) { continue }
    others = others_in_both(@tables[table], @tables[cell.table], column)
    for row in 0..if table == cell.table { cell.row } else { @stored[table].size } {
      invariant every other: Cell {
        if other.table == table and other.row < row { not @share_fact(other, cell) }
      }

      first = Cell { table, row, column }
      shared = agreeing(@stored[table][row], values, others)
      proof @share_just_if_decided(first, cell, shared)
      prove @share_fact(first, cell) == implies(@rules, shared, column)
      if not is_decided(column, shared, @rules) { continue }
      return Explanation { first, given: just_enough(column, shared, @rules), values }
    }
  }

  none
}
