// Proposes smaller tables from rules alone. It never sees the sample, so it can't lean on a pattern
// that only happens to fit.
//
// Columns that decide something in a table, but not all of it, can repeat from row to row, and the
// facts that they decide repeat with them. Here they're called a partial key. Each cut moves those
// facts to a table of their own, until no partial key is left, which is Boyce-Codd normal form.
import ./columns { Columns, Row, all_columns, appears, covers, has_all, is_in_join, without }
import ./rules { Rule, all_fit, closure, follows, is_safe }

// For every sample that fits the rules, rejoining the tables invents nothing in these columns.
spec fn is_lossless(tables: [Columns], rules: [Rule], columns: [Size]) -> Bool {
  every sample: List<Row> {
    every row: Row {
      if all_fit(rules, sample) and is_in_join(row, sample, tables) {
        appears(row, sample, columns)
      }
    }
  }
}

// Returns the table's columns that `given` decides, including its own.
fn reach(rules: [Rule], given: [Size], table: [Size]) -> Columns {
  claim follows(rules, given, result)
  claim every column in given {
    if table.has(column) { result.has(column) }
  }

  decided = closure(rules, given)
  table.filter(column => decided.has(column))
}

fn is_key(rules: [Rule], given: [Size], table: [Size]) -> Bool {
  has_all(closure(rules, given), table)
}

fn is_partial_key(rules: [Rule], given: [Size], table: [Size]) -> Bool {
  has_all(table, given) and given.size < reach(rules, given, table).size < table.size
}

// Drops columns one at a time, the last first, for as long as what's left passes the test.
fn shrink(columns: [Size], passes: fn([Size]) -> Bool) -> Columns {
  var kept = copy columns
  while kept.find_last_where(column => passes(without(kept, column))) is some(spare) {
    _ = kept.remove(spare)
  }

  kept
}

// Returns columns that are enough to pick out one row of the table, with none to spare.
pub fn key_of(table: [Size], rules: [Rule]) -> Columns {
  shrink(table, given => is_key(rules, given, table))
}

// Finds a partial key even if no rule names it, as when its chain of rules leads through columns
// that have moved to another table. A partial key lacks a column of every key, so the search drops
// each of a key's columns in turn.
fn search_for_partial_key(rules: [Rule], table: [Size]) -> Columns? {
  // A partial key never sets off a rule that's given a key, so it only needs the others' columns.
  useful = rules.map(rule => rule.given).filter(given => not is_key(rules, given, table))
  start = table.filter(column => useful.any(given => given.has(column)))
  var waiting: List<Columns> = [start], seen = Set<Columns>()
  while waiting.pop() is some(columns) {
    if is_key(rules, columns, table) {
      for column in shrink(columns, given => is_key(rules, given, table)) {
        rest = without(columns, column)
        if seen.add(rest) { waiting.push(rest) }
      }
    } else {
      for column in table {
        rest = without(columns, column)
        if is_partial_key(rules, rest, table) { return rest }
      }
    }
  }

  none
}

// Each has no spare column, or else two of the proposed tables could hold the same fact.
fn partial_keys(rules: [Rule], table: [Size]) -> List<Columns> {
  var found = rules.map(rule => rule.given).filter(given => is_partial_key(rules, given, table))
  if found.is_empty() and search_for_partial_key(rules, table) is some(given) { found.push(given) }
  Set.of(found.map(start => shrink(start, given => is_partial_key(rules, given, table)))).keys()
}

// Returns the tables after the facts that `given` decides have moved out of the one at `at`.
fn cut(tables: [Columns], at: Size, given: [Size], rules: [Rule]) -> List<Columns> {
  require at < tables.size
  claim every before in tables {
    every column in before {
      any after in result { after.has(column) }
    }
  }

  claim every sample: List<Row> {
    every row: Row {
      if all_fit(rules, sample) and is_in_join(row, sample, result) {
        is_in_join(row, sample, tables)
      }
    }
  }

  table = tables[at]
  shared = table.filter(column => given.has(column))
  moved = reach(rules, shared, table)
  kept = table.filter(column => shared.has(column) or not moved.has(column))

  // The sample's rows that supply the two halves agree in the shared columns, and so in the moved
  // ones. So the row that supplies the kept half supplies the other too.
  prove every sample: List<Row> {
    every row: Row {
      if all_fit(rules, sample) and appears(row, sample, kept) and appears(row, sample, moved) {
        appears(row, sample, table)
      }
    }
  }

  var smaller = copy tables
  smaller[at] = kept
  smaller.push(moved)
  smaller
}

// Whether checking each table by itself is enough to keep the rule.
fn is_enforced(rule: Rule, tables: [Columns], rules: [Rule]) -> Bool {
  var known = Set.of(rule.given), size_before: Size = 0
  while known.size > size_before and not known.has(rule.decided) {
    size_before = known.size
    for table in tables {
      known.extend(reach(rules, table.filter(at => known.has(at)), table))
    }
  }

  known.has(rule.decided)
}

// Returns the rules that only a join could check once the table is split like this.
pub fn rules_across_tables(tables: [Columns], rules: [Rule]) -> List<Rule> {
  rules.filter(rule => not is_enforced(rule, tables, rules))
}

// Where there's a choice of cuts, it takes the one that spreads the fewest rules across tables.
fn best_cut(tables: [Columns], at: Size, rules: [Rule]) -> Columns? {
  partial_keys(rules, tables[at]).min_by(given => {
    rules_across_tables(cut(tables, at, given, rules), rules).size
  })
}

pub fn propose(width: Size, rules: [Rule]) -> List<Columns> {
  claim covers(result, width)
  claim is_safe(result, rules, width)

  var tables: List<Columns> = [all_columns(width)], at: Size = 0
  while at < tables.size {
    // The whole table is lossless, and each cut keeps it so.
    invariant is_lossless(tables, rules, all_columns(width))

    if best_cut(tables, at, rules) is some(given) {
      tables = cut(tables, at, given, rules)
    } else {
      at += 1
    }
  }

  prove every sample: List<Row> {
    every row: Row {
      if row.size == width
          and columns.all_have_width(sample, width)
          and all_fit(rules, sample)
          and is_in_join(row, sample, tables) {
        sample.has(row)
      }
    }
  } by {
    columns.is_in_sample(row, sample, all_columns(width))
  }

  tables
}
