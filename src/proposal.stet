// Proposes smaller tables from rules alone. It never sees the sample, so it can't lean on a pattern
// that only happens to fit.
//
// Columns that decide something in a table, but not all of it, can repeat from row to row, and the
// facts that they decide repeat with them. Here they're called a partial key. Each cut moves those
// facts to a table of their own, until no partial key is left, which is Boyce-Codd normal form.
import ./columns {
  Columns, Row, all_columns, appears, covers, has_all, includes, is_in_join, shrink, without,
}
import ./normal_form {
  are_apart, decides_all, hide_repeat, holds_fact, is_normal, repeats_fact, share_no_fact,
  store_each_fact_once,
}
import ./rules { Rule, all_fit, closure, follows, implies, is_safe, more_implies_more }

// For every sample that fits the rules, rejoining the tables invents nothing in these columns.
spec fn is_lossless(tables: [Columns], rules: [Rule], columns: [Size]) -> Bool {
  every sample: List<Row> {
    every row: Row {
      if all_fit(rules, sample) and is_in_join(row, sample, tables) {
        appears(row, sample, columns)
      }
    }
  }
}

// Returns the table's columns that `given` decides, including its own.
fn reach(rules: [Rule], given: [Size], table: [Size]) -> Columns {
  claim follows(rules, given, result)
  claim every column in given {
    if table.has(column) { result.has(column) }
  }

  decided = closure(rules, given)
  table.filter(column => decided.has(column))
}

fn is_key(rules: [Rule], given: [Size], table: [Size]) -> Bool {
  claim result == decides_all(given, table, rules)

  has_all(closure(rules, given), table)
}

fn is_partial_key(rules: [Rule], given: [Size], table: [Size]) -> Bool {
  claim result == repeats_fact(table, given, rules)

  if not has_all(table, given) { return false }
  decided = closure(rules, given)
  table.any(column => decided.has(column) and not given.has(column)) and not has_all(decided, table)
}

// Returns columns that are enough to pick out one row of the table, with none to spare.
pub fn key_of(table: [Size], rules: [Rule]) -> Columns {
  claim includes(table, result) and decides_all(result, table, rules)
  claim every column in result { not decides_all(without(result, column), table, rules) }

  shrink(table, given => is_key(rules, given, table))
}

// A partial key never sets off a rule that's given a key, so it only needs the others' columns.
fn columns_worth_searching(rules: [Rule], table: [Size]) -> Columns {
  claim includes(table, result)
  claim is_normal(table, rules) or hide_repeat(result, table, rules)

  useful = rules.map(rule => rule.given).filter(given => not is_key(rules, given, table))
  start = table.filter(column => useful.any(given => given.has(column)))
  prove every given: Columns {
    if repeats_fact(table, given, rules) { hide_repeat(start, table, rules) }
  } by {
    normal_form.useful_columns_hide_repeat(start, given, table, rules)
  }

  start
}

// A partial key lacks a column of every key, so if the columns hide one, so does one of these.
fn without_part_of_key(rules: [Rule], columns: [Size], table: [Size]) -> List<Columns> {
  proved require decides_all(columns, table, rules)
  claim every rest in result { rest.size < columns.size and includes(columns, rest) }
  claim if hide_repeat(columns, table, rules) {
    any rest in result { hide_repeat(rest, table, rules) }
  }

  key = shrink(columns, given => is_key(rules, given, table))
  smaller = key.map(column => without(columns, column))
  prove every given: Columns {
    if repeats_fact(table, given, rules) { not includes(given, key) }
  } by {
    if includes(given, key) { more_implies_more(rules, key, given) }
  }

  prove every given: Columns {
    if includes(columns, given) and repeats_fact(table, given, rules) {
      any rest in smaller { includes(rest, given) }
    }
  }

  smaller
}

// If columns that aren't a key hide a partial key, they're one themselves without what it decides.
fn partial_key_among(rules: [Rule], columns: [Size], table: [Size]) -> Columns? {
  proved require includes(table, columns), not decides_all(columns, table, rules)
  claim if result is some(given) {
    repeats_fact(table, given, rules)
  } else {
    not hide_repeat(columns, table, rules)
  }

  for at, column in table {
    invariant every given: Columns {
      every decided in table[..at] {
        not (includes(columns, given) and holds_fact(table, given, decided, rules))
      }
    }

    rest = without(columns, column)
    if is_partial_key(rules, rest, table) { return rest }
    proof more_implies_more(rules, rest, columns)
    prove every given: Columns {
      if includes(columns, given) and not given.has(column) {
        not holds_fact(table, given, column, rules)
      }
    } by {
      more_implies_more(rules, given, rest)
    }
  }

  none
}

// If these columns hide a partial key, so does a set that's still waiting, and is no larger.
spec fn is_pursued(columns: [Size], waiting: [Columns], table: [Size], rules: [Rule]) -> Bool {
  if hide_repeat(columns, table, rules) {
    any next in waiting {
      next.size <= columns.size and hide_repeat(next, table, rules)
    }
  }
}

// Finds a partial key even if no rule names it, as when its chain of rules leads through columns
// that have moved to another table.
fn search_for_partial_key(rules: [Rule], table: [Size]) -> Columns? {
  claim if result is some(given) {
    repeats_fact(table, given, rules)
  } else {
    is_normal(table, rules)
  }

  start = columns_worth_searching(rules, table)
  var waiting: List<Columns> = [copy start], seen = Set.of(waiting)
  while waiting.pop() is some(columns) {
    invariant seen.has(start)
    invariant every each_set in waiting { includes(table, each_set) }
    invariant every each_set in seen { is_pursued(each_set, waiting, table, rules) }

    if is_key(rules, columns, table) {
      smaller = without_part_of_key(rules, columns, table)
      spec earlier = waiting
      waiting.append(smaller.filter(rest => not seen.has(rest)))
      prove every rest in smaller {
        if seen.has(rest) { is_pursued(rest, earlier, table, rules) } else { waiting.has(rest) }
      }

      prove every rest in smaller { is_pursued(rest, waiting, table, rules) }
      prove every each_set in seen { is_pursued(each_set, waiting, table, rules) }
      seen.extend(smaller)
    } else if partial_key_among(rules, columns, table) is some(given) {
      return given
    }
  }

  none
}

// Each has no spare column, or else two of the proposed tables could hold the same fact.
fn partial_keys(rules: [Rule], table: [Size]) -> List<Columns> {
  claim if result.is_empty() { is_normal(table, rules) }
  claim every given in result { share_no_fact(given, given, rules) }

  var found = rules.map(rule => rule.given).filter(given => is_partial_key(rules, given, table))
  if found.is_empty() and search_for_partial_key(rules, table) is some(given) { found.push(given) }
  Set.of(found.map(start => without_spares(rules, start, table))).keys()
}

fn without_spares(rules: [Rule], partial_key: [Size], table: [Size]) -> Columns {
  claim if repeats_fact(table, partial_key, rules) { share_no_fact(result, result, rules) }

  least = shrink(partial_key, given => is_partial_key(rules, given, table))

  proof normal_form.least_holds_no_fact(least, table, rules)
  least
}

// Returns the tables after the facts that `given` decides have moved out of the one at `at`.
fn cut(tables: [Columns], at: Size, given: [Size], rules: [Rule]) -> List<Columns> {
  require at < tables.size
  claim every before in tables {
    every column in before {
      any after in result { after.has(column) }
    }
  }

  claim every sample: List<Row> {
    every row: Row {
      if all_fit(rules, sample) and is_in_join(row, sample, result) {
        is_in_join(row, sample, tables)
      }
    }
  }

  claim result.size == tables.size + 1 and result[..at] == tables[..at]
  claim if are_apart(tables, rules) and share_no_fact(given, given, rules) {
    are_apart(result, rules)
  }

  table = tables[at]
  shared = table.filter(column => given.has(column))
  moved = reach(rules, shared, table)
  kept = table.filter(column => shared.has(column) or not moved.has(column))

  // The sample's rows that supply the two halves agree in the shared columns, and so in the moved
  // ones. So the row that supplies the kept half supplies the other too.
  prove every sample: List<Row> {
    every row: Row {
      if all_fit(rules, sample) and appears(row, sample, kept) and appears(row, sample, moved) {
        appears(row, sample, table)
      }
    }
  }

  prove if share_no_fact(given, given, rules) { share_no_fact(kept, moved, rules) }
  proof normal_form.stay_apart(tables, at, kept, moved, rules)
  var smaller = copy tables
  smaller[at] = kept
  smaller.push(moved)
  smaller
}

// Whether checking each table by itself is enough to keep the rule.
fn is_enforced(rule: Rule, tables: [Columns], rules: [Rule]) -> Bool {
  var known = Set.of(rule.given), size_before: Size = 0
  while known.size > size_before and not known.has(rule.decided) {
    size_before = known.size
    for table in tables {
      known.extend(reach(rules, table.filter(at => known.has(at)), table))
    }
  }

  known.has(rule.decided)
}

// Returns the rules that only a join could check once the table is split like this.
pub fn rules_across_tables(tables: [Columns], rules: [Rule]) -> List<Rule> {
  rules.filter(rule => not is_enforced(rule, tables, rules))
}

// Where there's a choice of cuts, it takes the one that spreads the fewest rules across tables.
fn best_cut(tables: [Columns], at: Size, rules: [Rule]) -> Columns? {
  claim if result is some(given) {
    share_no_fact(given, given, rules)
  } else {
    is_normal(tables[at], rules)
  }

  partial_keys(rules, tables[at]).min_by(given => {
    rules_across_tables(cut(tables, at, given, rules), rules).size
  })
}

pub fn propose(width: Size, rules: [Rule]) -> List<Columns> {
  claim covers(result, width)
  claim is_safe(result, rules, width)
  claim store_each_fact_once(result, rules)

  var tables: List<Columns> = [all_columns(width)], at: Size = 0
  while at < tables.size {
    // The whole table is lossless, and each cut keeps it so.
    invariant is_lossless(tables, rules, all_columns(width))

    // A cut leaves the finished tables alone, and its two halves share no fact.
    invariant are_apart(tables, rules) and every table in tables[..at] { is_normal(table, rules) }

    if best_cut(tables, at, rules) is some(given) {
      tables = cut(tables, at, given, rules)
    } else {
      at += 1
    }
  }

  tables
}
