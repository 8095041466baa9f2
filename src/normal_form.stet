// What it means for tables to store each fact once. This is all for proofs, and none of it runs.
import ./columns { Columns, Row, agree, are_distinct_in, includes }
import ./rules { Agreement, Rule, all_fit, contradict, implies, more_implies_more }

// The table holds both sides of a rule that follows from the others.
pub spec fn holds_fact(table: [Size], given: [Size], decided: Size, rules: [Rule]) -> Bool {
  includes(table, given)
    and table.has(decided)
    and not given.has(decided)
    and implies(rules, given, decided)
}

pub spec fn decides_all(given: [Size], table: [Size], rules: [Rule]) -> Bool {
  every column in table { implies(rules, given, column) }
}

// `given` decides something in the table, but not all of it. So its values can repeat from row to
// row, and that fact repeats with them.
pub spec fn repeats_fact(table: [Size], given: [Size], rules: [Rule]) -> Bool {
  (any decided in table { holds_fact(table, given, decided, rules) })
    and not decides_all(given, table, rules)
}

// Some of these columns repeat a fact in the table.
pub spec fn hide_repeat(columns: [Size], table: [Size], rules: [Rule]) -> Bool {
  opaque
  any given: Columns {
    includes(columns, given) and repeats_fact(table, given, rules)
  }
}

// Boyce-Codd normal form.
pub spec fn is_normal(table: [Size], rules: [Rule]) -> Bool {
  every given: Columns { not repeats_fact(table, given, rules) }
}

pub spec fn share_no_fact(a: [Size], b: [Size], rules: [Rule]) -> Bool {
  opaque
  every given: Columns {
    every decided in a {
      not (holds_fact(a, given, decided, rules) and holds_fact(b, given, decided, rules))
    }
  }
}

pub spec fn are_apart(tables: [Columns], rules: [Rule]) -> Bool {
  every a in 0..tables.size {
    every b in 0..tables.size { a == b or share_no_fact(tables[a], tables[b], rules) }
  }
}

// No fact repeats within a table, and none is in two tables.
pub spec fn store_each_fact_once(tables: [Columns], rules: [Rule]) -> Bool {
  (every table in tables { is_normal(table, rules) }) and are_apart(tables, rules)
}

// `useful` has the table's columns that are given to any rule, apart from rules that are given a
// key.
pub spec fn has_useful_columns(useful: [Size], table: [Size], rules: [Rule]) -> Bool {
  every rule in rules {
    decides_all(rule.given, table, rules) or every column in rule.given {
      if table.has(column) { useful.has(column) }
    }
  }
}

// Columns that aren't a key never set off a rule that's given one, so only the useful ones count.
proof fn useful_columns_imply(
  useful: [Size],
  given: [Size],
  decided: Size,
  table: [Size],
  rules: [Rule],
  pair: Agreement,
  short: Agreement,
) {
  require has_useful_columns(useful, table, rules), holds_fact(table, given, decided, rules)
  require short.keeps(rules), includes(short.columns, given), not includes(short.columns, table)
  require pair.keeps(rules), includes(pair.columns, given.filter(column => useful.has(column)))
  claim pair.columns.has(decided)

  both = Agreement { columns: pair.columns.filter(column => short.columns.has(column)) + given }

  prove both.keeps(rules)
}

pub proof fn useful_columns_hide_repeat(
  useful: [Size],
  given: Columns,
  table: [Size],
  rules: [Rule],
) {
  require has_useful_columns(useful, table, rules),
    repeats_fact(table, given, rules),
    given.size <= 1 << 48
  claim hide_repeat(useful, table, rules)

  fewer = given.filter(column => useful.has(column))
  more_implies_more(rules, fewer, given)

  prove every decided in table {
    every pair: Agreement {
      every short: Agreement {
        if holds_fact(table, given, decided, rules)
            and short.keeps(rules)
            and includes(short.columns, given)
            and not includes(short.columns, table)
            and pair.keeps(rules)
            and includes(pair.columns, fewer) {
          pair.columns.has(decided)
        }
      }
    }
  } by {
    useful_columns_imply(useful, given, decided, table, rules, pair, short)
  }

  prove repeats_fact(table, fewer, rules)
}

// If a partial key held a fact, it would still be a partial key without the column that's decided.
pub proof fn least_holds_no_fact(least: [Size], table: [Size], rules: [Rule]) {
  require every column in least {
    not repeats_fact(table, least.filter(other => other != column), rules)
  }

  claim if repeats_fact(table, least, rules) { share_no_fact(least, least, rules) }

  prove every given: Columns {
    every decided in least {
      if repeats_fact(table, least, rules) and includes(least, given) and not given.has(decided) {
        not implies(rules, given, decided)
      }
    }
  } by {
    more_implies_more(rules, given, least.filter(other => other != decided))
    more_implies_more(rules, least.filter(other => other != decided), least)
  }
}

// A table that's cut in two shares no more with the others than it did.
pub proof fn stay_apart(tables: [Columns], at: Size, kept: Columns, moved: Columns, rules: [Rule]) {
  require at < tables.size, includes(tables[at], kept), includes(tables[at], moved)
  claim if are_apart(tables, rules) and share_no_fact(kept, moved, rules) {
    are_apart(tables.with_item_at(at, kept) + [moved], rules)
  }

  if are_apart(tables, rules) and share_no_fact(kept, moved, rules) {
    prove every other in 0..tables.size { other == at or share_no_fact(tables[other], kept, rules) }
    prove every other in 0..tables.size {
      other == at or share_no_fact(tables[other], moved, rules)
    }
  }
}

// What the rules imply is true of real rows.
pub proof fn key_decides_row(a: Row, b: Row, key: [Size], table: [Size], rules: [Rule]) {
  require decides_all(key, table, rules), every rule in rules { not contradict(a, b, rule) }
  claim if agree(a, b, key) { agree(a, b, table) }

  pair = Agreement {
    columns: (key + rules.map(rule => rule.decided)).filter(at => a.get(at) == b.get(at)),
  }

  prove pair.keeps(rules)
}

// In a normal table, the columns that a rule is given are a key, so their values don't repeat.
pub proof fn is_stored_once(rule: Rule, table: [Size], stored: [Row], rules: [Rule]) {
  require is_normal(table, rules), are_distinct_in(stored, table), all_fit(rules, stored)
  require rules.has(rule),
    includes(table, rule.given),
    table.has(rule.decided),
    not rule.given.has(rule.decided)
  claim are_distinct_in(stored, rule.given)

  prove holds_fact(table, rule.given, rule.decided, rules)
  prove every a in stored {
    every b in stored {
      if agree(a, b, rule.given) { agree(a, b, table) }
    }
  } by {
    key_decides_row(a, b, rule.given, table, rules)
  }
}
