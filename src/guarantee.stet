// Tells a split that the rules make safe from one that only happens to suit the sample.
//
// The method is known as the chase. Imagine any row of the rejoin, and for each table a row of some
// sample that supplied its piece. The rules force some of those rows' other cells to be equal. The
// split is safe just if that turns one of them into the rejoined row itself.
import ./columns { Columns, Row, agree, all_have_width, is_in_join }
import ./rules { Conflict, Rule, all_fit, is_safe }

// Stands for the rejoined row's value in any column. It sorts before every other value.
const wanted = ""

// A row of some sample's rejoin, and for each table the row of that sample that supplied its piece.
spec data Origin { rejoined: Row, sources: List<Row> }

spec fn Origin.is_possible(self, width: Int, tables: [Columns]) -> Bool {
  @rejoined.size == width
    and all_have_width(@sources, width)
    and @sources.size == tables.size
    and every at, table in tables { agree(@rejoined, @sources[at], table) }
}

// The imagined rows are true of the real ones. Where two of them hold the same value, so do their
// sources, and where one holds `wanted`, its source has the rejoined row's value.
spec fn describe(rows: [Row], origin: Origin) -> Bool {
  (sources, width) = (origin.sources, origin.rejoined.size)
  sources.size == rows.size
    and all_have_width(sources, width)
    and all_have_width(rows, width)
    and (every a in 0..rows.size {
      every b in 0..rows.size {
        every column in 0..width {
          if rows[a][column] == rows[b][column] { sources[a][column] == sources[b][column] }
        }
      }
    })
    and every at in 0..rows.size {
      every column in 0..width {
        if rows[at][column] == wanted { sources[at][column] == origin.rejoined[column] }
      }
    }
}

spec fn describe_every_origin(rows: [Row], width: Int, tables: [Columns], rules: [Rule]) -> Bool {
  every origin: Origin {
    if origin.is_possible(width, tables) and all_fit(rules, origin.sources) {
      describe(rows, origin)
    }
  }
}

// Each table's row is `wanted` in that table's columns.
spec fn supply_wanted(rows: [Row], width: Int, tables: [Columns]) -> Bool {
  rows.size == tables.size and all_have_width(rows, width) and every at, table in tables {
    every column in 0..width {
      if table.has(column) { rows[at][column] == wanted }
    }
  }
}

fn suppliers(width: Size, tables: [Columns]) -> List<Row> {
  claim supply_wanted(result, width, tables)
  claim every origin: Origin {
    if origin.is_possible(width, tables) { describe(result, origin) }
  }

  List.filled_by(tables.size, at => {
    List.filled_by(width, column => if tables[at].has(column) { copy wanted } else { "{at}" })
  })
}

fn replace_in_column(edit rows: List<Row>, column: Size, dropped: Str, kept: Str) {
  claim rows.size == (old rows).size
  claim every at, before in old rows {
    rows[at].size == before.size and every other, value in before {
      rows[at][other] == if other == column and value == dropped { kept } else { value }
    }
  }

  for edit row in rows {
    if row[column] == dropped { row[column] = copy kept }
  }
}

// Mends one conflict by making its two values one, and returns false if there was none.
fn mend_one_conflict(edit rows: List<Row>, rules: [Rule]) -> Bool {
  claim result or all_fit(rules, rows)
  claim rows.size == (old rows).size
  claim every at, before in old rows {
    rows[at].size == before.size and every column, value in before {
      if value == wanted { rows[at][column] == wanted }
    }
  }

  claim every origin: Origin {
    if all_fit(rules, origin.sources) and describe(old rows, origin) { describe(rows, origin) }
  }

  for rule in rules {
    Conflict { first, second } = rule.find_conflict(rows) else continue
    prove every origin: Origin {
      if all_fit(rules, origin.sources) and describe(rows, origin) {
        agree(origin.sources[first], origin.sources[second], rule.given)
          and origin.sources[first][rule.decided] == origin.sources[second][rule.decided]
      }
    }

    (a, b) = (rows[first][rule.decided], rows[second][rule.decided])
    (kept, dropped) = if a < b { (a, b) } else { (b, a) }
    replace_in_column(edit rows, rule.decided, dropped, kept)
    return true
  }

  false
}

fn chase(width: Size, tables: [Columns], rules: [Rule]) -> List<Row> {
  claim all_fit(rules, result) and supply_wanted(result, width, tables)
  claim describe_every_origin(result, width, tables, rules)

  var rows = suppliers(width, tables)
  while mend_one_conflict(edit rows, rules) {
    // Each step only makes cells equal that the rules force to be.
    invariant describe_every_origin(rows, width, tables, rules)
  }

  rows
}

// If one imagined row is all `wanted`, then its source is the rejoined row, which isn't false.
proof fn is_true_row(
  rejoined: Row,
  sample: [Row],
  rows: [Row],
  at: Size,
  tables: [Columns],
  rules: [Rule],
) {
  require all_have_width(sample, rejoined.size),
    all_fit(rules, sample),
    is_in_join(rejoined, sample, tables)
  require describe_every_origin(rows, rejoined.size, tables, rules)
  require at < rows.size, every value in rows[at] { value == wanted }
  claim sample.has(rejoined)

  sources =
    tables.map(table => sample.first_where(source => agree(rejoined, source, table)) else [])
  origin = Origin { rejoined, sources }
  prove every source in sources { sample.has(source) }
  prove origin.is_possible(rejoined.size, tables)
  prove all_fit(rules, sources)
  prove describe(rows, origin)
  prove sources[at] == rejoined
}

// Whether the tables rejoin without a false row for every sample that fits the rules.
pub fn is_guaranteed(width: Size, tables: [Columns], rules: [Rule]) -> Bool {
  claim result == is_safe(tables, rules, width)

  rows = chase(width, tables, rules)
  all_wanted = List.filled(width, copy wanted)
  if rows.find_where(row => row == all_wanted) is some(at) {
    prove every sample: List<Row> {
      every rejoined: Row {
        if rejoined.size == width
            and all_have_width(sample, width)
            and all_fit(rules, sample)
            and is_in_join(rejoined, sample, tables) {
          sample.has(rejoined)
        }
      }
    } by {
      is_true_row(rejoined, sample, rows, at, tables, rules)
    }

    return true
  }

  // The imagined rows are themselves a sample that fits the rules, and gains a false row.
  prove every at, table in tables { agree(all_wanted, rows[at], table) }
  false
}
