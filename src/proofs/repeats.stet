// The terms and lemmas that the proofs about repeats use. None of this runs.
part of repeats

// Each answer says whether its columns decide this one.
spec fn are_right(answers: Map<Columns, Bool>, column: Size, rules: [Rule]) -> Bool {
  every given, answer in answers { answer == implies(rules, given, column) }
}

// Any of the columns in `among` that decide this one include one of the sets, or else are all
// within one that's still waiting to be searched.
spec fn accounts_for_all(
  sets: [Columns],
  waiting: [Columns],
  column: Size,
  among: [Size],
  rules: [Rule],
) -> Bool {
  every given: Columns {
    if includes(among, given) and implies(rules, given, column) {
      (any set in sets { includes(given, set) })
        or any within in waiting { includes(within, given) }
    }
  }
}

// This row of the table `source` comes before the cell's, and shares its fact.
spec fn Storage.repeats_from(self, cell: Cell, source: Size, row: Size) -> Bool {
  earlier = Cell { table: source, row, column: cell.column }
  earlier.is_before(cell) and @share_fact(earlier, cell)
}

// An earlier row in the table `source` shares the cell's fact, and the rule applies to the two
// rows.
spec fn Storage.repeats_by(self, cell: Cell, source: Size, rule: Rule) -> Bool {
  opaque
  rule.decided == cell.column and any earlier: Cell {
    earlier.table == source
      and earlier.is_before(cell)
      and @share_fact(earlier, cell)
      and agree(@row_of(earlier), @row_of(cell), rule.given)
  }
}

// `after` has all that `before` had, and whatever else it has is a repeat.
spec fn Storage.only_adds_repeats(self, before: Set<Cell>, after: Set<Cell>) -> Bool {
  (every cell in before { after.has(cell) })
    and every cell in after { before.has(cell) or @is_repeat(cell) }
}

// `found` has each cell of `table` that repeats a fact from `source` by this rule.
spec fn Storage.has_found_by(
  self,
  found: Set<Cell>,
  table: Size,
  source: Size,
  rule: Rule,
) -> Bool {
  every cell: Cell {
    if cell.table == table and @repeats_by(cell, source, rule) { found.has(cell) }
  }
}

// `found` has each cell of `table` that repeats a fact from `source`.
spec fn Storage.has_found(self, found: Set<Cell>, table: Int, source: Int) -> Bool {
  every a: Cell {
    every b: Cell {
      if a.table == source and b.table == table and a.is_before(b) and @share_fact(a, b) {
        found.has(b)
      }
    }
  }
}

pub proof fn Storage.share_just_if_decided(self, a: Cell, b: Cell, given: [Size]) {
  require @has(a), @has(b), a.column == b.column
  claim if includes(given, @in_common(a, b)) and @share_fact(a, b) {
    implies(@rules, given, a.column)
  }

  claim if includes(@in_common(a, b), given) and implies(@rules, given, a.column) {
    @share_fact(a, b)
  }
}

// Any chain of rules ends in one that decides the column.
pub proof fn Storage.has_last_rule(self, a: Cell, b: Cell) {
  require @keeps_rules(), @share_fact(a, b)
  claim any rule in @rules {
    rule.decided == a.column
      and not rule.given.has(a.column)
      and agree(@row_of(a), @row_of(b), rule.given)
  }

  pair = Agreement {
    columns: (@in_common(a, b) + @rules.map(rule => rule.decided)).filter(
      at => at != a.column and @row_of(a).get(at) == @row_of(b).get(at)
    ),
  }

  prove not pair.keeps(@rules)
}

// Two rows that share a fact agree in one of the sets that decide it.
proof fn Storage.some_set_finds_each(
  self,
  table: Size,
  source: Size,
  rule: Rule,
  others: [Size],
  sets: [Columns],
) {
  require table < @tables.size, source < @tables.size
  require every other: Size {
    others.has(other)
      == (other != rule.decided and @tables[source].has(other) and @tables[table].has(other))
  }

  require accounts_for_all(sets, [], rule.decided, others, @rules)
  claim every cell: Cell {
    if cell.table == table and @repeats_by(cell, source, rule) {
      any given in sets {
        @repeats_by(cell, source, Rule { given, decided: rule.decided })
      }
    }
  }

  prove every a: Cell {
    every b: Cell {
      if a.table == source
          and b.table == table
          and b.column == rule.decided
          and a.is_before(b)
          and @share_fact(a, b) {
        any given in sets {
          @repeats_by(b, source, Rule { given, decided: rule.decided })
        }
      }
    }
  } by {
    if a.table == source and b.table == table and b.column == rule.decided and @share_fact(a, b) {
      prove any given in sets { agree(@row_of(a), @row_of(b), given) }
    }
  }
}

proof fn Storage.every_rule_finds_all(self, found: Set<Cell>, table: Size, source: Size) {
  require @keeps_rules()
  require every cell: Cell {
    every rule in @rules {
      if cell.table == table and @repeats_by(cell, source, rule) { found.has(cell) }
    }
  }

  claim @has_found(found, table, source)

  prove every a: Cell {
    every b: Cell {
      if a.is_before(b) and @share_fact(a, b) {
        any rule in @rules { @repeats_by(b, a.table, rule) }
      }
    }
  } by {
    @has_last_rule(a, b)
  }
}

// Tables that store each fact once, as the proposal's do, have no repeats whatever their rows are.
pub proof fn Storage.has_no_repeats(self) {
  require @keeps_rules(), store_each_fact_once(@tables, @rules), @stored.size == @tables.size
  require every at, table in @tables { are_distinct_in(@stored[at], table) }
  claim every cell: Cell { not @is_repeat(cell) }

  prove every a: Cell {
    every b: Cell {
      if a.is_before(b) { not @share_fact(a, b) }
    }
  } by {
    if @share_fact(a, b) {
      given = @in_common(a, b)
      prove holds_fact(@tables[a.table], given, a.column, @rules)
      prove holds_fact(@tables[b.table], given, a.column, @rules)
      if a.table == b.table {
        normal_form.key_decides_row(@row_of(a), @row_of(b), given, @tables[a.table], @rules)
      }
    }
  }
}
