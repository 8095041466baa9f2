// A rule says that some columns decide another. Two rows are enough to contradict one.
import ./columns {
  Columns, Row, after_removing, agree, all_have_width, has_all, includes, project, rejoins_exactly,
  values_in,
}

// Rows that agree in the `given` columns also agree in the `decided` one.
pub data Rule { given: Columns, decided: Size }

// The positions of two rows that contradict a rule.
pub data Conflict { first: Size, second: Size }

pub spec fn contradict(a: [Text], b: [Text], rule: Rule) -> Bool {
  agree(a, b, rule.given) and a.get(rule.decided) != b.get(rule.decided)
}

pub spec fn fits(rule: Rule, rows: [Row]) -> Bool {
  every a in rows {
    every b in rows { not contradict(a, b, rule) }
  }
}

pub spec fn refutes(conflict: Conflict, rule: Rule, rows: [Row]) -> Bool {
  conflict.first < conflict.second < rows.size
    and contradict(rows[conflict.first], rows[conflict.second], rule)
}

pub fn Rule.columns(self) -> List<Size> { @given + [@decided] }

pub spec fn Rule.mentions(self, column: Size) -> Bool { @given.has(column) or @decided == column }

// It's given only other columns, of a table that's this wide.
pub spec fn Rule.is_proper(self, width: Int) -> Bool {
  every column in @given { column < width and column != @decided }
}

// The rule as the learner reads it.
pub spec fn Rule.named(self, names: [Text]) -> (List<Text?>, Text?) {
  (columns.named(@given, names), names.get(@decided))
}

// Returns the same rule once a column has been removed, or none if it was about that column.
pub fn Rule.after_removing(self, removed: Size) -> Rule? {
  claim (result is none) == @mentions(removed)
  claim every names: List<Text> {
    if result is some(moved) and removed < names.size {
      moved.named(names.without(removed)) == @named(names)
    }
  }

  if @columns().has(removed) { return none }
  Rule {
    given: after_removing(@given, removed),
    decided: if @decided > removed { @decided - 1 } else { @decided },
  }
}

// Returns the first row that contradicts an earlier one, and that earlier one.
pub fn Rule.find_conflict(self, rows: [Row]) -> Conflict? {
  claim if result is some(conflict) { refutes(conflict, self, rows) } else { fits(self, rows) }

  var first_with = Map<Row, Size>()
  for second, row in rows {
    invariant every earlier in rows[..second] {
      every column in @given { column < earlier.size }
    }

    invariant every values, first in first_with {
      first < second and values == values_in(rows[first], @given)
    }

    invariant every at in 0..second {
      first_with.get(values_in(rows[at], @given)) is some(first)
        and rows[first].get(@decided) == rows[at].get(@decided)
    }

    values = project(row, @given)
    if first_with.get(values) is some(first) {
      if rows[first][@decided] != row[@decided] { return Conflict { first, second } }
    } else {
      first_with[values] = second
    }
  }

  prove every a in rows {
    every b in rows { not contradict(a, b, self) }
  } by {
    columns.agreeing_rows_project_alike(a, b, @given)
  }

  none
}

pub spec fn all_fit(rules: [Rule], rows: [Row]) -> Bool {
  every rule in rules { fits(rule, rows) }
}

// The split rejoins exactly for every sample that fits the rules.
pub spec fn is_safe(tables: [Columns], rules: [Rule], width: Int) -> Bool {
  every sample: List<Row> {
    if all_have_width(sample, width) and all_fit(rules, sample) {
      rejoins_exactly(tables, sample, width)
    }
  }
}

pub spec fn decides(given: [Size], decided: [Size], rows: [Row]) -> Bool {
  every a in rows {
    every b in rows {
      if agree(a, b, given) { agree(a, b, decided) }
    }
  }
}

// `given` decides those columns in every sample that fits the rules.
pub spec fn follows(rules: [Rule], given: [Size], decided: [Size]) -> Bool {
  every sample: List<Row> {
    if all_fit(rules, sample) { decides(given, decided, sample) }
  }
}

// The columns in which two rows agree.
pub spec data Agreement { columns: List<Size> }

pub spec fn Agreement.keeps(self, rules: [Rule]) -> Bool {
  every rule in rules {
    if includes(@columns, rule.given) { @columns.has(rule.decided) }
  }
}

// Any two rows that keep the rules and agree in `given` also agree in `decided`.
pub spec fn implies(rules: [Rule], given: [Size], decided: Size) -> Bool {
  opaque
  every pair: Agreement {
    if pair.keeps(rules) and includes(pair.columns, given) { pair.columns.has(decided) }
  }
}

pub proof fn more_implies_more(rules: [Rule], fewer: [Size], more: [Size]) {
  require includes(more, fewer)
  claim every column: Size {
    if implies(rules, fewer, column) { implies(rules, more, column) }
  }
}

// Returns the given columns and all that they decide, through any chain of rules, in no order.
pub fn closure(rules: [Rule], given: [Size]) -> List<Size> {
  claim follows(rules, given, result)
  claim every column in given { result.has(column) }
  claim every column: Size { result.has(column) == implies(rules, given, column) }

  var known = copy given
  loop {
    invariant follows(rules, given, known)
    invariant every column in known { implies(rules, given, column) }

    next = rules.first_where(rule => not known.has(rule.decided) and has_all(known, rule.given))
    known.push((next else return known).decided)
  }
}
