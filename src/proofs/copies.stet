// The terms and lemmas that the proofs about copies use. None of this runs.
part of copies

// Whether one of the rules ties these rows of the sample together.
spec fn are_tied(a: [Text], b: [Text], rules: [Rule]) -> Bool {
  any rule in rules { agree(a, b, rule.given) }
}

// No row is listed twice, and each after the first is tied to one that's listed before it.
spec fn are_linked(found: [Size], rows: [Row], rules: [Rule]) -> Bool {
  (every at, row in found { row < rows.size and not found[..at].has(row) })
    and every at in 1..found.size {
      any earlier in found[..at] { are_tied(rows[earlier], rows[found[at]], rules) }
    }
}

// If the rules all decide one column, the rows that are found have the same value in it.
spec fn has_one_value(found: [Size], start: Size, rows: [Row], rules: [Rule]) -> Bool {
  every column: Size {
    if (every rule in rules { rule.decided == column and fits(rule, rows) }) {
      every at in found {
        (rows.get(at) else []).get(column) == (rows.get(start) else []).get(column)
      }
    }
  }
}

// Each rule's groups still have every row that isn't found, under its values in the given columns.
spec fn has_unfound(
  groups: [Map<Row, List<Size>>],
  is_found: [Bool],
  rows: [Row],
  rules: [Rule],
) -> Bool {
  groups.size == rules.size and is_found.size == rows.size and every at, rule in rules {
    (every b, row in rows {
      is_found[b] or (groups[at].get(values_in(row, rule.given)) is some(group) and group.has(b))
    })
      and every values, group in groups[at] {
        every b in group { b < rows.size and values_in(rows[b], rule.given) == values }
      }
  }
}

// Rows of the sample have every column, so they never need a chain of rules.
proof fn tied_rows_share(design: Design, sample: Storage, a: Size, b: Size, column: Size) {
  require sample.is_sample_of(design), sample.keeps_rules()
  require a < design.rows.size, b < design.rows.size, column < design.width()
  claim rows_share(sample, a, b, column)
    == are_tied(design.rows[a], design.rows[b], sample.rules.filter(rule => rule.decided == column))

  (first, second) = (Cell { row: a, column }, Cell { row: b, column })
  if sample.share_fact(first, second) { sample.has_last_rule(first, second) }
  prove every rule in sample.rules {
    if rule.decided == column and agree(design.rows[a], design.rows[b], rule.given) {
      sample.share_fact(first, second)
    }
  } by {
    sample.share_just_if_decided(first, second, rule.given)
  }
}

// Rows that the rule ties together either both take the value, or are both left alone.
proof fn still_fits(rule: Rule, rows: [Row], after: [Row], changed: [Size], value: Str) {
  require fits(rule, rows), not rule.given.has(rule.decided)
  require is_set_in(after, rows, changed, rule.decided, value)
  require every a in changed {
    every b, other in rows {
      if a < rows.size and agree(rows[a], other, rule.given) { changed.has(b) }
    }
  }

  claim fits(rule, after)
}
