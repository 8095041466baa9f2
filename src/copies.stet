// Finds a cell's copies in the sample, so that a fact can be changed everywhere at once.
part proofs/copies

import ./columns { Row, agree, group_rows, project, values_in }
import ./design { Design, is_set_in }
import ./repeats { Cell, Storage }
import ./rules { Rule, fits }

spec fn rows_share(sample: Storage, a: Size, b: Size, column: Size) -> Bool {
  sample.share_fact(Cell { row: a, column }, Cell { row: b, column })
}

// Each row after the first shares the fact with one that's listed before it, and none is left out.
spec fn are_copies(sample: Storage, rows: [Size], column: Size) -> Bool {
  (every at in 1..rows.size {
    any earlier in rows[..at] { rows_share(sample, earlier, rows[at], column) }
  })
    and (every at, row in rows { not rows[..at].has(row) })
    and every a in rows {
      every b: Size {
        if rows_share(sample, a, b, column) { rows.has(b) }
      }
    }
}

// Returns this row of the sample, the rows that share its fact in the column, and so on from them.
pub fn rows_with_copies(design: Design, row: Size, column: Size) -> List<Size> {
  require row < design.rows.size, column < design.width()
  claim result.first() == row and are_copies(Storage.of_sample(design), result, column)

  // They have one value now, and giving them any other breaks no rule that decides the column.
  claim every at in result {
    at < design.rows.size and design.rows[at][column] == design.rows[row][column]
  }

  claim every after: List<Row> {
    every value: Text {
      every rule in design.rules_in_use() {
        if rule.decided == column and is_set_in(after, design.rows, result, column, value) {
          fits(rule, after)
        }
      }
    }
  }

  // Rows of the sample have every column, so they never need a chain of rules.
  sample = Storage.of_sample(design)
  rules = sample.rules.filter(rule => rule.decided == column)
  found = tied_rows(design.rows, row, rules)
  prove every a: Size {
    every b: Size {
      if a < design.rows.size and b < design.rows.size {
        rows_share(sample, a, b, column) == are_tied(design.rows[a], design.rows[b], rules)
      }
    }
  } by {
    tied_rows_share(design, sample, a, b, column)
  }

  prove every after: List<Row> {
    every value: Text {
      every rule in design.rules_in_use() {
        if rule.decided == column and is_set_in(after, design.rows, found, column, value) {
          fits(rule, after)
        }
      }
    }
  } by {
    still_fits(rule, design.rows, after, found, value)
  }

  found
}

// Returns the row at `start`, those that a rule ties to it, and so on from them.
fn tied_rows(rows: [Row], start: Size, rules: [Rule]) -> List<Size> {
  proved require start < rows.size
  claim result.first() == start and are_linked(result, rows, rules)
  claim every a in result {
    every b, other in rows {
      if are_tied(rows[a], other, rules) { result.has(b) }
    }
  }

  claim every column: Size {
    if (every rule in rules { rule.decided == column and fits(rule, rows) }) {
      every at in result { rows[at].get(column) == rows[start].get(column) }
    }
  }

  var found: List<Size> = [start], done: Size = 0
  var is_found = List.filled_by(rows.size, at => at == start)

  // For each rule, the groups of rows that it ties together. Each is taken out once it's reached.
  var groups = rules.map(rule => group_rows(rows, rule.given))
  while done < found.size {
    invariant has_unfound(groups, is_found, rows, rules)
    invariant found.first() == start and are_linked(found, rows, rules)
    invariant every at, is_in in is_found { is_in == found.has(at) }
    invariant every a in found[..done] {
      every b, other in rows {
        if are_tied(rows[a], other, rules) { is_found[b] }
      }
    }

    invariant has_one_value(found, start, rows, rules)

    from = found[done]
    for at, rule in rules {
      invariant found.first() == start and are_linked(found, rows, rules)
      invariant done < found.size and found[done] == from
      invariant has_unfound(groups, is_found, rows, rules)
      invariant every b, is_in in is_found { is_in == found.has(b) }
      invariant has_one_value(found, start, rows, rules)
      invariant every b, other in rows {
        if are_tied(rows[from], other, rules[..at]) { is_found[b] }
      }

      key = project(rows[from], rule.given)
      prove every other in rows {
        agree(rows[from], other, rule.given) == (values_in(other, rule.given) == key)
      } by {
        columns.agreeing_rows_project_alike(rows[from], other, rule.given)
      }

      group = groups[at].swap_remove(key) else continue
      prove every other in group {
        other < rows.size and agree(rows[from], rows[other], rule.given)
      }

      spec was_found = is_found
      for next, other in group {
        invariant found.first() == start and are_linked(found, rows, rules)
        invariant done < found.size and found[done] == from
        invariant has_one_value(found, start, rows, rules)
        invariant is_found.size == rows.size
        invariant every b, is_in in is_found {
          is_in == found.has(b) and is_in == (was_found[b] or group[..next].has(b))
        }

        if not is_found[other] {
          is_found[other] = true
          found.push(other)
        }
      }
    }

    done += 1
  }

  found
}
