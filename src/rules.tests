import ./plain { plainly_fits }
import ./samples { SmallRow, SmallRule, parse_rows, rows_of, rule_of }

const first_decides_second = Rule { given: [0], decided: 1 }

test "a conflict names the two rows" {
  rows = parse_rows("pen 2, ink 6, pen 2, ink 7")
  expect first_decides_second.find_conflict(rows) == Conflict { first: 1, second: 3 }
}

test "no rows, one row and identical rows contradict nothing" {
  expect first_decides_second.find_conflict([]) is none
  expect first_decides_second.find_conflict(parse_rows(each("pen 2", "pen 2, pen 2"))) is none
}

test "a blank is a value like any other" {
  expect first_decides_second.find_conflict([["pen", ""], ["pen", "2"]]) is not none
  expect first_decides_second.find_conflict([["", "1"], ["", "2"]]) is not none
}

test "values in neighboring columns don't run together" {
  expect Rule { given: [0, 1], decided: 2 }.find_conflict(parse_rows("ab c 1, a bc 2")) is none
}

test "there's a conflict just when the rule doesn't fit" (small: List<SmallRow>, pick: SmallRule) {
  rows = rows_of(small)
  rule = rule_of(pick)
  expect (rule.find_conflict(rows) is none) == plainly_fits(rule, rows)
}

test "a closure follows chains of rules, in any order" {
  rules = [
    Rule { given: [1, 2], decided: 3 },
    Rule { given: [0], decided: 1 },
    Rule { given: [1], decided: 0 },
  ]
  expect closure(rules, [0]).sorted() == [0, 1]
  expect closure(rules, [0, 2]).sorted() == [0, 1, 2, 3]
  expect closure(rules, [3]) == [3]
}
