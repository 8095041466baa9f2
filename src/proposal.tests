import ./samples { SmallRule, columns_of, plainly_implies, rule_of }

type FewRules = List<SmallRule> where it.size <= 6

fn rule(given: Columns, decided: Size) -> Rule { Rule { given, decided } }

test "with no rules, the table stays whole" { expect propose(3, []) == [[0, 1, 2]] }

test "orders are split into lines, orders, products and customers" {
  // The columns are order, customer, city, product, price and quantity.
  rules = [rule([0], 1), rule([1], 2), rule([3], 4), rule([0, 3], 5)]
  tables = propose(6, rules)
  expect tables == [[0, 3, 5], [0, 1], [3, 4], [1, 2]]
  expect tables.map(table => key_of(table, rules)) == [[0, 3], [0], [3], [1]]
  expect rules_across_tables(tables, rules).is_empty()
}

test "a discount for each customer and product stays in one table" {
  // The columns are order, customer, product and discount.
  expect propose(4, [rule([0], 1), rule([1, 2], 3)]) == [[0, 2], [1, 2, 3], [0, 1]]
}

test "a rule that no table can hold is reported" {
  // The columns are street, city and postcode.
  rules = [rule([0, 1], 2), rule([2], 1)]
  tables = propose(3, rules)
  expect tables == [[0, 2], [1, 2]]
  expect rules_across_tables(tables, rules) == [rule([0, 1], 2)]
}

test "a fact that only a chain of rules reveals is found" {
  rules = [rule([0], 1), rule([1, 2], 3)]
  expect partial_keys(rules, [0, 2, 3, 4]) == [[0, 2]]
}

test "a table with many keys doesn't have all their combinations searched" {
  // Column 0 is a key, and so is each of twenty pairs.
  var rules = List<Rule>()
  for first in 1..41 by 2 {
    rules.extend([rule([first, first + 1], 0), rule([0], first), rule([0], first + 1)])
  }

  expect propose(41, rules).size == 1
}

test "each fact is stored once" (picks: FewRules) {
  rules = picks.map(rule_of)
  tables = propose(samples.width, rules)
  for at, table in tables {
    for mask in 1..32 {
      given = columns_of(mask)
      if not given.all(column => table.has(column)) { continue }
      decided = table.count(column => plainly_implies(rules, rule(given, column)))
      expect decided == given.size or decided == table.size
    }

    for other_at, other in tables {
      expect other_at == at or not table.all(column => other.has(column))
    }
  }
}

test "a table's key decides it, and has no spare column" (picks: FewRules, mask: samples.Mask) {
  rules = picks.map(rule_of)
  table = columns_of(mask)
  key = key_of(table, rules)
  expect table.all(column => plainly_implies(rules, rule(key, column)))
  expect key.all(spare => not plainly_implies(rules, rule(key.filter(at => at != spare), spare)))
}
