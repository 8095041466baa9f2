import random
import ./plain { plainly_implies }
import ./samples { FewRules, columns_of, rule, rule_of }

test "with no rules, the table stays whole" { expect propose(3, []) == [[0, 1, 2]] }

test "orders are split into lines, orders, products and customers" {
  // The columns are order, customer, city, product, price and quantity.
  rules = [rule([0], 1), rule([1], 2), rule([3], 4), rule([0, 3], 5)]
  tables = propose(6, rules)
  expect tables == [[0, 3, 5], [0, 1], [3, 4], [1, 2]]
  expect tables.map(table => key_of(table, rules)) == [[0, 3], [0], [3], [1]]
  expect rules_across_tables(tables, rules).is_empty()
}

test "a discount for each customer and product stays in one table" {
  // The columns are order, customer, product and discount.
  expect propose(4, [rule([0], 1), rule([1, 2], 3)]) == [[0, 2], [1, 2, 3], [0, 1]]
}

test "a rule that no table can hold is reported" {
  // The columns are street, city and postcode.
  rules = [rule([0, 1], 2), rule([2], 1)]
  tables = propose(3, rules)
  expect tables == [[0, 2], [1, 2]]
  expect rules_across_tables(tables, rules) == [rule([0, 1], 2)]
}

test "a fact that only a chain of rules reveals is found" {
  rules = [rule([0], 1), rule([1, 2], 3)]
  expect partial_keys(rules, [0, 2, 3, 4]) == [[0, 2]]
}

test "a table with many keys doesn't have all their combinations searched" {
  // Column 0 is a key, and so is each of twenty pairs.
  var rules = List<Rule>()
  for first in 1..41 by 2 {
    rules.extend([rule([first, first + 1], 0), rule([0], first), rule([0], first + 1)])
  }

  expect propose(41, rules).size == 1
}

test "each fact is stored once" (picks: FewRules) {
  rules = picks.map(rule_of)
  tables = propose(samples.width, rules)
  for at, table in tables {
    for mask in 1..32 {
      given = columns_of(mask)
      if not given.all(column => table.has(column)) { continue }
      decided = table.count(column => plainly_implies(rules, rule(given, column)))
      expect decided == given.size or decided == table.size
    }

    for other_at, other in tables {
      expect other_at == at or not table.all(column => other.has(column))
    }
  }
}

test "a table's key decides it, and has no spare column" (picks: FewRules, mask: samples.Mask) {
  rules = picks.map(rule_of)
  table = columns_of(mask)
  key = key_of(table, rules)
  expect table.all(column => plainly_implies(rules, rule(key, column)))
  expect key.all(spare => not plainly_implies(rules, rule(key.filter(at => at != spare), spare)))
}

// The tests below use nine columns, which is enough for long chains of rules. A set of columns is a
// number with a bit for each.
const wide = 9

fn bits_of(columns: [Size]) -> Int { columns.sum(column => 1 << column) }

fn is_within(part: Int, whole: Int) -> Bool { (part & whole) == part }

// Returns up to 16 rules, each given one to three columns.
fn random_rules(seed: u64) -> List<Rule> {
  var rng = random.new(seed), rules = List<Rule>()
  for _ in 0..rng.below(17) {
    var columns = all_columns(wide)
    rng.shuffle(edit columns)
    rules.push(rule(columns[1..2 + rng.below(3)].sorted(), columns[0]))
  }

  rules
}

// For each set of columns, all that two rows have to agree in if they agree in those.
fn plain_closures(rules: [Rule]) -> List<Int> {
  var closures = List.filled(1 << wide, (1 << wide) - 1)
  for agreed in 0..1 << wide {
    keeps_rules = rules.all(
      it => not is_within(bits_of(it.given), agreed) or is_within(1 << it.decided, agreed)
    )
    if not keeps_rules { continue }
    for given, edit decided in closures {
      if is_within(given, agreed) { decided &= agreed }
    }
  }

  closures
}

test "in a wider table, no fact repeats, and no table is part of another" (seed: u64) {
  rules = random_rules(seed)
  closures = plain_closures(rules)
  tables = propose(wide, rules).map(table => bits_of(table))
  for at, table in tables {
    expect tables.count(other => is_within(table, other)) == 1
    for given, closure in closures {
      decided = closure & table
      if not is_within(given, table) or decided == given { continue }
      expect decided == table
      expect tables[..at].all(other => not is_within(given, other) or (decided & other) == given)
    }
  }
}

test "a rule needs a join just if two rows could break it while each table looks right" (
  seed: u64,
) {
  rules = random_rules(seed)
  closures = plain_closures(rules)
  tables = propose(wide, rules)
  unnoticed = List.filled_by(1 << wide, agreed => agreed).filter(agreed => {
    tables.all(table => is_within(closures[agreed & bits_of(table)] & bits_of(table), agreed))
  })

  expect rules_across_tables(tables, rules) == rules.filter(it => {
    unnoticed.any(
      agreed => is_within(bits_of(it.given), agreed) and not is_within(1 << it.decided, agreed)
    )
  })
}
