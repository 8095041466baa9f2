import ./plain { plain_join, plainly_fits }
import ./proposal { propose }
import ./samples { FewMasks, FewRules, Mask, SmallRow, rule, rule_of, split_of }

test "two tables are safe if what they share decides one of them" {
  tables: List<Columns> = [[0, 1], [1, 2]]
  expect is_guaranteed(3, tables, [rule([1], each(0, 2))])
  expect not is_guaranteed(3, tables, [rule([0], 1)])
  expect not is_guaranteed(3, tables, [])
}

test "a split can be safe though no two of its tables are" {
  tables: List<Columns> = [[0, 3], [0, 1], [1, 4], [2, 3, 4], [0, 4]]
  rules = [rule([0], 2), rule([1], 2), rule([2], 3), rule([3, 4], 2), rule([2, 4], 0)]
  expect is_guaranteed(5, tables, rules)
}

test "every proposal is guaranteed" (picks: FewRules) {
  rules = picks.map(rule_of)
  expect is_guaranteed(samples.width, propose(samples.width, rules), rules)
}

test "a guaranteed split has no false rows, and any other can have one" (
  small: List<SmallRow>,
  masks: FewMasks,
  picks: FewRules,
) {
  rules = picks.map(rule_of)
  tables = split_of(masks)
  if is_guaranteed(samples.width, tables, rules) {
    sample = samples.rows_fitting(rules, samples.rows_of(small))
    expect plain_join(sample, tables) == Set.of(sample)
  } else {
    sample = chase(samples.width, tables, rules)
    expect rules.all(each_rule => plainly_fits(each_rule, sample))
    expect not sample.has(List.filled(samples.width, copy wanted))
    expect tables.all(table => sample.any(row => table.all(column => row[column] == wanted)))
  }
}
