import ./plain { plain_join }
import ./proposal { propose }
import ./samples { FewMasks, FewRules, Mask, SmallRow, parse_rows, rows_of, split_of }

test "a table stores each of its rows once" {
  expect stored_rows(parse_rows("pen 2 x, ink 6 x, pen 2 y"), [0, 1])
    == parse_rows("pen 2 x, ink 6 x")
}

test "joining on a city mixes up its customers' products" {
  sample = parse_rows("Ada Leeds pen, Cleo Leeds ink, Ben York pen")
  expect rejoin(sample, 3, [[0, 1], [1, 2]]) == Rejoined {
    true_rows: sample,
    false_rows: parse_rows("Ada Leeds ink, Cleo Leeds pen"),
    is_complete: true,
  }
}

test "identical rows come back once" {
  expect rejoin(parse_rows("a 1, a 1"), 2, [[0], [1]]).true_rows == parse_rows("a 1")
}

test "an empty sample rejoins to nothing" {
  expect rejoin([], 2, [[0], [1]]) == Rejoined { true_rows: [], false_rows: [], is_complete: true }
}

test "a join of ten billion rows stops early, and says so" {
  sample = List.filled_by(10, row => List.filled(10, "{row}"))
  rejoined = rejoin(sample, 10, List.filled_by(10, column => [column]))
  expect not rejoined.is_complete and rejoined.false_rows.size >= max_extra_rows
}

test "it gives each row of the plain join once" (small: List<SmallRow>, masks: FewMasks) {
  sample = rows_of(small)
  tables = split_of(masks)
  rejoined = rejoin(sample, samples.width, tables)
  expected = plain_join(sample, tables)
  expect rejoined.is_complete
  expect Set.of(rejoined.true_rows) == Set.of(sample)
  expect Set.of(rejoined.false_rows) == expected.difference(Set.of(sample))
  expect rejoined.true_rows.size + rejoined.false_rows.size == expected.size
}

test "a proposal rejoins to exactly the distinct rows" (small: List<SmallRow>, picks: FewRules) {
  rules = picks.map(samples.rule_of)
  sample = samples.rows_fitting(rules, rows_of(small))
  tables = propose(samples.width, rules)
  rejoined = rejoin(sample, samples.width, tables)
  expect plain_join(sample, tables) == Set.of(sample)
  expect rejoined.is_complete and rejoined.false_rows.is_empty()
  expect rejoined.true_rows.sorted() == Set.of(sample).keys().sorted()
}

test "a step of a join keeps the order of both sides, and its first rows if it stops" (
  small: List<SmallRow>,
  first: Mask,
  second: Mask,
  max_rows: u8,
) {
  (sample, known, table) = (rows_of(small), samples.columns_of(first), samples.columns_of(second))
  stored = stored_rows(sample, table)
  var expected = List<Row>()
  for row in sample {
    for source in stored {
      if table.any(at => known.has(at) and row[at] != source[at]) { continue }
      expected.push(List.filled_by(row.size, at => if table.has(at) {
        source[at]
      } else {
        row[at]
      }))
    }
  }

  joined =
    Partial { rows: sample, known, is_complete: true }.join(stored, samples.width, table, max_rows)
  expect joined.rows == expected.first_items(max_rows)
  expect joined.is_complete == (expected.size <= max_rows)
}
