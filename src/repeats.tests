import ./plain { plain_repeats, plain_rules_in_use, plainly_implies, sample_pieces, split_pieces }
import ./rejoin { stored_rows }
import ./samples { FewMasks, FewRules, Mask, SmallRow, columns_of, design_of, fitting_design }
import ./trial

type SomeRows = List<SmallRow> where it.size <= 10

fn storage_of(design: Design, tables: [Columns]) -> Storage {
  stored = tables.map(table => stored_rows(design.rows, table))
  Storage { tables, stored, rules: design.find_rules_in_use() }
}

test "sharing a fact with a later row doesn't make a repeat" {
  expect Storage.of_sample(samples.linked_by_third_row()).repeats().keys()
    == [Cell { row: 2, column: 2 }]
}

test "a chain of rules may lead through a column that no table has" {
  expect storage_of(samples.orders(), [[0, 2, 3]]).repeats()
    == Set.of([1, 3, 6].map(row => Cell { row, column: 2 }))
}

test "a column doesn't decide itself by way of another" {
  var design = Design.new(["a", "b", "c"], samples.parse_rows("1 x p, 1 x q"))
  design.confirm(Rule { given: [0], decided: 1 })
  design.confirm(Rule { given: [1], decided: 0 })
  expect storage_of(design, [[0, 2]]).repeats().is_empty()
  expect Storage.of_sample(design).repeats().size == 2
}

test "the sample's repeats are the plain version's" (small: SomeRows, picks: FewRules) {
  design = each(design_of(small, picks), fitting_design(small, picks))
  expect Storage.of_sample(design).repeats()
    == Set.of(plain_repeats([sample_pieces(design)], plain_rules_in_use(design)).keys())
}

test "a split's repeats are the plain version's" (
  small: SomeRows,
  picks: FewRules,
  masks: FewMasks,
) {
  design = each(design_of(small, picks), fitting_design(small, picks))
  tables = masks.map(mask => columns_of(mask))
  expect storage_of(design, tables).repeats()
    == Set.of(plain_repeats(split_pieces(design.rows, tables), plain_rules_in_use(design)).keys())
}

test "every pair of tables has the plain version's repeats, where chains of rules meet" {
  rows: List<SmallRow> = List.filled_by(6, n => [n % 3, n / 3, 0, n % 2, 0])
  var design = design_of(rows, [])
  for (given, decided) in [(0b00001, 2), (0b00010, 2), (0b01100, 4), (0b10000, 2)] {
    design.confirm(Rule { given: columns_of(given), decided })
  }

  tables = [columns_of(each(16..32)), columns_of(each(16..32))]
  expect storage_of(design, tables).repeats()
    == Set.of(plain_repeats(split_pieces(design.rows, tables), design.confirmed).keys())
}

test "the sets that decide a column are just those with none to spare" (
  picks: FewRules,
  mask: Mask,
) {
  rules = design_of([], picks).confirmed
  among = columns_of(mask).filter(at => at != 0)
  deciding = List.filled_by(32, bits => columns_of(bits)).filter(given => {
    has_all(among, given) and plainly_implies(rules, Rule { given, decided: 0 })
  })

  shortest = deciding.filter(set => deciding.all(other => other == set or not has_all(set, other)))
  expect deciding_sets(0, among, rules, max_tries: 100)?.sorted() == shortest.sorted()
}

test "repeats are found where chains can start from a million sets of columns" {
  // Either of two columns decides each of 20 that the table lacks, and those decide the last.
  rows = List.filled_by(
    40,
    row => List.filled_by(61, at => "{if at < 40 and at % 2 == 1 { row } else { row / 20 }}"),
  )
  var design = Design.new(List.filled_by(61, at => "c{at}"), rows)
  for at in 0..40 { design.confirm(Rule { given: [at], decided: 40 + at / 2 }) }
  design.confirm(Rule { given: List.filled_by(20, at => 40 + at), decided: 60 })
  found = storage_of(design, [all_columns(40) + [60]]).repeats()
  expect found
    == Set.of(all_columns(40).filter(row => row % 20 != 0).map(row => Cell { row, column: 60 }))
}

test "the plain version finds no repeat in the proposal" (small: SomeRows, picks: FewRules) {
  design = each(design_of(small, picks), fitting_design(small, picks))
  tables = trial.proposed_tables(design)
  expect plain_repeats(split_pieces(design.rows, tables), plain_rules_in_use(design)).is_empty()
}

test "an explanation has the first row that shares the fact, and just enough columns" (
  small: SomeRows,
  picks: FewRules,
  masks: FewMasks,
) {
  design = fitting_design(small, picks)
  tables = masks.map(mask => columns_of(mask))
  (storage, pieces) = each(
    (Storage.of_sample(design), List.filled(1, sample_pieces(design))),
    (storage_of(design, tables), split_pieces(design.rows, tables)),
  )

  expected = plain_repeats(pieces, design.confirmed)
  for table, rows in pieces {
    for row in 0..=rows.size {
      for column in 0..samples.width {
        cell = Cell { table, row, column }
        expect storage.explain(cell)?.first == expected.get(cell)
        Explanation { first, given, values } = storage.explain(cell) else continue
        for at in given + [column] {
          expect rows[row][at] == values[at] and pieces[first.table][first.row][at] == values[at]
          rest = Rule { given: given.filter(other => other != at), decided: column }
          expect plainly_implies(design.confirmed, rest) == (at == column)
        }
      }
    }
  }
}
