import ./samples { product_decides_price }

fn example_split(take tables: List<Columns>) -> Design {
  var design = Design.example()
  design.set_split(tables)
  design
}

test "guesses alone propose no split" {
  expect try_proposal(Design.example()).tables == [[0, 1, 2, 3, 4, 5]]
}

test "a confirmed rule is used until the sample contradicts it" {
  var design = Design.example()
  design.confirm(product_decides_price)
  expect try_proposal(design).tables == [[0, 1, 2, 3, 5], [3, 4]]
  design.set_cell(2, 4, "2.75")
  expect try_proposal(design).tables == [[0, 1, 2, 3, 4, 5]]
}

test "a proposal is rejoined in full, though a bad order of joins would make too many rows" {
  // Each order has two lines, and a customer of its own.
  rows = List.filled_by(300, line => ["{line / 2}", "c{line / 2}", "{line / 2 % 7}", "{line}"])
  var design = Design.new(["order", "customer", "city", "line"], rows.map(row => copy row[..]))
  design.confirm(Rule { given: [0], decided: 1 })
  design.confirm(Rule { given: [1], decided: 2 })
  trial = try_proposal(design)
  expect trial.tables.size == 3 and trial.rejoined.is_complete
}

test "a split on a guess is only lucky until the guess is confirmed" {
  var design = example_split([[0, 1, 2, 3, 5], [3, 4]])
  expect try_own_split(design).verdict == :lucky
  design.confirm(product_decides_price)
  expect try_own_split(design).verdict == :guaranteed
  design.set_cell(2, 4, "2.75")
  expect try_own_split(design).verdict == :invents_rows
}

test "a false row is traced to the rows that it's made of" {
  design = example_split([[0, 2, 3, 4, 5], [1, 2]])
  trial = try_own_split(design)
  expect trial.rejoined.false_rows.size == 5
  expect trial.rejoined.false_rows[0] == ["1001", "Cleo", "Leeds", "PEN", "2.50", "4"]
  expect trial.sources(trial.rejoined.false_rows[0], design.rows) == [0, 4]
}

test "a split that leaves out columns isn't rejoined" {
  expect try_own_split(example_split([[0, 1, 2], [], [2, 4]])).verdict == :leaves_out([3, 5])
  expect try_own_split(example_split([])).verdict == :leaves_out([0, 1, 2, 3, 4, 5])
}

test "a join that's cut short before any false row is undecided" {
  expect try_own_split(samples.too_large_to_check()).verdict == :undecided
}
