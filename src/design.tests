import ./samples { product_decides_price }

test "a column needs a name of its own" {
  var design = Design.example()
  expect design.rename(0, " ") fails :blank_name
  expect design.rename(each(0, 5), "City ") fails :name_taken
  design.rename(2, " City ")
  expect design.names[2] == "City"
}

test "a new column gets a name that isn't taken, and a blank in each row" {
  var design = Design.new(["Column 2"], [["x"]])
  design.add_column()
  expect design.names == ["Column 2", "column 3"] and design.rows == [["x", ""]]
}

test "a new column skips every name that's taken" {
  var design = Design.new(["column 3", "COLUMN 4"], [])
  design.add_column()
  expect design.names[2] == "column 5"
}

test "a table has columns, and rows to match" {
  expect Design.new([], []) fails :no_columns
  expect Design.new(["a", "a"], []) fails :name_taken
  expect Design.new(["a", "b"], [["1"]]) fails :uneven_row
  var design = Design.new(["a"], [])
  expect design.remove_column(0) fails :no_columns
}

test "spaces around a value are dropped" {
  var design = Design.blank()
  design.set_cell(0, 1, " New York\u{a0}")
  expect design.rows == [["", "New York"]]
}

test "removing a column drops its rules, and the others keep their meaning" {
  var design = Design.example()
  for rule in [
    Rule { given: [0], decided: 1 },
    Rule { given: [0, 1], decided: 2 },
    product_decides_price,
  ] {
    design.confirm(rule)
  }

  design.set_split([[0, 1, 3], [3, 4]])
  design.remove_column(1)
  expect design.names == ["order", "city", "product", "price", "quantity"]
  expect design.rows[0] == ["1001", "Leeds", "PEN", "2.50", "4"]
  expect design.confirmed == [Rule { given: [2], decided: 3 }]
  expect design.split == [[0, 2], [2, 3]]
}

test "a rule is confirmed once, and can be withdrawn" {
  var design = Design.example()
  design.confirm(product_decides_price)
  design.confirm(product_decides_price)
  expect design.confirmed == [product_decides_price]
  design.withdraw(product_decides_price)
  expect design == Design.example()
}

test "a rule has to say something" {
  var design = Design.example()
  expect design.confirm(Rule { given: [], decided: 1 }) fails :nothing_given
  expect design.confirm(Rule { given: [0, 1], decided: 1 }) fails :decides_itself
}

test "a table's columns stay in order, however they're picked" {
  var design = Design.example()
  design.add_table()
  for column in [4, 0, 2, 4, 1] { design.toggle_in_table(0, column) }
  expect design.split == [[0, 1, 2]]
}
