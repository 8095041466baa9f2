import ./learner { Learner, backspace, down, left, right }
import ./rules { Rule }
import ./samples

fn with_intended_rules() -> Learner {
  var learner = Learner()
  for rule in ["order → customer", "customer → city", "product → price"] {
    learner.toggle_rule(rule)
  }

  learner
}

test "with only guesses, the proposal says what to do" {
  var learner = Learner()
  learner.press("2")
  expect learner.sees("Guesses aren't enough to split on.") and not learner.sees("Table 2")
}

test "the proposal shows each fact once, and the rows that come back" {
  var learner = with_intended_rules()
  learner.press("2")
  expect learner.sees("│ order product quantity order customer product price customer city │")
  expect learner.sees("│ 1002 PEN 1 1003 Cleo PAD 3.75 Cleo Leeds │")
  expect learner.sees("│ 1003 INK 1 │")
  expect learner.sees("exactly the sample's 7 distinct rows")
    and learner.sees("ok 1001 Ada Leeds PEN 2.50 4")
}

test "a repeated row comes back once" {
  var learner = with_intended_rules()
  learner.press("cc2")
  expect learner.app.design().rows.size == 9
    and learner.sees("exactly the sample's 7 distinct rows")
}

test "a broken rule is left out of the proposal until the edit is undone" {
  var learner = with_intended_rules()
  learner.press("{down.repeat(2)}{right.repeat(4)}{backspace}9\r2")
  expect learner.sees("Not used: product → price, which rows 1 and 3 break.")
    and not learner.sees("Table 4")
  learner.press("u")
  expect learner.sees("Table 4") and not learner.sees("Not used")
}

test "the proposal says when no table can hold a rule" {
  var design = Design.new(["street", "city", "postcode"], [])
  design.confirm(Rule { given: [0, 1], decided: 2 })
  design.confirm(Rule { given: [2], decided: 1 })
  var learner = Learner(design)
  learner.press("2")
  expect learner.sees("Only a join can check: street + city → postcode.")
}

// Returns the keys that add a table with these columns to her split.
fn add_table(columns: [Size]) -> Text {
  "a" + columns.map(column => left.repeat(5) + right.repeat(column) + " ").join("")
}

test "her own split shows its false rows, and where they come from" {
  var learner = Learner()
  learner.press("3")
  expect learner.sees("Press a to add a table")
  learner.press(add_table([0, 2, 3, 4, 5]))
  expect learner.sees("Not in any table yet: customer.")
  learner.press(add_table([1, 2]))
  expect learner.sees("Rejoining invents 5 false rows.")
  expect learner.sees("false 1001 Cleo Leeds PEN 2.50 4 1 + 5")
  learner.press("v")
  expect learner.sees("│ 1002 York PEN 2.50 1 Cleo Leeds │")
}

test "a split that only suits the sample is called a guess" {
  var learner = Learner()
  learner.press("3" + add_table([0, 1, 2, 4, 5]) + add_table([3, 4]))
  expect learner.sees("exactly the sample's 7 distinct rows") and learner.sees("only a guess")
  learner.press("1")
  learner.toggle_rule("price → product")
  learner.press("3")
  expect learner.sees("It will for any") and not learner.sees("guess")
}

test "the proposal can be copied, changed and taken back" {
  var learner = with_intended_rules()
  learner.press("2p")
  expect learner.app.screen == :own_split and learner.app.design().split.size == 4
  learner.press("{right.repeat(3)} ")
  expect learner.app.design().split[0] == [0, 5] and learner.sees("Rejoining invents")
  learner.press("ddddd ")
  expect learner.app.design().split.is_empty()
  learner.press("uuuuu")
  expect learner.sees("It will for any")
}

test "a rejoin that's too large to list says so" {
  var design =
    Design.new(List.filled_by(10, at => "c{at}"), List.filled_by(10, n => List.filled(10, "{n}")))
  design.set_split(List.filled_by(10, at => [at]))
  var learner = Learner(design)
  learner.press("3")
  expect learner.sees("Rejoining invents at least 10,009 false rows.")
}

test "a rejoin that's too large to check isn't called exact" {
  var learner = Learner(samples.too_large_to_check())
  learner.press("3")
  expect learner.sees("The rejoin is too large to check") and not learner.sees("exact")
}

test "each screen opens on its first panel" {
  var learner = Learner()
  for (keys, focused) in [
    ("\t2", "tables"),
    ("\t3", "split"),
    ("\t1", "sample"),
    ("3v\t2", "tables"),
  ] {
    learner.press(keys)
    expect learner.session.focused_name() == focused
  }
}
