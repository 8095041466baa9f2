import ./learner { Learner, backspace, down, right }
import ./rules { Rule }

fn with_intended_rules() -> Learner {
  var learner = Learner()
  for rule in ["order → customer", "customer → city", "product → price"] {
    learner.toggle_rule(rule)
  }

  learner
}

test "with only guesses, the proposal says what to do" {
  var learner = Learner()
  learner.press("2")
  expect learner.sees("Guesses aren't enough to split on.") and not learner.sees("Table 2")
}

test "the proposal shows each fact once, and the rows that come back" {
  var learner = with_intended_rules()
  learner.press("2")
  expect learner.sees("│ order product quantity order customer product price customer city │")
  expect learner.sees("│ 1002 PEN 1 1003 Cleo PAD 3.75 Cleo Leeds │")
  expect learner.sees("│ 1003 INK 1 │")
  expect learner.sees("exactly the sample's 7 distinct rows")
    and learner.sees("ok 1001 Ada Leeds PEN 2.50 4")
}

test "a repeated row comes back once" {
  var learner = with_intended_rules()
  learner.press("cc2")
  expect learner.app.design().rows.size == 9
    and learner.sees("exactly the sample's 7 distinct rows")
}

test "a broken rule is left out of the proposal until the edit is undone" {
  var learner = with_intended_rules()
  learner.press("{down.repeat(2)}{right.repeat(4)}{backspace}9\r2")
  expect learner.sees("Not used: product → price, which rows 1 and 3 break.")
    and not learner.sees("Table 4")
  learner.press("u")
  expect learner.sees("Table 4") and not learner.sees("Not used")
}

test "the proposal says when no table can hold a rule" {
  var design = Design.new(["street", "city", "postcode"], [])
  design.confirm(Rule { given: [0, 1], decided: 2 })
  design.confirm(Rule { given: [2], decided: 1 })
  var learner = Learner(design)
  learner.press("2")
  expect learner.sees("Only a join can check: street + city → postcode.")
}
