import ./learner { Learner, down, escape, left, right }
import ./rules { Rule }

test "a written rule is tried on the sample before it's confirmed" {
  var learner = Learner()
  learner.press("w{right}{right} {down}{left} ")
  expect learner.sees(`city → customer is broken. Rows 1 and 5 both have city "Leeds"`)
  learner.press(escape)
  expect learner.app.design() == Design.example() and not learner.sees("broken")
}

test "a rule with several columns can be written and confirmed" {
  var learner = Learner()
  learner.press("w{right} {left} {down}{right}{right} ")
  expect learner.sees("These columns [x] [x] [ ] [ ]") and learner.sees("decide [ ] [ ] [x] [ ]")
  expect learner.sees("order + customer → city fits the sample.")
  learner.press("\r")
  expect learner.app.design().confirmed == [Rule { given: [0, 1], decided: 2 }]
  expect learner.sees("confirmed order + customer → city")
}

test "a column can't be on both sides, and half a rule isn't confirmed" {
  var learner = Learner()
  learner.press("w {down} \r")
  expect learner.sees("Pick at least one column") and learner.app.design().confirmed.is_empty()
}
