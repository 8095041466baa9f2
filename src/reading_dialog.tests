import ./design { Design }
import ./learner { Learner, down, end, escape, home, right, up }
import ./rules { Rule }
import ./samples { orders }

fn move_to(row: Size, column: Size) -> Text { down.repeat(row - 1) + right.repeat(column) }

fn explanation(learner: Learner) -> Text {
  learner.lines_in("Repeat in full").filter(line => line != "escape close").join(" ")
}

fn says(first: Str, given: Str, decided: Str) -> Text {
  "The first row that shares this fact is {first}. Both rows have {given}. "
    + "By the confirmed rules, that decides {decided}."
}

test "? explains a repeat in the sample, and Esc goes back to it" {
  (keys, expected) = each(
    (move_to(7, 2), says("row 1", `customer "Ada"`, `city "Leeds"`)),
    (move_to(7, 1), says("row 6", `order "1004"`, `customer "Ada"`)),
  )

  var learner = Learner(orders())
  learner.press(keys)
  before = learner.frame.runs()
  expect learner.sees("? explain *")
  learner.press("?")
  expect explanation(learner) == expected
  learner.press("\rdeuD2{up}{escape}")
  expect learner.frame.runs() == before
}

test "? explains a repeat in her tables, and Esc goes back to it" {
  (design, keys, expected) = each(
    (
      orders([[0, 2, 3, 5], [0, 1], [3, 4]]),
      move_to(7, 1),
      says("row 6 of Table 1", `order "1004"`, `city "Leeds"`),
    ),
    (
      orders([[0, 3, 5], [0, 1, 2], [3, 4], [3, 4]]),
      move_to(1, 9),
      says("row 1 of Table 3", `product "PEN"`, `price "2.50"`),
    ),
  )

  var learner = Learner(design)
  learner.press("3v\t{keys}")
  before = learner.frame.runs()
  expect learner.sees("? explain *")
  learner.press("?")
  expect explanation(learner) == expected
  learner.press(escape)
  expect learner.frame.runs() == before
}

test "? does nothing on a first value, a name, or the space below a short table" {
  var learner = Learner(orders([[0, 2, 3, 5], [], [0, 1], [3, 4]]))
  learner.press(each(move_to(1, 2), move_to(5, 2), right + up, "3v\t", "3v\t{move_to(7, 7)}"))
  before = learner.frame.runs()
  learner.press("?")
  expect learner.frame.runs() == before and learner.app.dialog is none
}

test "? isn't listed where there's no repeat to put the cursor on" {
  var learner = Learner(orders([[0, 2, 3, 5], [0, 1], [3, 4]]))
  learner.press(each("\r", "2", "2\t", "3v", "3\t", "3pv\t", "3dddav\t") + "?")
  expect not learner.sees("explain") and learner.app.dialog is none
}

test "a long explanation scrolls, and names each column that it needs" {
  long = "x".repeat(3000) + "END"
  var design = Design.new(["a", "b", "c"], List.filled(2, ["", "1", copy long]))
  design.confirm(Rule { given: [0, 1], decided: 2 })
  var learner = Learner(design)
  learner.press(move_to(2, 2) + "?")
  expect learner.sees(`Both rows have a blank and b "1".`) and learner.sees("↓ more")
  learner.press(end)
  expect learner.sees(`END".`) and learner.sees("↑ more") and not learner.sees("↓ more")
  learner.press(home)
  expect learner.sees("is row 1.")
}
