import ./design { Design }
import ./learner { Learner, backspace, down, escape, left, right, up }
import ./samples { FewRows, SmallRule, design_of, plain_conflict }

test "a cell changes at every key, and Esc puts it back" {
  var learner = Learner()
  learner.press("{down}{right}\rm q")
  expect learner.app.design().rows[1][1] == "Adam q" and learner.sees("2 1001 Adam q Leeds")
  learner.press(escape)
  expect learner.app.design() == Design.example()
}

test "a row is typed with Tab between its cells" {
  var learner = Learner(Design.new(["product", "price"], []))
  learner.press("aPEN\t2.50\taINK\t\r")
  expect learner.app.design().rows == [["PEN", "2.50"], ["INK", ""]]
  expect learner.sees("1 PEN 2.50") and learner.sees("2 INK ·")
}

test "Down finishes a cell and moves on" {
  var learner = Learner()
  learner.press("{backspace}7{down}{backspace}8\r")
  expect learner.app.design().rows[..3].map(row => row[0]) == ["7", "8", "1002"]
}

test "a paste becomes one line" {
  var learner = Learner()
  learner.press("{backspace}\x1b[200~New\r\nYork\t\n\x1b[201~\r")
  expect learner.app.design().rows[0][0] == "New York"
}

test "a paste keeps its spaces" {
  var learner = Learner()
  learner.press("{right}\r\x1b[200~ Smith\x1b[201~\r")
  expect learner.app.design().rows[0][1] == "Ada Smith"
}

type FewChars = List<u8> where it.size <= 12

test "pasting one line is the same as typing it" (choices: FewChars) {
  chars = "a1 é日\u{a0}".char_list()
  text = choices.map(choice => "{chars[choice % chars.size]}").join("")
  start = each("", up) + each("\r", "\r{left}", backspace)
  var typing = Learner(), pasting = Learner()
  typing.press("{start}{text}\r")
  pasting.press("{start}\x1b[200~{text}\x1b[201~\r")
  expect pasting.app.design() == typing.app.design()
}

test "a name that's taken is refused, and can be corrected" {
  var learner = Learner()
  learner.press("Acity\r")
  expect learner.sees("Two columns can't have the same name.")
  learner.press(" code\r")
  expect learner.app.design().names.last() == "city code"
  learner.press("{down}{up}{backspace}\r")
  expect learner.app.design().names.last() == "city code"
}

test "a value that the panel's edge cuts off is marked" {
  names: List<Text> = [
    "order number", "customer name", "delivery city", "product code", "supplier id", "price",
  ]
  learner = Learner(Design.new(names, samples.parse_rows("1003 Cleo York INK Acme 12.75")))
  expect learner.sees("Acme …") and not learner.sees("Acme 12 ")
}

test "every row can be deleted, but not every column" {
  var learner = Learner()
  learner.press("ddddddddDDDDDD")
  expect learner.app.design() == Design.new(["quantity"], [])
  expect learner.sees("The table needs at least one column.")
}

test "undo takes back a whole cell, or one other change" {
  var learner = Learner()
  learner.press("\rabc\r\r\rcD")
  learner.press("uu")
  expect learner.app.design().rows.size == 7 and learner.app.design().rows[0][0] == "1001abc"
  learner.press("uu")
  expect learner.app.design() == Design.example() and learner.sees("nothing to undo")
}

test "just the two rows that break the selected rule are marked, where they agree and differ" (
  small: FewRows,
  pick: SmallRule,
) {
  design = design_of(small, [pick])
  learner = Learner(design)
  var numbered = List<Text>(), agreeing = List<Text>(), differing = List<Text>()
  for rule in design.confirmed {
    (first, second) = plain_conflict(rule, design.rows) else continue
    for at in [first, second] {
      row = design.rows[at]
      numbered.push("{at + 1} {row[rule.decided]}")
      agreeing.push(rule.given.map(column => row[column]).join(" "))
      differing.push(row[rule.decided])
    }
  }

  expect learner.marked_in("Sample", style => style.color == :red) == numbered
  expect learner.marked_in("Sample", style => style.color == :yellow) == agreeing
  expect learner.marked_in("Sample", style => style.underline) == differing
}
