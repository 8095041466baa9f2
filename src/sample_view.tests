import ./app { Checked }
import ./design { Design }
import ./learner { Learner, backspace, down, escape, left, right, up }
import ./plain {
  marked_line, plain_conflict, plain_repeats, plain_rules_in_use, plainly_fits, plainly_share,
  sample_pieces,
}
import ./rules
import ./samples { FewRows, FewRules, Position, SmallRule, design_of, fitting_design, orders }

test "a cell changes at every key, and Esc puts it back" {
  var learner = Learner()
  learner.press("{down}{right}\rm q")
  expect learner.app.design().rows[1][1] == "Adam q" and learner.sees("2 1001 Adam q Leeds")
  learner.press(escape)
  expect learner.app.design() == Design.example()
}

test "a row is typed with Tab between its cells" {
  var learner = Learner(Design.new(["product", "price"], []))
  learner.press("aPEN\t2.50\taINK\t\r")
  expect learner.app.design().rows == [["PEN", "2.50"], ["INK", ""]]
  expect learner.sees("1 PEN 2.50") and learner.sees("2 INK ·")
}

test "Down finishes a cell and moves on" {
  var learner = Learner()
  learner.press("{backspace}7{down}{backspace}8\r")
  expect learner.app.design().rows[..3].map(row => row[0]) == ["7", "8", "1002"]
}

test "a paste becomes one line" {
  var learner = Learner()
  learner.press("{backspace}\x1b[200~New\r\nYork\t\n\x1b[201~\r")
  expect learner.app.design().rows[0][0] == "New York"
}

test "a paste keeps its spaces" {
  var learner = Learner()
  learner.press("{right}\r\x1b[200~ Smith\x1b[201~\r")
  expect learner.app.design().rows[0][1] == "Ada Smith"
}

test "a value from a file keeps the space at its end until its text is changed" {
  var learner = Learner(Design.new(["a", "b"], [["1 ", "p"], ["1", "q"]]))
  expect learner.sees("guess a → b")
  learner.press("\r{left}\r")
  expect learner.app.design().rows[0][0] == "1 " and not learner.sees("(unsaved)")
  learner.press("u")
  expect learner.sees("There's nothing to undo.")

  learner.press("\rx{backspace}\r")
  expect learner.app.design().rows[0][0] == "1" and learner.sees("(unsaved)")
  expect learner.sees("guess, broken a → b rows 1, 2")
}

type FewChars = List<u8> where it.size <= 12

test "pasting one line is the same as typing it" (choices: FewChars) {
  chars = "a1 é日\u{a0}".char_list()
  text = choices.map(choice => "{chars[choice % chars.size]}").join("")
  start = each("", up) + each("\r", "\r{left}", backspace)
  var typing = Learner(), pasting = Learner()
  typing.press("{start}{text}\r")
  pasting.press("{start}\x1b[200~{text}\x1b[201~\r")
  expect pasting.app.design() == typing.app.design()
}

test "a name that's taken is refused, and can be corrected" {
  var learner = Learner()
  learner.press("Acity\r")
  expect learner.sees("Two columns can't have the same name.")
  learner.press(" code\r")
  expect learner.app.design().names.last() == "city code"
  learner.press("{down}{up}{backspace}\r")
  expect learner.app.design().names.last() == "city code"
}

test "a value that the panel's edge cuts off is marked" {
  names: List<Text> = [
    "order number", "customer name", "delivery city", "product code", "supplier id", "price",
  ]
  learner = Learner(Design.new(names, samples.parse_rows("1003 Cleo York INK Acme 12.75")))
  expect learner.sees("Acme …") and not learner.sees("Acme 12 ")
}

test "every row can be deleted, but not every column" {
  var learner = Learner()
  learner.press("ddddddddDDDDDD")
  expect learner.app.design() == Design.new(["quantity"], [])
  expect learner.sees("The table needs at least one column.")
}

test "undo takes back a whole cell, or one other change" {
  var learner = Learner()
  learner.press("\rabc\r\r\rcD")
  learner.press("uu")
  expect learner.app.design().rows.size == 7 and learner.app.design().rows[0][0] == "1001abc"
  learner.press("uu")
  expect learner.app.design() == Design.example() and learner.sees("nothing to undo")
}

test "just the two rows that break the selected rule are marked, where they agree and differ" (
  small: FewRows,
  pick: SmallRule,
) {
  design = design_of(small, [pick])
  learner = Learner(design)
  var numbered = List<Text>(), agreeing = List<Text>(), differing = List<Text>()
  for rule in design.confirmed {
    (first, second) = plain_conflict(rule, design.rows) else continue
    for at in [first, second] {
      row = design.rows[at]
      numbered.push("{at + 1} {row[rule.decided]}")
      agreeing.push(rule.given.map(column => row[column]).join(" "))
      differing.push(row[rule.decided])
    }
  }

  expect learner.marked_in("Sample", style => style.color == :red) == numbered
  expect learner.marked_in("Sample", style => style.color == :yellow) == agreeing
  expect learner.marked_in("Sample", style => style.underline) == differing
}

test "repeats are marked and counted as their rules are confirmed" {
  var learner = Learner()
  expect learner.sees("╭ Sample ─") and not learner.lines_in("Sample").join("").contains("*")

  learner.toggle_rule("product → price")
  expect learner.sees("╭ Sample: 4 repeats ─")
  expect learner.lines_in("Sample")[1..] == [
    "1 1001 Ada Leeds PEN 2.50 4",
    "2 1001 Ada Leeds INK 6.00 1",
    "3 1002 Ben York PEN *2.50 1",
    "4 1002 Ben York PAD 3.75 1",
    "5 1003 Cleo Leeds INK *6.00 1",
    "6 1004 Ada Leeds PAD *3.75 4",
    "7 1004 Ada Leeds PEN *2.50 1",
  ]

  learner.toggle_rule("order → customer")
  learner.toggle_rule("customer → city")
  expect learner.sees("╭ Sample: 11 repeats ─")
  expect learner.lines_in("Sample")[1..] == [
    "1 1001 Ada Leeds PEN 2.50 4",
    "2 1001 *Ada *Leeds INK 6.00 1",
    "3 1002 Ben York PEN *2.50 1",
    "4 1002 *Ben *York PAD 3.75 1",
    "5 1003 Cleo Leeds INK *6.00 1",
    "6 1004 Ada *Leeds PAD *3.75 4",
    "7 1004 *Ada *Leeds PEN *2.50 1",
  ]
}

test "a rule makes no repeats while it's broken, even in the middle of typing" {
  var learner = Learner(orders())
  learner.press("{down.repeat(2)}{right.repeat(4)}\r")
  expect learner.sees("3 1002 Ben York PEN *2.50 1")
  for keys in ["{backspace}{backspace}75", "\r"] {
    learner.press(keys)
    expect learner.sees("confirmed, broken product → price") and learner.sees("Sample: 7 repeats")
    expect not ["*2.", "*3.", "*6."].any(price => learner.sees(price))
  }

  learner.press("u")
  expect learner.sees("Sample: 11 repeats")
}

test "a copied row repeats just what the rules decide" {
  var learner = Learner(orders())
  learner.press("c")
  expect learner.sees("Sample: 14 repeats") and learner.sees("2 1001 *Ada *Leeds PEN *2.50 4 ")
}

test "one repeat is counted in the singular" {
  learner = Learner(samples.linked_by_third_row())
  expect learner.sees("╭ Sample: 1 repeat ─")
  expect learner.lines_in("Sample")[1..] == ["1 1 p x", "2 2 q x", "3 1 q *x", "4 3 r x"]
}

test "a repeat keeps its mark when the sample has scrolled both ways" {
  rows = List.filled_by(30, row => List.filled_by(12, at => "value{at}-{row % 29}"))
  var design = Design.new(List.filled_by(12, at => "c{at}"), rows)
  for decided in 1..12 { design.confirm(rules.Rule { given: [0], decided }) }
  var learner = Learner(design)
  learner.press(down.repeat(29) + right.repeat(11))
  expect learner.lines_in("Sample").filter(line => line.contains("*"))
    == ["30 *value6-0 *value7-0 *value8-0 *value9-0 *value10-0 *value11-0"]
}

test "the sample's marks and title are the plain version's" (small: FewRows, picks: FewRules) {
  var learner = Learner(fitting_design(small, picks))

  // Retyping a cell may break some rules.
  if small.size > 0 { learner.press(each("", "{backspace}1")) }

  design = learner.app.design()
  pieces = sample_pieces(design)
  found = plain_repeats([pieces], plain_rules_in_use(design))
  expect learner.lines_in("Sample")[1..]
    == List.filled_by(pieces.size, row => "{row + 1} {marked_line(pieces[row], 0, row, found)}")
  expect learner.sees(if found.is_empty() { "╭ Sample ─" } else { "Sample: {found.size} repeat" })
}

fn values_in_column(learner: Learner, column: Size) -> Text {
  learner.app.design().rows.map(row => row[column]).join(" ")
}

// She has pressed e on row 6's city, and replaced Leeds with Hull.
fn moving_ada() -> Learner {
  var learner = Learner(orders())
  learner.press("{down.repeat(5)}{right}{right}e{backspace.repeat(5)}Hull")
  learner
}

test "e changes a cell's copies at every key, above and below it" {
  var learner = Learner(orders())
  expect learner.sees("e edit all copies")
  learner.press("{down.repeat(5)}{right}{right}e{backspace.repeat(5)}")

  // On the way it's York, as Ben's city is, and his rows still aren't copies.
  for (keys, city) in [("", ""), ("York", "York"), (backspace.repeat(4), ""), ("Hull", "Hull")] {
    learner.press(keys)
    expect values_in_column(learner, 2) == "{city} {city} York York Leeds {city} {city}"
    expect not learner.sees("confirmed, broken") and learner.sees("Sample: 11 repeats")
  }

  expect learner.sees("2 1001 *Ada *Hull") and learner.sees("6 1004 Ada *Hull")
}

test "however she finishes, she's told how many cells changed, and one u puts them back" {
  var learner = moving_ada()
  (finish, close) = each(("\r", ""), (up, ""), (down, ""), ("\t", escape), ("\x03", escape))
  learner.press(finish)
  expect learner.sees("Changed 4 cells.")
  learner.press(close)
  expect values_in_column(learner, 2) == "Hull Hull York York Leeds Hull Hull"
  learner.press("u")
  expect learner.app.design() == orders()
}

test "Esc puts every copy back, and leaves nothing to save or undo" {
  var learner = moving_ada()
  learner.press(escape)
  expect learner.app.design() == orders()
  expect not learner.sees("unsaved") and not learner.sees("Changed")
  learner.press("u")
  expect learner.sees("nothing to undo")
}

test "e that ends with the same value changes nothing, and doesn't say that it did" {
  var learner = Learner(orders())
  learner.press("{right}e" + each("", "x{backspace}", " ") + "\r")
  expect not learner.sees("Changed")
  learner.press("u")
  expect learner.sees("nothing to undo")
}

test "Tab goes from e to an ordinary edit" {
  var learner = Learner(orders())
  learner.press("{right}em\tx\r")
  expect values_in_column(learner, 1) == "Adam Adam Ben Ben Cleo Ada Ada"
  expect values_in_column(learner, 2) == "Leedsx Leeds York York Leeds Leeds Leeds"
  expect not learner.sees("Changed")
}

test "e keeps the rule that decides its column, and may break another" {
  var learner = Learner(orders())
  learner.press("{right}e{backspace.repeat(3)}Ben\r")
  expect values_in_column(learner, 1) == "Ben Ben Ben Ben Cleo Ada Ada"
  expect learner.sees("confirmed, broken customer → city") and learner.sees("Sample: 7 repeats")
  learner.press("\tx")
  expect learner.sees("confirmed order → customer")
}

test "e changes the copies of copies" {
  var learner = Learner(samples.linked_by_third_row())
  learner.press("{right}{right}e{backspace}y\r")
  expect values_in_column(learner, 2) == "y y y x" and learner.sees("Changed 3 cells.")
}

test "on a column's name, or a cell with no copies, e acts as Enter" {
  var with_e = Learner(orders()), with_enter = Learner(orders())
  move = each(up, "", down.repeat(4) + right.repeat(2))
  with_e.press("{move}e")
  with_enter.press("{move}\r")
  for keys in ["", "e?", each("\r", "\t", escape), "u"] {
    with_e.press(keys)
    with_enter.press(keys)
    expect with_e.frame.runs() == with_enter.frame.runs()
  }
}

test "e changes just the plain version's copies, and breaks no rule that decides them" (
  small: FewRows,
  picks: FewRules,
  start: Position,
  column: Position,
) {
  design = each(design_of(small, picks), fitting_design(small, picks))
  if design.rows.is_empty() { return }
  (row, in_use, pieces) =
    (start % design.rows.size, plain_rules_in_use(design), sample_pieces(design))
  var is_copy = List.filled_by(pieces.size, at => at == row)
  for _ in pieces {
    for a, piece in pieces {
      for b, other in pieces {
        if is_copy[a] and plainly_share(piece, other, column, in_use) { is_copy[b] = true }
      }
    }
  }

  var learner = Learner(design), expected = copy design.rows
  value = each("1", "new")
  learner.press("{down.repeat(row)}{right.repeat(column)}e{backspace}{value}\r")
  for at, edit values in expected {
    if is_copy[at] { values[column] = copy value }
  }

  rows = learner.app.design().rows
  expect rows == expected
  expect in_use.all(rule => rule.decided != column or plainly_fits(rule, rows))
  changed = List.filled_by(rows.size, at => rows[at] != design.rows[at]).count(it => it)
  expect learner.sees("Changed {changed} cells.") == (changed > 1)
}

test "at 1,000 rows the rules follow every key" {
  var learner = Learner(samples.price_list(1000))
  learner.press("{right}\r")
  for (key, is_broken) in [("5", true), (left, true), (right, true), (backspace, false)] {
    learner.press(key)
    expect learner.sees("confirmed, broken product → price") == is_broken
    expect learner.sees("Now rows 1 and 2 break") == is_broken
  }
}

test "in a larger sample the cell follows every key, and the rules follow once they're checked" {
  var learner = Learner(samples.price_list(1001))
  learner.press("{right}\r{left}{right}")
  expect learner.app.unchecked_entry() is none

  learner.press(".50")
  expect learner.sees("1 P0 0.50") and learner.sees("Checking the rules…")
  expect not learner.sees("broken")

  entry = learner.app.unchecked_entry() else panic("it isn't behind")
  learner.app.accept_check(entry.check())
  for key in ["", left] {
    learner.press(key)
    expect learner.sees("Now rows 1 and 2 break product → price.") and not learner.sees("Checking")
  }
}

const typing_keys: List<Text> = ["\r", "e", "1", "1", backspace, left, "\t", down, escape, "u"]

// A check of what she has typed so far starts, or one that started earlier ends.
type Happening = key(u8) | check_starts | check_ends(u8)
type Happenings = List<Happening> where it.size <= 16

test "however late or stale its checks are, a large sample ends up with all that she typed" (
  happenings: Happenings,
) {
  set_time_limit(120s)
  var late = Learner(samples.price_list(1001)), started = List<Checked>()
  late.press("{right}\r1")
  var prompt = copy late
  for happening in happenings + [:key(0)] {
    match happening {
      :key(pick) => {
        key = typing_keys[pick % typing_keys.size]
        if prompt.app.unchecked_entry() is some(entry) { prompt.app.accept_check(entry.check()) }
        prompt.press(key)
        late.press(key)
      }
      :check_starts => if late.app.unchecked_entry() is some(entry) { started.push(entry.check()) }
      :check_ends(pick) => if not started.is_empty() {
        late.app.accept_check(started[pick % started.size])
      }
    }

    expect late.app.typing?.editor.text() == prompt.app.typing?.editor.text()
    if late.app.typing is none {
      expect late.app.design() == prompt.app.design() and late.app.review() == prompt.app.review()
    }
  }
}
