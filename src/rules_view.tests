import ./design { Design }
import ./learner { Learner, backspace, down, end, escape, home, page_down, page_up, right, up }
import ./plain { plain_conflict, plainly_fits, plainly_implies }
import ./rules { Conflict, Rule }
import ./samples { FewRows, FewRules, design_of }

const to_third_price = down.repeat(2) + right.repeat(4)

test "a rule breaks and mends as a price is typed" {
  var learner = Learner()
  expect learner.sees("guess product → price") and not learner.sees("broken")

  learner.press("{to_third_price}\r{backspace}")
  expect learner.sees("guess, broken product → price rows 1, 3")
  expect learner.sees("Now rows 1 and 3 break product → price.")
  finding = learner.app.selected_finding() else panic("nothing is selected")
  expect wording.reason(finding, learner.app.design(), learner.app.review())
    == `Rows 1 and 3 both have product "PEN", but price is "2.50" in one and "2.5" in the other.`

  learner.press("0")
  expect learner.sees("guess product → price") and not learner.sees("broken")
}

test "in a narrow terminal, a broken rule still has both of its rows" {
  var design = Design.new(["product", "price"], List.filled_by(11, n => ["{min(n, 9)}", "{n}"]))
  design.confirm(Rule { given: [0], decided: 1 })
  expect Learner(design, (56, 24)).sees("rows 10, 11")
}

test "at any width, a rule that's listed as broken has both of its rows" {
  (width, last) = (each(1..=80), each(2, 11, 101))
  rows = List.filled_by(last, n => ["{min(n, last - 2)}", "{n}"])
  var design = Design.new(["product", "price"], rows.map(row => copy row[..]))
  design.confirm(Rule { given: [0], decided: 1 })
  learner = Learner(design, (width, 24))
  expect not learner.sees("confirmed, b") or learner.sees("rows {last - 1}, {last}")
}

test "a broken guess isn't counted among the guesses" {
  var learner = Learner(Design.new(["a", "b"], samples.parse_rows("1 x, 2 y")))
  expect learner.sees("0 confirmed, 2 guesses")
  learner.press("{down}{backspace}1\r")
  expect learner.sees("guess, broken a → b") and learner.sees("0 confirmed, 1 guess ")
}

test "a broken rule's reason gives each value that the two rows share" {
  design = Design.new(["a", "b", "c"], [["1", "", "x"], ["2", "", "x"], ["1", "", "y"]])
  expect wording.contradiction(
    Rule { given: [0, 1], decided: 2 },
    Conflict { first: 0, second: 2 },
    design,
  ) == `Rows 1 and 3 both have a "1" and b blank, but c is "x" in one and "y" in the other.`
}

test "a guess that only a half-typed value suggested leaves no trace" {
  var learner = Learner()
  before = copy learner.app.review()
  learner.press("{to_third_price}{backspace}" + each("2.50\r", "6.00{escape}"))
  expect learner.app.review() == before
}

test "a pattern is a guess until it's confirmed, however many rows fit it" {
  var learner =
    Learner(Design.new(["a", "b", "c"], List.filled_by(99, n => ["{n % 3}", "{n % 3}", "{n}"])))
  expect learner.sees("guess a → b") and learner.sees("0 confirmed")
  learner.toggle_rule("a → b")
  expect learner.sees("confirmed a → b") and learner.sees("guess b → a")
  learner.toggle_rule("a → b")
  expect learner.sees("guess a → b")
}

test "broken guesses can be cleared, but a confirmed rule stays" {
  var learner = Learner()
  learner.toggle_rule("product → price")
  learner.press("{to_third_price}{backspace}6.00\r")
  expect learner.sees("guess, broken price → product rows 2, 3")
  learner.press("\tx")
  expect learner.sees("confirmed, broken product → price rows 1, 3")
    and not learner.sees("guess, broken")
}

test "undo brings back a deleted column's broken guesses, and x isn't a step to undo" {
  var learner = Learner()
  broken = "guess, broken product → price rows 1, 3"
  learner.press("{to_third_price}{backspace}9\r")
  expect learner.sees(broken)
  learner.press("{right}D")
  expect not learner.sees("guess, broken")
  learner.press("u")
  expect learner.app.design().names.last() == "quantity" and learner.sees(broken)

  learner.press("\tx")
  expect not learner.sees("guess, broken")
  learner.press("u")
  expect learner.app.design() == Design.example() and not learner.sees("(unsaved)")
}

test "deleting a column leaves the other rules confirmed, under the same names" {
  var learner = Learner()
  intended: List<Text> = ["order → customer", "customer → city", "product → price"]
  for rule in intended { learner.toggle_rule(rule) }
  column = each(0..6)
  name = copy learner.app.design().names[column]
  learner.press("{right.repeat(column)}D")

  remaining = intended.filter(rule => not rule.contains(name))
  expect learner.sees("Rules: {remaining.size} confirmed")
  expect remaining.all(rule => learner.sees("confirmed {rule}"))
}

test "the screen says when a table is too wide to search in full" {
  rows: List<List<Text>> = List.filled_by(51, row => List.filled_by(50, at => "{at == row}"))
  expect Learner(Design.new(List.filled_by(50, at => "c{at}"), rows))
    .sees("guesses stop at 1 column")
}

test "a guess that follows from confirmed rules says so" {
  var learner = Learner()
  learner.toggle_rule("customer → city")
  learner.toggle_rule("order → customer")
  learner.press("\t{down}")
  expect learner.sees("guess order → city") and learner.sees("This follows from rules")
}

test "a guess that only follows from a broken rule still needs confirming" {
  var design = Design.new(["a", "b", "c"], samples.parse_rows("1 x 7, 1 y 7, 2 z 8"))
  design.confirm(Rule { given: [0], decided: 1 })
  design.confirm(Rule { given: [1], decided: 2 })
  var learner = Learner(design)
  learner.press("\t{down}")
  expect learner.sees("││ a → c │") and learner.sees("So far, rows with")
  expect not learner.sees("This follows")
}

test "each rule is labeled and explained as the sample and her choices say" (
  small: FewRows,
  picks: FewRules,
) {
  design = design_of(small, picks)
  var learner = Learner(design, (120, 80))

  // Retyping a cell may break some guesses.
  if small.size > 0 { learner.press("{down.repeat(small.size)}{backspace}1\r") }

  rows = learner.app.design().rows
  in_use = design.confirmed.filter(rule => plainly_fits(rule, rows))
  findings = learner.app.review().findings
  guesses = findings.count(it => plainly_fits(it.rule, rows)) - in_use.size
  expect learner.sees("Rules: {design.confirmed.size} confirmed, {guesses} guess")

  for finding in findings {
    rule = finding.rule
    label = if design.confirmed.has(rule) { "confirmed" } else { "guess" }
    said = rule.given.map(at => design.names[at]).join(" + ") + " → " + design.names[rule.decided]
    reason = wording.reason(finding, learner.app.design(), learner.app.review())
    if plain_conflict(rule, rows) is some((first, second)) {
      expect learner.sees("│ {label}, broken {said} rows {first + 1}, {second + 1}")
      shared = rule.given.map(at => "{design.names[at]} \"{rows[second][at]}\"").join(" and ")
      expect reason.starts_with("Rows {first + 1} and {second + 1} both have {shared}, but")
    } else {
      is_tested = rows.any(a => rows.any(b => a != b and rule.given.all(at => a[at] == b[at])))
      expect learner.sees("│ {label} {said} ")
      expect learner.sees("│ guess {said} untested") == not (is_tested or in_use.has(rule))
      expect reason.contains("You confirmed") == in_use.has(rule)
      expect reason.contains("no need to confirm")
        == (plainly_implies(in_use, rule) and not in_use.has(rule))
    }
  }
}

test "only a confirmed rule that fits is green" {
  var learner = Learner()
  learner.toggle_rule("customer → city")
  learner.toggle_rule("product → price")
  learner.press("{to_third_price}{backspace}6.00\r")
  expect learner.marked_in("Rules", style => style.color == :green) == ["confirmed customer → city"]
}

// The lines of the Why panel, with their padding.
fn why_lines(learner: Learner) -> List<Text> {
  learner.frame.text().lines().filter_map(line => copy (try line.cut_text("││").1).trim_suffix("│"))
}

test "the Why panel has the whole of a rule whose reason is too long for it" {
  var learner = Learner(samples.shipments())
  learner.press("\t")
  shown = why_lines(learner).map(line => copy line.trim()).join(" ")
  expect shown.starts_with("order_number + product_code → quantity_shipped Rows 4 and 11")
  expect shown.ends_with("…")
}

// Text that wraps in different ways: in the middle of a word, at spaces, and with wide characters.
const syllables: List<Text> = ["x", "ab ", "日", "e\u{301}", "q-1,"]

type SyllableCount = Int where 0 <= it <= 100
data Filler { syllable: u8, count: SyllableCount }

fn Filler.after(self, start: Str) -> Text {
  start + syllables[@syllable % syllables.size].repeat(@count) + "."
}

// Its confirmed rule is broken, and it has guesses with and without rows that test them.
fn wordy_design(fillers: [Filler; 6]) -> Design {
  (shared, first, second) = (fillers[3].after("s"), fillers[4].after("1"), fillers[5].after("2"))
  var design = Design.new(List.filled_by(3, at => fillers[at].after("c{at}")), [
    ["1", shared, first],
    ["1", shared, second],
    ["2", "", ""],
  ])
  design.confirm(Rule { given: [0, 1], decided: 2 })
  design
}

fn without_spaces(text: Str) -> Text { text.words().list().join("") }

fn all_there_is_to_read(finding: Finding, app: App) -> Text {
  reason = wording.reason(finding, app.design(), app.review())
  without_spaces(wording.rule(finding.rule, app.design().names) + reason)
}

test "the Why panel leaves out only the end of the rule and its reason, and marks that" (
  fillers: [Filler; 6],
  wider: u8,
  taller: u8,
) {
  design = wordy_design(fillers)
  var learner = Learner(design, (80 + wider % 50, 24 + taller % 20))
  learner.press("\t")
  for finding in copy learner.app.review().findings {
    whole = all_there_is_to_read(finding, learner.app)
    shown = without_spaces(why_lines(learner).join(""))
    expect shown == whole or (shown.strip_suffix("…") is some(start) and whole.starts_with(start))
    learner.press(down)
  }
}

test "? shows the selected rule in full, and changes nothing" {
  var learner = Learner(samples.shipments())
  learner.press("\t?")
  expect learner.lines_in("Rule in full")
    .join(" ")
    .starts_with(
      "confirmed, broken order_number + product_code → quantity_shipped "
        + `Rows 4 and 11 both have order_number "1004" and product_code "PEN", but quantity_shipped `
        + `is "1" in one and "77" in the other. The proposal can't use this rule.`
    )

  learner.press(escape)
  expect learner.app.selected_finding()?.rule == Rule { given: [0, 1], decided: 2 }
  learner.press("q")
  expect learner.session.has_quit()
}

// The rows of text that ? has in view, between its top border and its list of keys.
fn rows_in_view(learner: Learner) -> List<Text> {
  lines = learner.frame.text().lines()
  lines[1..lines.size - 3].map(line => without_spaces(line.replace("│", "").replace("┃", "")))
}

// Goes down a row at a time for as long as there's a mark, and returns all that it saw.
fn read_to_end(edit learner: Learner) -> Text {
  var text = rows_in_view(learner).join("")
  while learner.sees("↓ more") {
    learner.press(down)
    text.add(rows_in_view(learner).last() else panic("nothing is in view"))
  }

  text
}

test "at 80 by 24 or larger, every character of each rule and of its reason can be read" (
  fillers: [Filler; 6],
  wider: u8,
  taller: u8,
) {
  design = wordy_design(fillers)
  var learner = Learner(design, (80 + wider % 50, 24 + taller % 20))
  learner.press("\t")
  for finding in copy learner.app.review().findings {
    learner.press("?")
    expect read_to_end(edit learner)
      == without_spaces(wording.status(finding)) + all_there_is_to_read(finding, learner.app)
    learner.press(escape)
    expect learner.app.selected_finding() == finding and learner.app.design() == design
    learner.press(down)
  }
}

test "a value of 3,000 letters can be scrolled through, and End shows the last sentence" {
  var learner = Learner(samples.shipments("x".repeat(3000) + "END"))
  learner.press("\t?")
  expect learner.sees("↓ more") and not learner.sees("↑ more")
  expect read_to_end(edit learner).contains("\"{"x".repeat(3000)}END\"")

  learner.press(home)
  expect learner.sees("confirmed, broken") and not learner.sees("↑ more")
  learner.press(end)
  expect rows_in_view(learner).join("").ends_with("Theproposalcan'tusethisrule.")
  expect learner.sees("↑ more") and not learner.sees("↓ more")
  learner.press(up)
  expect learner.sees("↓ more")

  learner.press(escape)
  learner.press("?")
  expect learner.sees("confirmed, broken")
}

test "paging through a long reason skips none of it, in either direction" {
  numbers = List.filled_by(900, n => "<{n}>")
  var learner = Learner(samples.shipments(numbers.join(" ")))
  (start, key, mark) = each((home, page_down, "↓ more"), (end, page_up, "↑ more"))
  learner.press("\t?{start}")
  var seen = learner.frame.text()
  while learner.sees(mark) {
    learner.press(key)
    seen.add(learner.frame.text())
  }

  expect numbers.all(number => seen.contains(number))
}

test "a value from a file keeps its line breaks, blank lines and tabs when it's read in full" {
  var learner = Learner(samples.shipments("a\n\n{"b\t".repeat(300)}\r\n{" ".repeat(200)}c\x01"))
  learner.press("\t?")
  expect read_to_end(edit learner).contains("\"a{"b".repeat(300)}c?\"intheother.")
}

test "no key changes the design or the selection while a rule is being read" {
  var learner = Learner()
  learner.toggle_rule("product → price")
  learner.press("\t{down}")
  (design, selected) = (copy learner.app.design(), copy learner.app.selected_finding())
  learner.press("?\r xuwdD2\t{down}{end}{escape}")
  expect learner.app.design() == design and learner.app.selected_finding() == selected
  expect learner.sees("? read in full")
}

test "? is only offered in the list of rules, and only if that has a rule" {
  var learner = Learner(each(Design.blank(), Design.example()))
  has_rules = not learner.app.review().findings.is_empty()
  learner.press("?")
  expect learner.app.dialog is none and not learner.sees("? read in full")
  learner.press("\t")
  expect learner.sees("? read in full") == has_rules
  learner.press("?")
  expect learner.sees("Rule in full") == has_rules
}
