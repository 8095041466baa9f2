import ./design { Design }
import ./design_file
import ./learner {
  Learner, alt, backspace, down, end, escape, home, left, page_down, page_up, right, up,
}
import ./plain { plainly_fits }
import ./repeats
import ./samples
import ./trial

const shift_tab = "\x1b[Z"
const confirm_a_rule = "\t\r\t"

const keys: List<Text> = "123acdeADuwxpvsS?é日 \r\t\x15".char_list().map(char => "{char}")
  + [up, down, left, right, backspace, escape, end, page_up, shift_tab, confirm_a_rule]

test "any keys leave a design that can be saved and undone" (
  choices: List<u8>,
  columns: u8,
  rows: u8,
) {
  var learner = Learner(Design.example(), (columns % 100, rows % 30))
  for choice in choices {
    learner.press(keys[choice % keys.size])
    design = learner.app.design()
    expect design_file.decode(design_file.encode(design)) == design
    expect learner.app.review().findings.all(finding => {
      finding.is_broken() != plainly_fits(finding.rule, design.rows)
    })

    expect learner.app.sample_repeats() == repeats.Storage.of_sample(design).repeats()

    // The split on the screen is never left over from an earlier design.
    expect learner.app.trial?.value == match learner.app.screen {
      :sample => none
      :proposal => trial.try_proposal(design)
      :own_split => trial.try_own_split(design)
    }
  }

  learner.press(escape)
  learner.press("u".repeat(choices.size * 2))
  expect learner.app.design() == Design.example()
}

type FewKeys = List<u8> where it.size <= 20

test "whenever the screen offers an undo, u takes back just the last key" (choices: FewKeys) {
  var learner = Learner()
  learner.press(each("1", "2", "3"))

  // A key often has nothing left to change the second time.
  for choice in choices.flat_map(it => List.filled(2, it)) {
    before = copy learner.app.design()
    learner.press(keys[choice % keys.size])
    if learner.sees("Press u") {
      var undone = copy learner.app
      undone.undo()
      expect undone.design() == before
    }
  }
}

test "Ctrl-C in the middle of a cell keeps what was typed, and asks" {
  var learner = Learner()
  learner.press("\rx\x03")
  expect learner.sees("aren't saved") and not learner.session.has_quit()
  learner.press(escape)
  expect learner.app.design().rows[0][0] == "1001x" and learner.sees("d.json (unsaved)")
}

test "Ctrl-C in the middle of a column's name keeps what was typed, and asks" {
  var learner = Learner()
  learner.press("{up}\r number\x03")
  expect learner.sees("aren't saved") and not learner.session.has_quit()
  expect learner.app.design().names[0] == "order number"
}

test "Ctrl-C asks just if finishing what she's typing would leave something to save" (
  choices: FewKeys,
) {
  var learner = Learner()
  learner.press(each("", "\rx", "{up}\rx", "{up}{backspace}x\r{backspace}order"))
  for choice in choices { learner.press(keys[choice % keys.size]) }
  var finished = copy learner.app
  _ = finished.finish_typing()

  learner.press("\x03")
  expect learner.session.has_quit() == (finished.design() == Design.example())
  expect learner.app.design() == finished.design()
}

test "the first lesson in README.md goes as it says" {
  var learner = Learner()
  for rule in ["order → customer", "customer → city", "product → price"] {
    learner.toggle_rule(rule)
  }

  for (pressed, seen) in [
    ("{end}{right}{right}", "Sample: 11 repeats"),
    ("?", `is row 1. │ │ Both rows have customer "Ada".`),
    (escape, "Sample: 11 repeats"),
    ("e{backspace.repeat(5)}Hull\r", "Changed 4 cells."),
    ("u2", "These tables have none."),
    ("p{right}{right} ", "keeps the confirmed rules. │ │ 3 repeats: 3 in Table 1."),
    (" ", "No repeats in these rows."),
    ("{right} {right} ", "only a guess"),
    (" ", "Rejoining invents 11 false rows."),
  ] {
    learner.press(pressed)
    expect learner.sees(seen)
  }
}

test "a control character in a file's value can't reach the terminal" {
  var learner = Learner(Design.new(["a\x1b[2J", "b"], [["\x1b]0;x\x07", "1\n2"], ["\t", "\u{9b}"]]))
  learner.press(each("", "\r", "2", "3p", "w"))
  expect learner.frame.text().lines().size <= 24
  expect not learner.frame.text().chars.any(char => char != '\n' and char.is_unsafe_to_print())
}

test "S is listed on every screen, and Esc goes back to that screen" {
  var learner = Learner()
  learner.press(each("", "\t", "2", "2\t", "3", "3\t"))
  before = learner.frame.text()
  expect learner.sees("shift+s save as")
  learner.press("Sx")
  expect learner.sees("Save as") and learner.sees("enter save escape cancel")
  learner.press(escape)
  expect learner.frame.text() == before
}

test "Enter on an empty name does nothing" {
  var learner = Learner()
  learner.press("S" + each("", "   "))
  before = learner.frame.text()
  learner.press("\r")
  expect learner.frame.text() == before and learner.sees("Save as")
}

test "S and ? are ordinary characters in a cell and in a column's name" {
  var learner = Learner(Design.blank())
  learner.press("\t?")
  expect learner.app.dialog is none
  learner.press("\t{backspace}S?\r{up}{backspace}?S\r")
  expect learner.app.design().rows[0][0] == "S?" and learner.app.design().names[0] == "?S"
}

// Each panel and dialog, in a design that gives its keys something to do.
const places: List<Text> = [
  "{down}{right}",
  "\t{down}",
  "2",
  "2\t",
  "3",
  "3\t",
  "3v\t",
  "w {down}{right} ",
  "\t?",
  "{down}{right}?",
  "q",
]

// The cursor is between two words.
const places_to_type: List<Text> =
  ["\r", "{up}\r", "{right}e", "S"].map(start => { "{start} one two{left.repeat(4)}" })

const word_keys: List<Text> = ["b", "f", "d", backspace, left, right]

fn every_key() -> List<Text> {
  // Two of Esc are just that, and a terminal has no way to tell them from Alt-Esc.
  List.filled_by(128, code => "{Char(u8(code))}").filter(key => key != escape)
    + ["é", up, down, left, right, home, end, page_up, page_down, shift_tab, "\x1b[3~"]
}

test "Alt with a key does nothing anywhere, apart from the keys for words in a text" {
  place = each(places + places_to_type)
  var learner = Learner(samples.orders([[0, 1, 2, 3, 4, 5]]))
  learner.press("c{place}")

  // Any key clears the notice.
  learner.press("\x1bOP")
  before = copy learner
  for key in every_key() {
    if places_to_type.has(place) and word_keys.has(key) { continue }
    learner.press_with(alt(key), (_, _) => panic("it saved"))
    expect (key, learner.frame.runs()) == (key, before.frame.runs())
    expect learner.frame.cursor == before.frame.cursor and not learner.session.has_quit()
    expect learner.app.design() == before.app.design()
  }
}

test "Alt moves and deletes by a word in a cell and in a name, and she's still typing" {
  var learner = Learner()
  learner.press(each("{right}\r", "{right}e", "{up}{backspace}Ada", "SAda"))
  for (pressed, text) in [
    (" Lovelace", "Ada Lovelace"),
    (alt("d"), "Ada Lovelace"),
    (alt("b") + "X", "Ada XLovelace"),
    (alt("d"), "Ada X"),
    (alt(backspace), "Ada "),
    (home + alt("f") + "m", "Adam "),
  ] {
    learner.press(pressed)
    expect learner.app.typing?.editor.text() == text or learner.app.dialog == :save_as(text, :stay)
    expect learner.app.design().rows.size == 7
  }
}

test "a word has letters, digits and underscores, and two of Esc together cancel" {
  var learner = Learner()
  learner.press("{backspace}net unit_2-x{alt(left)}{alt(left)}A{alt(right)}B")
  expect learner.app.design().rows[0][0] == "net Aunit_2B-x"
  learner.press(escape + escape)
  expect learner.app.typing is none and learner.app.design() == Design.example()
  expect not learner.sees("(unsaved)")
}
