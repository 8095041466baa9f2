import ./learner { Learner, backspace, up }

test "a design's name has .json in place of .csv, in capitals or not" {
  expect design_name("orders.csv") == "orders.json"
  expect design_name("in.csv/Q1.csv.É.cSV") == "in.csv/Q1.csv.É.json"
  expect design_name("in/.csv") == "in/.json"
  expect design_name(each("", "csv", "ordersécsv", "orders.csv.json", "in.csv/orders")) is none
}

test "quotes, CR LF, a byte-order mark, an empty line and a last line with no ending are read" {
  text = "\u{feff} sku , note\n007,\"Pen, blue\"\n7,\"12\"\" ruler\"\n\n8,\"two\nlines\"\n9,"
  expect decode(text.replace("\n", "\r\n")) == Design.new(
    ["sku", "note"],
    [["007", "Pen, blue"], ["7", "12\" ruler"], ["8", "two lines"], ["9", ""]],
  )
}

test "identical rows are all kept" {
  expect decode("a,b\n1,p\n1, p \n2,q\n").rows == [["1", "p"], ["1", "p"], ["2", "q"]]
}

test "a line of blank values is a row" {
  expect decode("\n\r\na,b\n,\n\n , \n").rows == [["", ""], ["", ""]]
  expect decode("a\n\"\"\n\n \n").rows == [[""], [""]]
}

test "only commas separate values" {
  expect decode("a;b\tc\n1;2\t3\n") == Design.new(["a;b c"], [["1;2 3"]])
}

test "a file is refused with the reason, and the line of a bad row or quote" {
  (text, reason) = each(
    ("a,b\n1,\"x\ny\"\n2\n", "The row on line 4 has 1 value, for 2 columns."),
    ("a,b\n1,2,3\n", "The row on line 2 has 3 values, for 2 columns."),
    ("\r\na,b\r\n\r\n\"x\r\ny\"\r\n", "The row on line 4 has 1 value, for 2 columns."),
    ("a,b\n1,2\n \n", "The row on line 3 has 1 value, for 2 columns."),
    ("a,b\n1,12\" ruler\n", "On line 2, an unquoted cell contains a quote."),
    ("a,b\n1, \"x\"\n", "On line 2, an unquoted cell contains a quote."),
    ("a,b\n1,\"x\ny\"z\n", "On line 3, there's text after a cell's closing quote."),
    ("a,b\n1,\"x", "On line 2, a quote isn't closed."),
    ("a,b\n\"x\ny\",\"z\n3,4\n", "On line 3, a quote isn't closed."),
    ("a,b\r1,2\r", "On line 1, a CR isn't followed by an LF."),
    ("id,ID\n1,2\n", "Two columns can't have the same name."),
    ("a b,\"a\nb \"\n", "Two columns can't have the same name."),
    ("a,,b\n1,2,3\n", "A column needs a name."),
    ("", "It has no column names."),
    ("\u{feff}\r\n\n", "It has no column names."),
  )
  expect decode(text) fails Invalid { reason }
}

test "a file that isn't UTF-8 is refused" {
  expect decode(concat(["a,b\n1,", [u8(0xff)]])) fails Invalid { reason: "It isn't UTF-8." }
}

type Picks = List<u8> where it.size <= 6

// These are the characters that quoting and tidying act on, and some that they must leave.
fn awkward_text(picks: [u8]) -> Text {
  chars = "a0,\" \t\n\r\x0c\x07\u{a0}\u{feff}é".char_list()
  picks.map(pick => "{chars[pick % chars.size]}").join("")
}

// A line ends in CR LF or LF, and may be followed by an empty one.
data Line { values: [Picks; 2], quotes_all: Bool, has_cr: Bool, has_gap: Bool }
type Lines = List<Line> where it.size <= 5

fn written(value: Str, is_quoted: Bool) -> Text {
  needs_quotes = value.chars.any(char => char is ',' | '"' | '\n' | '\r')
  if is_quoted or needs_quotes { "\"{value.replace("\"", "\"\"")}\"" } else { copy value }
}

fn file_of(lines: [Line]) -> Text {
  var text = "a,b\n"
  for line in lines {
    text.add(line.values.map(picks => written(awkward_text(picks), line.quotes_all)).join(","))
    text.add((if line.has_cr { "\r\n" } else { "\n" }).repeat(if line.has_gap { 2 } else { 1 }))
  }

  text
}

// What's left after pasting the text over the first cell, or over the first name.
fn pasted(text: Str, moves: Str = "") -> Design {
  var learner = Learner(Design.blank())
  learner.press("{moves}{backspace}\x1b[200~{text}\x1b[201~\r")
  copy learner.app.design()
}

test "the sample has the file's rows in order, with each value as if it were pasted" (
  lines: Lines,
) {
  rows = lines.map(line => line.values.map(picks => pasted(awkward_text(picks)).rows[0][0]))
  expect decode(file_of(lines)) == Design.new(["a", "b"], rows)
}

test "a name is tidied as a pasted one is, and refused if that would be" (picks: Picks) {
  name = awkward_text(picks)
  text = "{written(name, is_quoted: true)},column 2\n,\n"
  expected = pasted(name, moves: up)
  if expected == Design.blank() {
    expect decode(text) fails Invalid { reason: "A column needs a name." }
  } else {
    expect decode(text) == expected
  }
}

test "one bad row refuses the whole file, wherever it is" (before: Lines, after: Lines) {
  start = file_of(before)
  bad_row = each("1", "1,2,3", "1,x\"", "\"1\"x,2")
  reason = {
    _ = decode("{start}{bad_row}\n{file_of(after)}")
    "It opened."
  } catch e {
    e.reason
  }

  line = start.count("\n") + 1
  expect reason.starts_with("The row on line {line} ") or reason.starts_with("On line {line},")
}
