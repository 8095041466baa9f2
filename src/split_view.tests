import ./columns { Columns }
import ./guarantee
import ./learner { Learner, backspace, down, end, left, right }
import ./plain {
  marked_line, plain_join, plain_repeats, plain_rules_in_use, sample_pieces, split_pieces,
}
import ./rules { Rule }
import ./samples { FewMasks, FewRows, FewRules, Mask, design_of, fitting_design, orders, split_of }

fn with_intended_rules() -> Learner {
  var learner = Learner()
  for rule in ["order → customer", "customer → city", "product → price"] {
    learner.toggle_rule(rule)
  }

  learner
}

test "with only guesses, the proposal says what to do" {
  var learner = Learner()
  learner.press("2")
  expect learner.sees("Guesses aren't enough to split on.") and not learner.sees("Table 2")
}

test "the proposal shows each fact once, and the rows that come back" {
  var learner = with_intended_rules()
  learner.press("2")
  expect learner.sees("│ order product quantity order customer product price customer city │")
  expect learner.sees("│ 1002 PEN 1 1003 Cleo PAD 3.75 Cleo Leeds │")
  expect learner.sees("│ 1003 INK 1 ↓ │")
  expect learner.sees("exactly the sample's 7 distinct rows")
    and learner.sees("ok 1001 Ada Leeds PEN 2.50 4")
}

test "the proposal first says how many repeats it does away with" {
  (design, first_line) = each(
    (orders(), "The sample has 11 repeats. These tables have none."),
    (samples.linked_by_third_row(), "The sample has 1 repeat. These tables have none."),
    (samples.shipments(), "Not used: order_number + product_code → quantity_shipped, which rows 4"),
  )

  var learner = Learner(design)
  learner.press("2")
  expect learner.lines_in("Proposed")[0].starts_with(first_line)
}

test "a table that stays whole says whether identical rows repeat a fact" {
  var learner = Learner(Design.new(["a", "b"], samples.parse_rows("1 p, 1 p, 2 q")))
  learner.toggle_rule("a → b")
  learner.press("2")
  expect learner.lines_in("Proposed")[..3] == [
    "The sample has 1 repeat. These tables have none.",
    "Only identical rows repeat a fact, so the table stays whole.",
    "Table 1",
  ]

  learner.press("1{down}d2")
  expect learner.lines_in("Proposed")[..2]
    == ["The rules in use repeat no fact, so the table stays whole.", "Table 1"]
}

test "identical rows are only blamed when the sample has no repeats without them" (
  small: FewRows,
  picks: FewRules,
) {
  design = fitting_design(copy small + copy small.first_items(1), picks)
  var learner = Learner(design)
  learner.press("2")
  if learner.sees("Only identical rows repeat a fact") {
    pieces = sample_pieces(design)
    expect not plain_repeats([pieces], design.confirmed).is_empty()
    expect plain_repeats([Set.of(pieces).keys()], design.confirmed).is_empty()
  }
}

test "a long note gets the rows that the count of repeats doesn't need" {
  var design = orders()
  for decided in [0, 1, 2, 3] { design.confirm(Rule { given: [5], decided }) }
  var learner = Learner(design)
  learner.press("2")
  lines = learner.lines_in("Proposed")
  expect lines[0].starts_with("The sample has") and lines[4].starts_with("Table 1")
  expect lines[1..4].join(" ").ends_with("quantity → product, which rows 2 and 3 break.")
}

test "tables with short names keep their numbers" {
  var design = Design.new(["a", "b", "c", "d"], samples.parse_rows("1 x 7 p, 2 x 7 q"))
  design.confirm(Rule { given: [0], decided: 1 })
  design.confirm(Rule { given: [1], decided: 2 })
  var learner = Learner(design)
  learner.press("2")
  expect learner.sees("Table 1 Table 2 Table 3")
}

test "identical rows come back once" {
  var learner = with_intended_rules()
  learner.press("cc2")
  expect learner.app.design().rows.size == 9
    and learner.sees("exactly the sample's 7 distinct rows")
}

test "a broken rule is left out of the proposal until the edit is undone" {
  var learner = with_intended_rules()
  learner.press("{down.repeat(2)}{right.repeat(4)}{backspace}9\r2")
  expect learner.sees("Not used: product → price, which rows 1 and 3 break.")
    and not learner.sees("Table 4")
  learner.press("u")
  expect learner.sees("Table 4") and not learner.sees("Not used")
}

test "many broken rules don't push the proposed tables off the screen" {
  var learner = Learner()
  for finding in copy learner.app.review().findings { learner.app.confirm_written(finding.rule) }
  learner.press("a1001\tBen\tHull\tPEN\t6.00\t7\ta1005\tBen\tYork\tPEN\t2.50\t1\t2")
  expect learner.sees("Not used: order → customer")
  expect learner.lines_in("Proposed").has("order customer city product price quantity")
}

test "a broken guess was never in the proposal, and isn't mentioned there" {
  var learner = Learner()
  learner.press("{down.repeat(2)}{right.repeat(4)}{backspace}9\r")
  expect learner.sees("guess, broken")
  learner.press("2")
  expect not learner.sees("Not used")
}

test "the proposal says when no table can hold a rule" {
  var design = Design.new(["street", "city", "postcode"], [])
  design.confirm(Rule { given: [0, 1], decided: 2 })
  design.confirm(Rule { given: [2], decided: 1 })
  var learner = Learner(design)
  learner.press("2")
  expect learner.sees("Only a join can check: street + city → postcode.")
}

// Returns the keys that add a table with these columns to her split.
fn add_table(columns: [Size]) -> Text {
  "a" + columns.map(column => left.repeat(5) + right.repeat(column) + " ").join("")
}

test "her own split shows its false rows, and where they come from" {
  var learner = Learner()
  learner.press("3")
  expect learner.sees("Press a to add a table")
  learner.press(add_table([0, 2, 3, 4, 5]))
  expect learner.sees("Not in any table yet: customer.")
  learner.press(add_table([1, 2]))
  expect learner.lines_in("Which columns")[1..]
    == ["Table 1 [x] [ ] [x] [x] [x] [x]", "Table 2 [ ] [x] [x] [ ] [ ] [ ]"]
  expect learner.sees("Rejoining invents 5 false rows.")
  expect learner.sees("false 1001 Cleo Leeds PEN 2.50 4 1 + 5")
  learner.press("v")
  expect learner.sees("│ 3 1002 York PEN 2.50 1 Cleo Leeds │")
}

test "a table with no columns adds no row to what a false row is made of" {
  var design = Design.new(["a", "b", "c"], samples.parse_rows("0 y 0, 1 x 7, 2 x 8"))
  design.set_split([[0, 1], [], [1, 2]])
  var learner = Learner(design)
  learner.press("3")
  expect learner.lines_in("Rejoined").has("false 1 x 8 2 + 3")
}

test "a split that only suits the sample is called a guess" {
  var learner = Learner()
  learner.press("3" + add_table([0, 1, 2, 4, 5]) + add_table([3, 4]))
  expect learner.sees("exactly the sample's 7 distinct rows") and learner.sees("only a guess")
  expect learner.marked_in("Rejoined", style => style.color == :green).is_empty()
  learner.press("1")
  learner.toggle_rule("price → product")
  learner.press("3")
  expect learner.sees("It will for any") and not learner.sees("guess")
  expect not learner.marked_in("Rejoined", style => style.color == :green).is_empty()
}

test "a split that a broken rule would guarantee isn't blamed on the confirmed rules" {
  var design = Design.new(["a", "b", "c"], samples.parse_rows("1 x 7, 1 y 7, 2 z 8"))
  design.confirm(Rule { given: [0], decided: 1 })
  design.set_split([[0, 1], [0, 2]])
  var learner = Learner(design, (200, 24))
  learner.press("3")
  expect learner.sees("only a guess: the confirmed rules that aren't broken don't guarantee it.")
}

test "the proposal can be copied, changed and taken back" {
  var learner = with_intended_rules()
  learner.press("2p")
  expect learner.app.screen == :own_split and learner.app.design().split.size == 4
  learner.press("{right.repeat(3)} ")
  expect learner.app.design().split[0] == [0, 5] and learner.sees("Rejoining invents")
  learner.press("ddddd ")
  expect learner.app.design().split.is_empty()
  learner.press("uuuuu")
  expect learner.sees("It will for any")
}

test "copying the proposal again doesn't offer an undo that would take back something else" {
  var learner = Learner()
  learner.press("2p1{backspace}99\r2p")
  expect learner.sees("Your split is") and not learner.sees("Press u")
}

test "a rejoin that's too large to list says so" {
  var design =
    Design.new(List.filled_by(10, at => "c{at}"), List.filled_by(10, n => List.filled(10, "{n}")))
  design.set_split(List.filled_by(10, at => [at]))
  var learner = Learner(design)
  learner.press("3")
  expect learner.sees("Rejoining invents at least 10,009 false rows.")
}

test "a rejoin that's too large to check isn't called exact" {
  var learner = Learner(samples.too_large_to_check())
  learner.press("3")
  expect learner.sees("The rejoin is too large to check") and not learner.sees("exact")
}

test "each screen opens on its first panel" {
  var learner = Learner()
  for (keys, focused) in [
    ("\t2", "tables"),
    ("\t3", "split"),
    ("\t1", "sample"),
    ("3v\t2", "tables"),
  ] {
    learner.press(keys)
    expect learner.session.focused_name() == focused
  }
}

test "just the keys of the proposed tables are underlined" {
  var learner = with_intended_rules()
  learner.press("2")
  expect learner.marked_in("Proposed", style => style.underline)
    == ["order product quantity order product customer"]
}

fn with_split(small: FewRows, picks: FewRules, masks: FewMasks) -> Learner {
  var design = design_of(small, picks)
  design.set_split(split_of(masks))
  Learner(design, (170, 260))
}

test "each smaller table shows its distinct rows, its repeats and its key" (
  small: FewRows,
  picks: FewRules,
  masks: FewMasks,
) {
  var learner = with_split(small, picks, masks)
  design = copy learner.app.design()
  (keys, title, tables) =
    each(("2", "Proposed", trial.proposed_tables(design)), ("3v", "Your tables", copy design.split))
  learner.press(keys)

  in_use = plain_rules_in_use(design)
  pieces = split_pieces(design.rows, tables)
  found = plain_repeats(pieces, in_use)

  // The tables stand side by side, each with its columns' names on top. Her own have row numbers.
  names = tables.flat_map(table => table.map(at => design.names[at])).join(" ")
  var expected: List<Text> = [names]
  for row in 0..(pieces.map(rows => rows.size).max() else 0) {
    var parts: List<Text> = if keys == "3v" { ["{row + 1}"] } else { [] }
    for table, rows in pieces {
      if rows.get(row) is some(piece) { parts.push(marked_line(piece, table, row, found)) }
    }

    expected.push(parts.join(" "))
  }

  expect learner.lines_in(title).last_items(expected.size) == expected
  expect learner.marked_in(title, style => style.underline)
    == [tables.flat_map(table => key_of(table, in_use)).map(at => design.names[at]).join(" ")]
}

test "the rejoin shows each row once, and each false row's sources" (
  small: FewRows,
  picks: FewRules,
  masks: FewMasks,
) {
  var learner = with_split(small, picks, masks)
  learner.press("3")
  design = learner.app.design()
  joined = plain_join(design.rows, design.split).keys()
  expected = joined.map(row => {
    if design.rows.has(row) { return "ok {row.join(" ")}" }
    sources = design.split.filter_map(table => {
      design.rows.find_where(source => table.all(at => source[at] == row[at]))
    })

    "false {row.join(" ")} {sources.map(at => "{at + 1}").join(" + ")}"
  })

  // The verdict, the count of repeats and the columns' names come first.
  lines = learner.lines_in("Rejoined").filter(line => not line.starts_with("Only a join"))
  expect lines.size == 3 + expected.size and lines[3..].sorted() == expected.sorted()
  false_count = joined.count(row => not design.rows.has(row))
  expect lines[0].starts_with(
    if false_count > 0 {
      "Rejoining invents {false_count} false row"
    } else {
      "Rejoining gives back exactly the sample's {joined.size} distinct row"
    }
  )
}

test "the rules that a verdict speaks of do or don't guarantee the split, as it says" (
  small: FewRows,
  picks: FewRules,
  masks: FewMasks,
) {
  var design = design_of(small, picks)
  design.set_split(each(split_of(masks), proposal.propose(samples.width, design.confirmed)))
  said = wording.verdict(trial.try_own_split(design), design)
  in_use = plain_rules_in_use(design)
  rules = if said.contains("rules that aren't broken") { in_use } else { design.confirmed }
  is_safe = guarantee.is_guaranteed(samples.width, design.split, rules)
  expect not said.contains(if is_safe { "don't guarantee it" } else { "It will for any sample" })
}

type LongName = Int where 1 <= it <= 60

test "however long its notes are, the proposal shows each of them, and its first row" (
  small: FewRows,
  picks: FewRules,
  name_size: LongName,
) {
  var design = design_of(small + [[0, 0, 0, 0, 0]], picks)
  for at, name in copy design.names { design.rename(at, name.repeat(name_size)) }
  var learner = Learner(design)
  learner.press("2")
  lines = learner.lines_in("Proposed")
  heading = lines.find_where(line => line.starts_with("Table 1"))
  expect heading is some(at) and at + 2 < lines.size
  for note in proposal_notes(learner.app, trial.try_proposal(design)) {
    expect learner.sees(note.text.words().list()[..2].join(" "))
  }
}

fn on_own_tables(design: Design) -> Learner {
  var learner = Learner(design)
  learner.press("3v")
  learner
}

test "a copy of the proposal is green, and has no repeats" {
  var learner = Learner(orders())
  learner.press("2p")
  expect learner
    .marked_in("Rejoined", style => style.color == :green)
    .join(" ")
    .ends_with("It will for any sample that keeps the confirmed rules.")
  expect learner.sees("No repeats in these rows.")
}

test "one big table keeps the verdict's words, in yellow" {
  var learner = Learner(orders([[0, 1, 2, 3, 4, 5]]))
  (keys, title) = each(("3", "Rejoined"), ("3v", "Your tables"), ("c3", "Rejoined"))
  learner.press(keys)
  expect learner.marked_in(title, style => style.color == :yellow).join(" ")
    == "Rejoining gives back exactly the sample's 7 distinct rows. It will for any sample that "
      + "keeps the confirmed rules. 11 repeats: 11 in Table 1."
}

test "one repeat is enough to turn the verdict yellow" {
  var design = Design.new(["a", "b", "c"], samples.parse_rows("1 p x, 1 p y"))
  design.confirm(Rule { given: [0], decided: 1 })
  design.set_split([[0, 1, 2]])
  var learner = Learner(design)
  (keys, title) = each(("3", "Rejoined"), ("3v", "Your tables"))
  learner.press(keys)
  expect learner.marked_in(title, style => style.color == :yellow).join(" ")
    == "Rejoining gives back exactly the sample's 2 distinct rows. It will for any sample that "
      + "keeps the confirmed rules. 1 repeat: 1 in Table 1."

  learner.press("1{down}d3")
  expect learner.marked_in(title, style => style.color == :green).join(" ")
    == "Rejoining gives back exactly the sample's 1 distinct row. It will for any sample that "
      + "keeps the confirmed rules."
  expect learner.lines_in(title)[2] == "No repeats in these rows."
}

test "a fact repeats through a column that its table lacks" {
  var learner = on_own_tables(orders([[0, 2, 3, 5], [0, 1], [3, 4]]))
  expect learner.sees("│ 3 repeats: 3 in Table 1. │")
  expect learner.sees("│ 1 1001 Leeds PEN 4 1001 Ada PEN 2.50 │")
  learner.press("\t{end}")
  expect learner.lines_in("Your tables").last_items(6) == [
    "2 1001 *Leeds INK 1 1002 Ben INK 6.00 ↑",
    "3 1002 York PEN 1 1003 Cleo PAD 3.75",
    "4 1002 *York PAD 1 1004 Ada",
    "5 1003 Leeds INK 1",
    "6 1004 Leeds PAD 4",
    "7 1004 *Leeds PEN 1",
  ]

  learner.press("1")
  expect learner.sees("guess order → city")
}

test "a fact repeats from one table to another, and is counted though a column is left out" {
  var learner = on_own_tables(orders([[0, 3, 5], [0, 1, 2], [3, 4], [3, 4]]))
  expect learner.sees("│ 4 repeats: 1 in Table 2, 3 in Table 4. │")

  // The last price is past the panel's edge.
  learner.press("\t{right.repeat(9)}")
  expect learner.lines_in("Your tables").filter(line => line.contains("*")) == [
    "1 4 1001 Ada Leeds PEN 2.50 PEN *2.50",
    "2 1 1002 Ben York INK 6.00 INK *6.00",
    "3 1 1003 Cleo Leeds PAD 3.75 PAD *3.75",
    "4 1 1004 Ada *Leeds",
  ]

  learner.press("\t{down}{down}dd" + each("", "v"))
  expect learner.sees("Not in any table yet: price. │ │ 1 repeat: 1 in Table 2. │")
}

test "repeats wait for a table, and for a rule that isn't broken" {
  var learner = Learner(each(Design.example(), samples.shipments()))
  learner.press(each("3", "3v"))
  expect not learner.sees("repeat")
  learner.press("a")
  expect learner.sees("Confirm a rule to see repeats.")
}

test "both views count the plain version's repeats, and are only green with none" (
  small: FewRows,
  picks: FewRules,
  masks: FewMasks,
) {
  var design = fitting_design(small, picks)
  design.set_split(each(split_of(masks), [[0]] + masks.map(mask => samples.columns_of(mask))))
  var learner = Learner(design, (170, 30))
  (keys, title) = each(("3", "Rejoined"), ("3v", "Your tables"))
  learner.press(keys)

  found = plain_repeats(split_pieces(design.rows, design.split), design.confirmed).keys()
  parts =
    found.chunks_by(cell => cell.table).map(cells => "{cells.size} in Table {cells[0].table + 1}")
  expect learner.lines_in(title)[1] == match found.size {
    0 if design.confirmed.is_empty() => "Confirm a rule to see repeats."
    0 => "No repeats in these rows."
    1 => "1 repeat: {parts[0]}."
    else => "{found.size} repeats: {parts.join(", ")}."
  }

  expect learner.marked_in(title, style => style.color == :green).is_empty()
    != (found.is_empty() and learner.sees("It will for any sample"))
}

test "her split names the rules that only a join can check, unless it leaves out a column" {
  var learner = Learner(orders([[0, 2, 3, 5], [0, 1], [3, 4]]))
  learner.press(each("3", "3v"))
  expect learner.sees("│ 3 repeats: 3 in Table 1. │ │ Only a join can check: customer → city. │")
  learner.press("{down}{down}d")
  expect learner.sees("Not in any table yet: price.") and not learner.sees("Only a join")
  learner.press("p")
  expect not learner.sees("Only a join")
}

test "a broken rule isn't among those that only a join can check" {
  var design = orders([[0, 2, 3, 5], [0, 1], [3, 4]])
  design.set_cell(0, 2, "Hull")
  expect not on_own_tables(design).sees("Only a join")
}

test "however long its notes are, her split shows each of them, and its first two rows" {
  tables: List<Columns> = [[0, 2], [0, 1], [3, 4, 5]]
  var design = orders(List.filled_by(each(3, 12, 40), at => tables[at % 3]))
  name_size = each(1, 40)
  for at, name in copy design.names { design.rename(at, name.repeat(name_size)) }
  learner = on_own_tables(design)
  lines = learner.lines_in("Your tables")
  expect learner.sees("repeats: 2 in Table 3") and learner.sees("Only a join can check:")
  expect lines.any(line => line.starts_with("2 1002"))
}

// Six rows of 40 columns with long names, and no split.
fn order_details() -> Design {
  Design.new(
    List.filled_by(40, at => "Customer order detail {at + 1}"),
    List.filled_by(6, row => List.filled_by(40, at => "{if at < 39 { row / 2 } else { row }}")),
  )
}

test "a long list of left-out columns is cut, and leaves room for her table and its repeats" {
  (height, list_end) = each((24, "…"), (60, "detail 40."))
  var learner = Learner(order_details(), (80, height))
  learner.press("\t\r3a {right} {right} ")
  for title in ["Rejoined", "Your tables"] {
    (list, rest) = learner.lines_in(title).join(" ").cut_text(" No repeats in these rows.")
    expect list.starts_with("Not in any table yet: Customer order detail 4,")
    expect list.ends_with(list_end) and rest is not none
    learner.press("v")
  }

  learner.press("v")
  expect learner.lines_in("Your tables").last_items(3) == ["1 0 0 0", "2 1 1 1", "3 2 2 2"]
}

type ColumnCount = Int where 3 <= it <= 60
type TableCount = Int where 1 <= it <= 12

test "whatever is left out, its list has up to a third of the panel, and hides nothing" (
  width: ColumnCount,
  name_size: LongName,
  tables: TableCount,
  wider: u8,
  taller: u8,
) {
  names = List.filled_by(width, at => "{["x", "ab ", "日"][at % 3].repeat(name_size)}{at}")
  var design = Design.new(names, [List.filled(width, "p")])
  design.confirm(Rule { given: [0], decided: 1 })
  design.set_split(List.filled(tables, [0, 1]))
  var learner = Learner(design, (80 + wider % 50, 24 + taller % 40))
  (keys, title) = each(("3", "Rejoined"), ("3v", "Your tables"))
  learner.press(keys)

  screen = learner.frame.text().lines()
  top = screen.find_where(line => line.starts_with("╭ {title}")) else panic("it has no panel")
  third = screen[top..].count(line => line.starts_with("│")) / 3
  lines = learner.lines_in(title)
  count = if tables == 1 { "No repeats in these rows." } else { "{tables - 1} repeat" }
  list_height = lines.find_where(line => line.starts_with(count)) else panic("the count is hidden")

  whole = "Not in any table yet: {names[2..].join(", ")}.".replace(" ", "")
  shown = lines[..list_height].join("").replace(" ", "")
  if shown.strip_suffix("…") is some(start) {
    expect list_height == third and whole.starts_with(start)
  } else {
    expect list_height <= third and shown == whole
  }

  expect keys == "3" or lines.any(line => line.starts_with("1 p p"))
}
