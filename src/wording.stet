// How values, rules and results are put into words.
import ./design { Design }
import ./repeats { Explanation }
import ./review { Finding, News, Review }
import ./rules { Conflict, Rule, closure }
import ./trial { Trial }

// A blank needs a mark, so that an empty row can be seen.
pub fn cell(value: Str) -> Text {
  if value.is_empty() { "·" } else { copy value }
}

fn quoted(value: Str) -> Text {
  if value.is_empty() { "blank" } else { "\"{value}\"" }
}

pub fn columns(positions: [Size], names: [Text], separator: Str = " + ") -> Text {
  positions.map(column => names[column]).join(separator)
}

pub fn rule(said: Rule, names: [Text]) -> Text {
  "{columns(said.given, names)} → {names[said.decided]}"
}

pub fn rows(conflict: Conflict) -> Text { "rows {conflict.first + 1} and {conflict.second + 1}" }

pub fn repeat_count(count: Size) -> Text { count.with_noun("repeat", "repeats") }

pub fn status(finding: Finding) -> Text {
  label = if finding.is_confirmed { "confirmed" } else { "guess" }
  if finding.is_broken() { "{label}, broken" } else { copy label }
}

fn named_values(positions: [Size], row: [Text], names: [Text]) -> Text {
  positions.map(at => "{names[at]} {quoted(row[at])}").join(" and ")
}

// Spells out how the two rows contradict the rule.
pub fn contradiction(broken: Rule, conflict: Conflict, design: Design) -> Text {
  (first, second) = (design.rows[conflict.first], design.rows[conflict.second])
  shared = named_values(broken.given, first, design.names)
  "Rows {conflict.first + 1} and {conflict.second + 1} both have {shared}, but "
    + "{design.names[broken.decided]} is {quoted(first[broken.decided])} in one and "
    + "{quoted(second[broken.decided])} in the other."
}

fn follows_from_confirmed(guess: Rule, review: Review) -> Bool {
  closure(review.rules_in_use(), guess.given).has(guess.decided)
}

// Why the rule stands as it does.
pub fn reason(finding: Finding, design: Design, review: Review) -> Text {
  given = columns(finding.rule.given, design.names, " and ")
  decided = design.names[finding.rule.decided]
  if finding.conflict is some(conflict) {
    consequence = if finding.is_confirmed { " The proposal can't use this rule." } else { "" }
    contradiction(finding.rule, conflict, design) + consequence
  } else if finding.is_confirmed {
    "You confirmed that the same {given} must always have the same {decided}. The sample fits, "
      + "and the proposal relies on it."
  } else if follows_from_confirmed(finding.rule, review) {
    "This follows from rules that you confirmed, so there's no need to confirm it."
  } else if finding.is_tested {
    "So far, rows with the same {given} have the same {decided}. That may be chance. Confirm it "
      + "only if it must always be so."
  } else {
    "No two different rows have the same {given}, so nothing has tested this guess."
  }
}

fn first_of(rules: [Rule], names: [Text]) -> Text {
  rule(rules[0], names) + if rules.size > 1 { " and {rules.size - 1} more" } else { "" }
}

// It's empty if there's no news.
pub fn news(latest: News, names: [Text]) -> Text {
  var sentences = List<Text>()
  if latest.broke.first() is some(finding) and finding.conflict is some(conflict) {
    others = if latest.broke.size > 1 {
      " See the list for {latest.broke.size - 1} more."
    } else {
      ""
    }

    sentences.push("Now {rows(conflict)} break {rule(finding.rule, names)}.{others}")
  }

  if not latest.mended.is_empty() {
    sentences.push("Fits again: {first_of(latest.mended, names)}.")
  }

  if not latest.appeared.is_empty() {
    sentences.push("New guess: {first_of(latest.appeared, names)}.")
  }

  sentences.join(" ")
}

pub fn verdict(trial: Trial, design: Design) -> Text {
  rejoined = trial.rejoined

  // A broken rule has no part in the verdict, though it might guarantee the split.
  in_use = if trial.rules == design.confirmed {
    "the confirmed rules"
  } else {
    "the confirmed rules that aren't broken"
  }

  exact = if rejoined.is_complete {
    "Rejoining gives back exactly the sample's {rejoined.true_rows.size.with_noun("distinct row", "distinct rows")}."
  } else {
    "The rejoin is too large to list in full, but it's exact."
  }

  match trial.verdict {
    :leaves_out(missing) => "Not in any table yet: {columns(missing, design.names, ", ")}."
    :invents_rows => {
      count = rejoined.false_rows.size.with_noun("false row", "false rows")
      if rejoined.is_complete {
        "Rejoining invents {count}."
      } else {
        "Rejoining invents at least {count}. It's too large to list in full."
      }
    }
    :guaranteed => "{exact} It will for any sample that keeps the confirmed rules."
    :lucky => "{exact} That it always will is only a guess: {in_use} don't guarantee it."
    :undecided => "The rejoin is too large to check, and {in_use} don't guarantee it."
  }
}

pub const no_tables_yet = "Press a to add a table, or p to start from the proposal."

pub fn repeats_by_table(trial: Trial) -> Text {
  if trial.rules.is_empty() { return "Confirm a rule to see repeats." }
  if trial.repeats.is_empty() { return "No repeats in these rows." }

  var counts = List.filled(trial.tables.size, 0), parts = List<Text>()
  for repeat in trial.repeats { counts[repeat.table] += 1 }
  for at, count in counts {
    if count > 0 { parts.push("{count.with_commas()} in Table {at + 1}") }
  }

  "{repeat_count(trial.repeats.size)}: {parts.join(", ")}."
}

pub fn join_note(trial: Trial, names: [Text]) -> Text? {
  if trial.across.is_empty() { return none }
  "Only a join can check: {trial.across.map(it => rule(it, names)).join("; ")}."
}

fn broken_rules_note(review: Review, names: [Text]) -> Text? {
  broken = review.findings.filter_map(finding => {
    if not finding.is_confirmed { return none }
    "{rule(finding.rule, names)}, which {rows(try finding.conflict)} break"
  })

  if broken.is_empty() { none } else { "Not used: {broken.join("; ")}." }
}

// Says why the proposal is still one table, unless that's only because its rules are all broken.
fn one_table_note(trial: Trial, design: Design, sample_repeats: Size) -> Text? {
  if design.confirmed.is_empty() {
    "Guesses aren't enough to split on. Press 1 and Tab, and confirm a rule."
  } else if trial.tables.size != 1 or trial.rules.is_empty() {
    none
  } else if sample_repeats > 0 {
    "Only identical rows repeat a fact, so the table stays whole."
  } else {
    "The rules in use repeat no fact, so the table stays whole."
  }
}

pub fn proposal_notes(
  trial: Trial,
  design: Design,
  review: Review,
  sample_repeats: Size,
) -> List<Text> {
  var notes = List<Text>()
  if sample_repeats > 0 {
    notes.push("The sample has {repeat_count(sample_repeats)}. These tables have none.")
  }

  if broken_rules_note(review, design.names) is some(note) { notes.push(note) }
  if join_note(trial, design.names) is some(note) { notes.push(note) }
  if one_table_note(trial, design, sample_repeats) is some(note) { notes.push(note) }
  notes
}

pub fn repeat(explanation: Explanation, names: [Text], is_in_split: Bool) -> Text {
  Explanation { first, given, values } = explanation
  table = if is_in_split { " of Table {first.table + 1}" } else { "" }
  "The first row that shares this fact is row {first.row + 1}{table}.\n"
    + "Both rows have {named_values(given, values, names)}.\n"
    + "By the confirmed rules, that decides {named_values([first.column], values, names)}."
}
