// The list of rules, and beside it the reason for the selected one.
import extra/term_ui as ui
import extra/tui { Run, Style }
import ./app { App }
import ./reading_dialog
import ./review { Finding, Review }
import ./wording

pub fn show(edit app: App) {
  ui.row(height: :fill, children: () => {
    ui.panel(title(app.review()), width: :weighted(5), padding: (1, 0), children: () => {
      rule_list(edit app)
      if app.typing is none { shortcuts(edit app) }
    })

    ui.panel("Why", width: :weighted(3), padding: (1, 0), children: () => reason(app))
  })
}

fn reason(app: App) {
  finding = app.selected_finding()
    else return ui.text("No pattern fits yet. It takes two different rows to suggest one.")

  ui.styled_text(rule_and_reason(finding, app))
}

// As one text, these are only cut at the end. Two texts would each give up some rows.
fn rule_and_reason(finding: Finding, app: App) -> List<Run> {
  [
    Run {
      text: wording.rule(finding.rule, app.design().names) + "\n",
      style: Style { bold: true },
    },
    Run { text: wording.reason(finding, app.design(), app.review()) },
  ]
}

pub fn show_in_full(edit app: App, finding: Finding) {
  label = Run { text: wording.status(finding) + "\n", style: style_of(finding) }
  runs = [label] + rule_and_reason(finding, app)
  reading_dialog.show(edit app, "Rule in full", runs)
}

fn title(review: Review) -> Text {
  confirmed = review.findings.count(it => it.is_confirmed)
  guesses = review.findings.count(it => not it.is_confirmed and not it.is_broken())
  "Rules: {confirmed} confirmed, {guesses.with_noun("guess", "guesses")}"
}

fn style_of(finding: Finding) -> Style {
  if finding.is_broken() { return Style { color: :red, bold: finding.is_confirmed } }
  if finding.is_confirmed { return Style { color: :green } }
  if finding.is_tested { Style { color: :yellow } } else { Style { dim: true } }
}

// The rows of a broken rule keep their room, however long the rule or narrow the panel.
fn rule_line(finding: Finding, names: [Text]) {
  ui.row(gap: 1, style: style_of(finding), children: () => {
    ui.label(wording.status(finding).pad_end("confirmed".size), width: :fit)
    ui.label(wording.rule(finding.rule, names), width: :fill)
    if finding.conflict is some(conflict) {
      rows = "rows {conflict.first + 1}, {conflict.second + 1}"
      ui.label(rows, width: :fixed(rows.size))
    } else if not finding.is_tested {
      ui.label("untested", width: :fit)
    }
  })
}

fn rule_list(edit app: App) {
  findings = app.review().findings
  selected = ui.list("rules", findings.size, app.selected_rule, at => {
    rule_line(findings[at], app.design().names)
  })

  app.selected_rule = selected
  if app.review().searched_up_to is some(size) {
    ui.text("Wide table: guesses stop at {size.with_noun("column", "columns")}.")
  }
}

fn shortcuts(edit app: App) {
  if app.selected_finding()?.is_confirmed is some(is_confirmed) {
    help = if is_confirmed { "unconfirm" } else { "confirm" }
    if ui.is_pressed(:enter, help: help) or ui.is_pressed(:char(' ')) { app.toggle_confirmed() }
    if ui.is_pressed(:char('?'), help: "read in full") { app.read_selected_rule() }
  }

  if ui.is_pressed(:char('x'), help: "clear broken guesses") { app.clear_broken_guesses() }
  if ui.is_pressed(:tab, help: "sample") { ui.focus("sample") }
}
