// A dialog for writing a rule that isn't among the guesses.
import extra/term_ui as ui
import extra/tui { Run, Style }
import ./app { App }
import ./design { Design }
import ./draft { Draft }
import ./grid { Grid }
import ./wording

const labels: List<Text> = ["These columns", "decide"]

pub fn show(edit app: App, shown: Draft) {
  ui.dialog("rule", "Write a rule", width: :percent(90), gap: 1, children: () => {
    var draft = copy shown
    draft.cursor = grid.show(
      "draft",
      Grid {
        columns: app.design().names.map(name => grid.checkbox_column(name)),
        row_count: labels.size,
        label_width: labels[0].size,
      },
      shown.cursor,
      height: :fixed(labels.size + 1),
      label: row => Run { text: labels[row] },
      cell: (row, column) => grid.checkbox(
        if row == 0 { shown.given.has(column) } else { shown.decided == column }
      ),
    )
    preview(draft, app.design())

    if ui.is_pressed(:char(' '), help: "pick") { draft.toggle_at_cursor() }
    app.dialog = :write_rule(draft)
    if draft.rule() is some(rule) and ui.is_pressed(:enter, help: "confirm") {
      app.confirm_written(rule)
    }

    if ui.is_pressed(:escape, help: "cancel") { app.dialog = none }
    ui.key_help()
  })
}

// Tries the rule on the sample before it's confirmed.
fn preview(draft: Draft, design: Design) {
  rule = draft.rule() else return ui.text("Pick at least one column in each line.")
  said = wording.rule(rule, design.names)
  if rule.find_conflict(design.rows) is some(conflict) {
    ui.text("{said} is broken. {wording.contradiction(rule, conflict, design)}", style: Style {
      color: :red,
    })
  } else {
    ui.text("{said} fits the sample.")
  }
}
