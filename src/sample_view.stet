// The sample, as a grid that can be edited.
import extra/term_ui as ui
import extra/tui { Run, Style }
import ./app { App }
import ./grid { Grid }
import ./repeats { Cell }
import ./review { Finding }
import ./wording

pub fn show(edit app: App, height: ui.Length) {
  count = app.sample_repeats().size
  title = if count == 0 { "Sample" } else { "Sample: {wording.repeat_count(count)}" }
  ui.panel(title, height: height, padding: (1, 0), children: () => {
    sample_grid(edit app)
    if app.typing is none { shortcuts(edit app) }
  })
}

fn sample_grid(edit app: App) {
  design = app.design()
  selected = app.selected_finding()
  layout = Grid {
    columns: app.grid_columns(),
    row_count: design.rows.size,
    label_width: "{design.rows.size}".size,
    can_select_titles: true,
    editor: app.typing?.editor,
  }

  cursor = grid.show(
    "sample",
    layout,
    app.cursor,
    label: row => Run { text: "{row + 1}", style: label_style(selected, row) },
    cell: (row, column) => Run {
      text: wording.cell(design.rows[row][column]),
      style: cell_style(selected, row, column),
    },
    is_marked: (row, column) => app.sample_repeats().has(Cell { row, column }),
  )
  app.cursor = cursor
}

fn contradicts(row: Size, finding: read Finding?) -> Bool {
  finding?.conflict is some(conflict) and (row == conflict.first or row == conflict.second)
}

fn label_style(selected: read Finding?, row: Size) -> Style {
  if contradicts(row, selected) { Style { color: :red, bold: true } } else { Style { dim: true } }
}

// Marks where the two rows that break the selected rule agree, and where they differ.
fn cell_style(selected: read Finding?, row: Size, column: Size) -> Style {
  if selected is some(finding) and contradicts(row, selected) {
    if finding.rule.given.has(column) { return Style { color: :yellow, bold: true } }
    if finding.rule.decided == column { return Style { color: :red, bold: true, underline: true } }
  }

  Style {}
}

fn shortcuts(edit app: App) {
  if ui.is_pressed(:enter, help: "edit") { app.start_typing() }
  if ui.is_pressed(:char('e'), help: "edit all copies") { app.start_typing_in_copies() }
  if ui.is_pressed(:backspace, help: "retype") or ui.is_pressed(:delete) {
    app.start_typing(keeps_text: false)
  }

  if not app.sample_repeats().is_empty() and ui.is_pressed(:char('?'), help: "explain *") {
    app.read_repeat_in_sample()
  }

  if ui.is_pressed(:char('a'), help: "add row") { app.add_row() }
  if ui.is_pressed(:char('c'), help: "copy row") { app.copy_row() }
  if ui.is_pressed(:char('d'), help: "delete row") { app.remove_row() }
  if ui.is_pressed(:char('A'), help: "add column") { app.add_column() }
  if ui.is_pressed(:char('D'), help: "delete column") { app.remove_column() }
  if ui.is_pressed(:tab, help: "rules") { ui.focus("rules") }
}

// Takes every key while a cell is being typed, apart from those that suspend and redraw.
pub fn handle_typing(edit app: App, event: tui.Event) -> Bool {
  match event {
    :key(:char('z' | 'l'), :ctrl) => return false
    :key(:enter, :plain) => _ = app.finish_typing()
    :key(:tab, :plain) => app.type_in_next_column()
    :key(:escape, :plain) => app.cancel_typing()

    // These go on to move the cursor.
    :key(:up | :down, :plain) => return not app.finish_typing()
    else => app.type_event(event)
  }

  true
}
