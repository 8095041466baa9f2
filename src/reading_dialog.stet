// A dialog that shows a text in full, however long it is.
import extra/term_ui as ui
import extra/tui { Run, Style }
import ./app { App }

const more_style = Style { color: :cyan, bold: true }

// The dialog covers the screen, so that the arrows of the sample can't be taken for its own.
pub fn show(edit app: App, title: Str, runs: [Run]) {
  ui.dialog("reading", title, width: :fill, height: :fill, gap: 1, children: () => {
    var row_count: Size = 0
    ui.with_size((columns, _) => {
      // The last column is for the scrollbar.
      rows = tui.wrap(runs, max(columns - 1, 1))
      row_count = rows.size
      ui.scroll_list("in full", rows.size, at => {
        var row = copy rows[at]
        tui.trim_row_end(edit row)
        ui.styled_text(row)
      })
    })

    if ui.is_pressed(:escape, help: "close") { app.dialog = none }
    ui.row(gap: 2, children: () => {
      ui.key_help()
      ui.spacer()
      (first, end) = ui.visible_items("in full")
      if first > 0 { ui.label("↑ more", style: more_style) }
      if end < row_count { ui.label("↓ more", style: more_style) }
    })
  })
}
