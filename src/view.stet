// The whole screen, and the keys that work everywhere.
import extra/term_ui as ui
import extra/tui { Style }
import ./app { App }
import ./rules_view
import ./sample_view

// This runs again after every key, so it changes the state only inside a handler.
pub fn show(edit app: App) {
  ui.intercept_keys(event => {
    app.notice = none
    app.typing is not none and sample_view.handle_typing(edit app, event)
  })

  sample_screen(edit app)
  notice_line(app)
  if app.typing is not none {
    ui.label("Enter done   Tab next column   Esc cancel", style: Style { dim: true })
  } else {
    if ui.is_pressed(:char('u'), help: "undo") { app.undo() }
    if ui.is_pressed(:char('q'), help: "quit") { ui.quit() }
    ui.key_help()
  }
}

fn sample_screen(edit app: App) {
  ui.with_size((_, rows) => {
    // The sample takes what it needs for its rows, titles and border, up to about half the room.
    sample_view.show(edit app, :fixed(min(app.design().rows.size + 3, rows * 3 / 5)))
    rules_view.show(edit app)
  })
}

fn notice_line(app: App) {
  match app.notice {
    some(:info(text)) => ui.label(text, style: Style { color: :cyan })
    some(:warning(text)) => ui.label(text, style: Style { color: :red, bold: true })
    none => ui.label("")
  }
}
