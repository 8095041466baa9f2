// The whole screen, and the keys that work everywhere.
import extra/term_ui as ui
import extra/tui { Style }
import ./app { App, Draft, Screen }
import ./rule_dialog
import ./rules_view
import ./sample_view
import ./split_view

// This runs again after every key, so it changes the state only inside a handler.
pub fn show(edit app: App) {
  ui.intercept_keys(event => {
    app.notice = none
    app.typing is not none and sample_view.handle_typing(edit app, event)
  })

  title_line(app)
  match app.screen {
    :sample => sample_screen(edit app)
    :proposal => split_view.show_proposal(edit app)
    :own_split => split_view.show_own_split(edit app)
  }

  notice_line(app)
  if app.typing is not none {
    ui.label("Enter done   Tab next column   Esc cancel", style: Style { dim: true })
  } else {
    for at, screen in Screen.all {
      if ui.is_pressed(:char(Char('1' + u8(at)))) { app.go_to(screen) }
    }

    if ui.is_pressed(:char('u'), help: "undo") { app.undo() }
    if ui.is_pressed(:char('q'), help: "quit") { ui.quit() }
    ui.key_help()
  }

  match copy app.dialog {
    some(:write_rule(draft)) => rule_dialog.show(edit app, draft)
    none => {}
  }
}

fn title_line(app: App) {
  ui.row(gap: 1, children: () => {
    for at, screen in Screen.all {
      is_current = screen == app.screen
      title = if is_current { "[{at + 1} {screen.title}]" } else { " {at + 1} {screen.title} " }
      ui.label(title, style: if is_current { Style { color: :cyan, bold: true } } else { Style {} })
    }
  })
}

fn sample_screen(edit app: App) {
  ui.autofocus("sample")
  ui.with_size((_, rows) => {
    // The sample takes what it needs for its rows, titles and border, up to about half the room.
    sample_view.show(edit app, :fixed(min(app.design().rows.size + 3, rows * 3 / 5)))
    rules_view.show(edit app)
  })

  if app.typing is none and ui.is_pressed(:char('w'), help: "write a rule") {
    app.dialog = :write_rule(Draft {})
  }
}

fn notice_line(app: App) {
  match app.notice {
    some(:info(text)) => ui.label(text, style: Style { color: :cyan })
    some(:warning(text)) => ui.label(text, style: Style { color: :red, bold: true })
    none => ui.label("")
  }
}
