// The whole screen, and the keys that work everywhere.
import extra/term_ui as ui
import extra/tui { Style }
import ./app { App, Draft, Screen }
import ./design { Design }
import ./design_file { SaveResult }
import ./rule_dialog
import ./rules_view
import ./sample_view
import ./split_view

// This runs again after every key, so it changes the state only inside a handler. `save` is given
// the design, and whether it may overwrite a file that something else has changed.
pub fn show(edit app: App, save: fn(Design, Bool) -> SaveResult) {
  ui.intercept_keys(event => take_key_first(edit app, event))
  title_line(app)
  match app.screen {
    :sample => sample_screen(edit app)
    :proposal => split_view.show_proposal(edit app)
    :own_split => split_view.show_own_split(edit app)
  }

  notice_line(app)
  if app.typing is none {
    shortcuts(edit app, save)
    ui.key_help()
  } else {
    ui.label("enter done  tab next column  escape cancel", style: Style { dim: true })
  }

  match copy app.dialog {
    some(:write_rule(draft)) => rule_dialog.show(edit app, draft)
    some(:read_rule(finding)) => rules_view.show_in_full(edit app, finding)
    some(:quit_unsaved) => quit_dialog(edit app, save)
    some(:overwrite) => overwrite_dialog(edit app, save)
    none => {}
  }
}

fn take_key_first(edit app: App, event: tui.Event) -> Bool {
  app.notice = none

  // A second Ctrl-C isn't taken, and so ends the program.
  if event is :key(:char('c'), :ctrl) and app.dialog != :quit_unsaved {
    return app.ask_before_quitting()
  }

  app.typing is not none and sample_view.handle_typing(edit app, event)
}

fn shortcuts(edit app: App, save: fn(Design, Bool) -> SaveResult) {
  for at, screen in Screen.all {
    if ui.is_pressed(:char(Char('1' + u8(at)))) { app.go_to(screen) }
  }

  if ui.is_pressed(:char('u'), help: "undo") { app.undo() }
  if ui.is_pressed(:char('s'), help: "save") { app.record_save(save(app.design(), false)) }
  if ui.is_pressed(:char('q'), help: "quit") and not app.ask_before_quitting() { ui.quit() }
}

fn quit_dialog(edit app: App, save: fn(Design, Bool) -> SaveResult) {
  ui.dialog("quit", "Quit", width: :fixed(60), gap: 1, children: () => {
    ui.text("Your changes aren't saved.")
    if ui.is_pressed(:char('s'), help: "save and quit") {
      app.record_save(save(app.design(), false))
      if not app.has_unsaved_changes() { ui.quit() }
    }

    if ui.is_pressed(:char('d'), help: "discard and quit") { ui.quit() }
    if ui.is_pressed(:escape, help: "go back") { app.dialog = none }
    ui.key_help()
  })
}

fn overwrite_dialog(edit app: App, save: fn(Design, Bool) -> SaveResult) {
  ui.dialog("overwrite", "Not saved", width: :fixed(60), gap: 1, children: () => {
    ui.text("Something else has changed {app.file_name}. Saving would erase those changes.")
    if ui.is_pressed(:char('o'), help: "overwrite") { app.record_save(save(app.design(), true)) }
    if ui.is_pressed(:escape, help: "go back") { app.dialog = none }
    ui.key_help()
  })
}

fn title_line(app: App) {
  ui.row(gap: 1, children: () => {
    for at, screen in Screen.all {
      is_current = screen == app.screen
      title = if is_current { "[{at + 1} {screen.title}]" } else { " {at + 1} {screen.title} " }
      ui.label(title, style: if is_current { Style { color: :cyan, bold: true } } else { Style {} })
    }

    ui.label(app.file_name, style: Style { dim: true }, align: :right, width: :fill)
    if app.has_unsaved_changes() { ui.label("(unsaved)", style: Style { color: :yellow }) }
  })
}

fn sample_screen(edit app: App) {
  ui.autofocus("sample")
  ui.with_size((_, rows) => {
    // The sample takes what it needs for its rows, titles and border, up to about half the room.
    sample_view.show(edit app, :fixed(min(app.design().rows.size + 3, rows * 3 / 5)))
    rules_view.show(edit app)
  })

  if app.typing is none and ui.is_pressed(:char('w'), help: "write a rule") {
    app.dialog = :write_rule(Draft {})
  }
}

fn notice_line(app: App) {
  match app.notice {
    some(:info(text)) => ui.label(text, style: Style { color: :cyan })
    some(:warning(text)) => ui.label(text, style: Style { color: :red, bold: true })
    none => ui.label("")
  }
}
