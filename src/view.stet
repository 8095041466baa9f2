// The whole screen, and the keys that work everywhere.
import unicode
import extra/term_ui as ui
import extra/tui { Run, Style }
import ./app { AfterSave, App, SaveRequest, Saver, Screen }
import ./draft { Draft }
import ./reading_dialog
import ./repeats { Explanation }
import ./rule_dialog
import ./rules_view
import ./sample_view
import ./split_view
import ./wording

// With the mouse off, the terminal can select text.
pub const options = ui.Options { uses_mouse: false }

// This runs again after every key, so it changes the state only inside a handler.
pub fn show(edit app: App, save: Saver) {
  ui.intercept_keys(event => take_key_first(edit app, event))
  title_line(app)
  match app.screen {
    :sample => sample_screen(edit app)
    :proposal => split_view.show_proposal(edit app)
    :own_split => split_view.show_own_split(edit app)
  }

  notice_line(app)
  if app.typing is none {
    shortcuts(edit app, save)
    ui.key_help()
  } else {
    ui.label("enter done  tab next column  escape cancel", style: Style { dim: true })
  }

  match copy app.dialog {
    some(:write_rule(draft)) => rule_dialog.show(edit app, draft)
    some(:read_rule(finding)) => rules_view.show_in_full(edit app, finding)
    some(:read_repeat(explanation)) => repeat_dialog(edit app, explanation)
    some(:quit_unsaved) => quit_dialog(edit app, save)
    some(:save_as(typed, after)) => save_as_dialog(edit app, typed, after, save)
    some(:overwrite(question, request)) => overwrite_dialog(edit app, question, request, save)
    none => {}
  }
}

fn take_key_first(edit app: App, event: tui.Event) -> Bool {
  app.notice = none

  // A second Ctrl-C isn't taken, and so ends the program.
  if event is :key(:char('c'), :ctrl) and app.dialog != :quit_unsaved {
    return app.ask_before_quitting()
  }

  app.typing is not none and sample_view.handle_typing(edit app, event)
}

fn shortcuts(edit app: App, save: Saver) {
  for at, screen in Screen.all {
    if ui.is_pressed(:char(Char('1' + u8(at)))) { app.go_to(screen) }
  }

  if ui.is_pressed(:char('u'), help: "undo") { app.undo() }
  if ui.is_pressed(:char('s'), help: "save") { carry_out(edit app, SaveRequest {}, save) }
  offer_save_as(edit app, after: :stay)
  if ui.is_pressed(:char('q'), help: "quit") and not app.ask_before_quitting() { ui.quit() }
}

fn offer_save_as(edit app: App, after: AfterSave) {
  if ui.is_pressed(:char('S'), help: "save as") { app.dialog = :save_as("", after) }
}

fn carry_out(edit app: App, request: SaveRequest, save: Saver) {
  outcome = save(app.design(), request)
  app.record_save(request, outcome)
  if outcome is :saved and request.after != :stay { ui.quit() }
}

fn repeat_dialog(edit app: App, explanation: Explanation) {
  text = wording.repeat(explanation, app.design().names, is_in_split: app.screen == :own_split)
  reading_dialog.show(edit app, "Repeat in full", [Run { text }])
}

fn quit_dialog(edit app: App, save: Saver) {
  ui.dialog("quit", "Quit", width: :fixed(72), gap: 1, children: () => {
    ui.text("Your changes aren't saved.")

    // These differ on purpose. After a question about overwriting, S still quits, and s doesn't.
    if ui.is_pressed(:char('s'), help: "save and quit") {
      carry_out(edit app, SaveRequest { after: :quit_unless_asked }, save)
    }

    offer_save_as(edit app, after: :quit)
    if ui.is_pressed(:char('d'), help: "discard and quit") { ui.quit() }
    if ui.is_pressed(:escape, help: "go back") { app.dialog = none }
    ui.key_help()
  })
}

fn save_as_dialog(edit app: App, shown: Str, after: AfterSave, save: Saver) {
  ui.dialog("save as", "Save as", width: :fixed(60), gap: 1, children: () => {
    var typed = copy shown
    is_entered = ui.text_input("name", edit typed, placeholder: "the file's name")
    app.dialog = :save_as(typed, after)
    name = unicode.trim(typed)
    if is_entered and not name.is_empty() { carry_out(edit app, SaveRequest { name, after }, save) }

    if ui.is_pressed(:escape, help: "cancel") { app.dialog = none }

    // key_help would leave out Enter, which belongs to the input.
    ui.label("enter save  escape cancel", style: Style { dim: true })
  })
}

fn overwrite_dialog(edit app: App, question: Str, request: SaveRequest, save: Saver) {
  ui.dialog("overwrite", "Not saved", width: :fixed(60), gap: 1, children: () => {
    ui.text(question)
    if ui.is_pressed(:char('o'), help: "overwrite") {
      carry_out(edit app, SaveRequest { ..request, overwrites: true }, save)
    }

    offer_save_as(edit app, request.after)
    if ui.is_pressed(:escape, help: "go back") { app.dialog = none }
    ui.key_help()
  })
}

fn title_line(app: App) {
  ui.row(gap: 1, children: () => {
    for at, screen in Screen.all {
      is_current = screen == app.screen
      title = if is_current { "[{at + 1} {screen.title}]" } else { " {at + 1} {screen.title} " }
      ui.label(title, style: if is_current { Style { color: :cyan, bold: true } } else { Style {} })
    }

    ui.label(app.file_name, style: Style { dim: true }, align: :right, width: :fill)
    if app.has_unsaved_changes() { ui.label("(unsaved)", style: Style { color: :yellow }) }
  })
}

fn sample_screen(edit app: App) {
  ui.autofocus("sample")
  ui.with_size((_, rows) => {
    // The sample takes what it needs for its rows, titles and border, up to about half the room.
    sample_view.show(edit app, :fixed(min(app.design().rows.size + 3, rows * 3 / 5)))
    rules_view.show(edit app)
  })

  if app.typing is none and ui.is_pressed(:char('w'), help: "write a rule") {
    app.dialog = :write_rule(Draft {})
  }
}

fn notice_line(app: App) {
  if app.unchecked_entry() is not none {
    return ui.label("Checking the rules…", style: Style { dim: true })
  }

  match app.notice {
    some(:info(text)) => ui.label(text, style: Style { color: :cyan })
    some(:warning(text)) => ui.label(text, style: Style { color: :red, bold: true })
    none => ui.label("")
  }
}
