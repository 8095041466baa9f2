// The state of the interface, and what the learner can do to it. Nothing here draws or uses a port.
import extra/tui { Editor }
import ./design { Design }
import ./grid { Cursor, title_row }

// The app is copied at every key, so what's large is frozen, and shared with the undo history.
data Version { design: Frozen<Design> }

// A cell or a column's name that's being typed, and how things stood before.
pub data Typing { editor: Editor, before: Version }

// A line about the last key, which the next one clears.
pub type Notice = info(Text) | warning(Text)

pub type App {
  now: Version,
  past: List<Version> = [],
  pub cursor: Cursor = Cursor {},
  pub readonly typing: Typing? = none,
  pub notice: Notice? = none,
}

pub fn App.new(take design: Design) -> App { App { now: Version { design: Frozen.of(design) } } }

pub fn App.design(self) -> read Design { @now.design.value }

fn App.show_design(edit self, take design: Design) { @now = Version { design: Frozen.of(design) } }

// Makes a change that can be undone, or says why it's refused. Returns whether it was made.
fn App.change(edit self, apply: fn(edit Design) fails design.Refusal) -> Bool {
  var changed = copy @design()
  apply(edit changed) catch refusal {
    @notice = :warning(refusal.message)
    return false
  }

  if changed != @design() {
    @past.push(@now)
    @show_design(changed)
  }

  true
}

pub fn App.undo(edit self) {
  if @past.pop() is some(version) {
    @now = version
    @notice = :info("Undone.")
  } else {
    @notice = :info("There's nothing to undo.")
  }
}

// The row that the cursor is in, unless it's on the columns' names.
fn App.cursor_row(self) -> Size? { Size.of(@cursor.row) }

pub fn App.add_row(edit self) {
  at = Size(@cursor.row + 1)
  _ = @change(design => design.insert_blank_row(at))
  @cursor = Cursor { row: at, column: 0 }
  @start_typing()
}

pub fn App.repeat_row(edit self) {
  row = @cursor_row() else return
  _ = @change(design => design.repeat_row(row))
  @cursor.row += 1
}

pub fn App.remove_row(edit self) {
  row = @cursor_row() else return
  _ = @change(design => design.remove_row(row))
}

pub fn App.add_column(edit self) {
  _ = @change(design => design.add_column())
  @cursor = Cursor { row: title_row, column: @design().width() - 1 }
  @start_typing(keeps_text: false)
}

pub fn App.remove_column(edit self) {
  column = @cursor.column
  name = copy @design().names[column]
  if @change(design => design.remove_column(column)) {
    @notice = :info("Removed {name} and any rules about it. Press u to undo.")
  }
}

pub fn App.start_typing(edit self, keeps_text: Bool = true) {
  values = if @cursor_row() is some(row) { @design().rows[row] } else { @design().names }
  editor = Editor.with_text(if keeps_text { values[@cursor.column] } else { "" }, [])
  @typing = Typing { editor, before: @now }
  if not keeps_text { @show_typed() }
}

// A cell's value takes effect at every key. A name waits for Enter, since it may be refused.
fn App.show_typed(edit self) {
  typing = @typing else return
  row = @cursor_row() else return
  var changed = copy typing.before.design.value
  changed.set_cell(row, @cursor.column, typing.editor.text())
  @show_design(changed)
}

pub fn App.type_event(edit self, event: tui.Event) {
  edit typing = @typing else return

  // A cell has one line.
  _ = match event {
    :paste(text) => typing.editor.handle_event(:paste(text.words().list().join(" ")))
    :key(:enter, _) | :key(:char('j'), :ctrl) => false
    else => typing.editor.handle_event(event)
  }

  @show_typed()
}

// Returns false if what was typed is refused, and so is still being typed.
pub fn App.finish_typing(edit self) -> Bool {
  typing = copy @typing else return true
  column = @cursor.column
  if @cursor_row() is none {
    // A name that's left empty stays as it was.
    name = typing.editor.text()
    if not name.is_empty() and not @change(design => design.rename(column, name)) { return false }
  } else if @design() != typing.before.design.value {
    @past.push(typing.before)
  }

  @typing = none
  true
}

pub fn App.type_in_next_column(edit self) {
  if @finish_typing() and @cursor.column + 1 < @design().width() {
    @cursor.column += 1
    @start_typing()
  }
}

pub fn App.cancel_typing(edit self) {
  if @typing.take() is some(typing) { @now = typing.before }
}
