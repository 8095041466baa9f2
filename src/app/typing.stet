// Typing in a cell or a column's name, in the order that it happens.
//
// A key only changes the editor. Text that the design doesn't have yet is an entry, and checking an
// entry makes the version that has it. In a small sample, that's done at each key. In a large one,
// src/checker does it in the background, and finishing the cell does it if that's still behind.
part of app

// A sample with more rows than this is large, and its rules may skip values as they're typed.
const max_rows_checked_at_each_key = 1000

// A cell or a column's name that's being typed, and how things stood before. `rows` are those that
// take the value, and a name has none.
pub data Typing { editor: Editor, before: Version, rows: List<Size> }

// Each of the cells has all that's been typed.
spec fn Typing.is_in(self, design: Design, column: Size) -> Bool {
  every row in @rows {
    design.rows.get(row)?.get(column) is some(value)
      and (value == @editor.text() or value == unicode.trim(@editor.text()))
  }
}

pub fn App.start_typing(edit self, keeps_text: Bool = true) {
  values = if @cursor_row() is some(row) { @design().rows[row] } else { @design().names }
  editor = Editor.with_text(if keeps_text { values[@cursor.column] } else { "" }, [])
  rows: List<Size> = if @cursor_row() is some(row) { [row] } else { [] }
  @typing = Typing { editor, before: @now, rows }
  if not keeps_text { @follow_typing() }
}

// Edits the cell together with its copies, as they are now.
pub fn App.start_typing_in_copies(edit self) {
  claim @now == old @now
  claim if @cursor_row() is some(row) {
    @typing is some(typing)
      and typing.before == @now
      and typing.rows == rows_with_copies(@design(), row, @cursor.column)
  }

  @start_typing()
  rows = rows_with_copies(@design(), @cursor_row() else return, @cursor.column)
  if edit @typing is some(typing) { typing.rows = rows }
}

pub fn App.type_event(edit self, event: tui.Event) {
  edit typing = @typing else return

  // A cell has one line.
  _ = match event {
    :paste(text) => typing.editor.handle_event(:paste(one_line(text)))
    :key(:enter, _) | :key(:char('j'), :ctrl) => false
    else => typing.editor.handle_event(event)
  }

  @follow_typing()
}

fn App.follow_typing(edit self) {
  claim if @typing is some(typing) and (old self).design().rows.size <= 1000 {
    typing.is_in(@design(), @cursor.column)
  }

  typing = @typing else return
  if @unchecked_entry() is none {
    // The key has cleared the notice but changed no cell, so the same news is told again.
    if not typing.rows.is_empty() { @tell_news(typing.before) }
  } else if @design().rows.size <= max_rows_checked_at_each_key {
    @catch_up()
  }
}

// A value that has been typed for these cells, and all that's needed to check it on another thread.
pub data Entry { value: Text, column: Size, rows: List<Size>, before: Version }

// The sample has the entry's value in its cells, and is otherwise as it was before.
spec fn Entry.is_in(self, design: Design) -> Bool {
  is_set_in(design.rows, @before.design.rows, @rows, @column, unicode.trim(@value))
    and every row in @rows { row < design.rows.size and @column < design.names.size }
}

// An entry, and the version that it makes.
pub type Checked { entry: Entry, after: Version }
  claim @entry.is_in(@after.design.value)

// This takes seconds in a large sample.
pub fn Entry.check(self) -> Checked {
  claim identical(result.entry, self)

  var changed = copy @before.design.value
  changed.set_cells(@rows, @column, @value)
  Checked { entry: self, after: Version(changed, @before.review.findings) }
}

// What's been typed in a cell, if the design doesn't have it yet. A name waits for Enter, since it
// may be refused.
pub fn App.unchecked_entry(self) -> Entry? {
  typing = try @typing
  (value, column) = (typing.editor.text(), @cursor.column)
  is_in_design = typing.rows.all(row => {
    // A value from a file keeps any spaces at its ends until it's changed.
    cell = @design().rows[row][column]
    cell == value or cell == unicode.trim(value)
  })

  if is_in_design {
    none
  } else {
    Entry { value, column, rows: typing.rows, before: typing.before }
  }
}

// Checks the entry now, however long that takes.
fn App.catch_up(edit self) {
  claim if @typing is some(typing) { typing.is_in(@design(), @cursor.column) }
  claim @now == old @now
    or (@typing is some(typing)
      and is_set_in(
        @now.design.rows,
        typing.before.design.rows,
        typing.rows,
        @cursor.column,
        unicode.trim(typing.editor.text()),
      ))

  entry = @unchecked_entry() else return
  @install_edit(entry.check().after, entry.before)
}

// Takes an answer from src/checker, unless she has typed more since, or has left that cell.
pub fn App.accept_check(edit self, checked: Checked) {
  claim @now == old @now
    or ((old self).unchecked_entry() == checked.entry and checked.entry.is_in(@design()))

  if @unchecked_entry() != checked.entry { return }
  @install_edit(checked.after, checked.entry.before)
}

// Returns false if what was typed is refused, and so is still being typed.
pub fn App.finish_typing(edit self) -> Bool {
  // However far behind the rules are, the design gets all that she typed.
  claim if old @typing is some(typing) and @cursor.row >= 0 {
    typing.is_in(@design(), @cursor.column)
  }

  @catch_up()
  typing = copy @typing else return true
  column = @cursor.column
  if @cursor_row() is none {
    // A name that's left empty stays as it was.
    name = typing.editor.text()
    if not name.is_empty() and not @change(design => design.rename(column, name)) { return false }
  } else if @design() != typing.before.design.value {
    @past.push(typing.before)
    if typing.rows.size > 1 {
      @notice = :info("Changed {typing.rows.size.with_commas()} cells.")
    }
  }

  @typing = none
  true
}

pub fn App.type_in_next_column(edit self) {
  if @finish_typing() and @cursor.column + 1 < @design().width() {
    @cursor.column += 1
    @start_typing()
  }
}

pub fn App.cancel_typing(edit self) {
  if @typing.take() is some(typing) { @install(typing.before) }
}
