// The commands on the learner's own split.
part of app

pub fn App.add_table(edit self) {
  @split_cursor = Cursor { row: @design().split.size, column: 0 }
  _ = @change(design => design.add_table())
}

// The table that the cursor is on, unless the split has none.
fn App.cursor_table(self) -> Size? {
  if @design().split.is_empty() { none } else { Size(@split_cursor.row) }
}

pub fn App.remove_table(edit self) {
  at = @cursor_table() else return
  _ = @change(design => design.remove_table(at))
}

pub fn App.toggle_in_table(edit self) {
  at = @cursor_table() else return
  column = @split_cursor.column
  _ = @change(design => design.toggle_in_table(at, column))
}

pub fn App.copy_proposal(edit self) {
  tables = proposed_tables(@design())
  if tables == @design().split {
    @notice = :info("Your split is already a copy of the proposal.")
  } else {
    _ = @change(design => design.set_split(tables))
    @notice = :info("Your split is now a copy of the proposal. Press u to undo.")
  }

  @go_to(:own_split)
}
