// The commands on the sample's rows and columns, and on its rules.
part of app

pub fn App.add_row(edit self) {
  at = Size(@cursor.row + 1)
  _ = @change(design => design.insert_blank_row(at))
  @cursor = Cursor { row: at, column: 0 }
  @start_typing()
}

pub fn App.copy_row(edit self) {
  row = @cursor_row() else return
  _ = @change(design => design.copy_row(row))
  @cursor.row += 1
}

pub fn App.remove_row(edit self) {
  row = @cursor_row() else return
  _ = @change(design => design.remove_row(row))
}

pub fn App.add_column(edit self) {
  _ = @change(design => design.add_column())
  @cursor = Cursor { row: title_row, column: @design().width() - 1 }
  @start_typing(keeps_text: false)
}

pub fn App.remove_column(edit self) {
  column = @cursor.column
  name = copy @design().names[column]
  if @change(design => design.remove_column(column)) {
    @notice = :info("Removed {name} and any rules about it. Press u to undo.")
  }
}

// Confirms the selected rule, or makes it a guess again.
pub fn App.toggle_confirmed(edit self) {
  claim before Design.confirm(_, rule) { (old self).selected_finding()?.rule == rule }

  finding = copy @selected_finding() else return
  _ = @change(design => {
    if finding.is_confirmed { design.withdraw(finding.rule) } else { design.confirm(finding.rule) }
  })
}

pub fn App.confirm_written(edit self, rule: Rule) {
  claim before Design.confirm(_, confirmed) { confirmed == rule }

  @dialog = none
  _ = @change(design => design.confirm(rule))
  @select(rule)
}

pub fn App.clear_broken_guesses(edit self) { @install(Version(@design(), [])) }
