// The state of the interface, and what the learner can do to it. Nothing here draws or uses a port.
part app/typing

import unicode
import extra/tui { Editor }
import ./copies { rows_with_copies }
import ./design { Design, is_set_in, one_line }
import ./design_file { SaveResult }
import ./draft { Draft }
import ./grid { Column, Cursor, title_row }
import ./repeats { Cell, Explanation, Storage }
import ./review { Finding, Review }
import ./rules { Rule }
import ./trial { Trial, proposed_tables, try_own_split, try_proposal }
import ./version { Version }
import ./wording

// A line about the last key, which the next one clears.
pub type Notice = info(Text) | warning(Text)

// A save that she has asked for. With no name, it's to the present file.
pub data SaveRequest { name: Text? = none, overwrites: Bool = false, then_quits: Bool = false }

pub type Dialog =
  | write_rule(Draft)
  | read_rule(Finding)
  | read_repeat(Explanation)
  | quit_unsaved
  | save_as(typed: Text, then_quits: Bool)
  | overwrite(question: Text, SaveRequest)

pub table Screen | title: Str {
  sample         | "Sample and rules"
  proposal       | "Proposal"
  own_split      | "Your split"
}

pub type App {
  now: Version,
  past: List<Version> = [],
  pub readonly file_name: Text,
  // The design as it was last saved, or else as it started. It's none if it started unsaved, or
  // if a save has since found its file changed or gone.
  saved: Frozen<Design>?,
  is_unsaved: Bool,
  pub readonly screen: Screen = :sample,
  // The split that the screen shows. It's only worked out for a screen that has one.
  pub readonly trial: Frozen<Trial>? = none,
  pub cursor: Cursor = Cursor {},
  pub split_cursor: Cursor = Cursor {},
  // Whether her own split's screen shows its tables, in place of the rejoined rows.
  pub shows_tables: Bool = false,
  pub tables_cursor: Cursor = Cursor {},
  pub rejoin_cursor: Cursor = Cursor {},
  pub selected_rule: Size = 0,
  pub readonly typing: Typing? = none,
  pub dialog: Dialog? = none,
  pub notice: Notice? = none,
}
  // The split on the screen is never left over from another screen or an earlier design.
  claim @trial == trial_for(@screen, @now.design.value)

  // The unsaved mark is never out of date, and no edit or undo makes up for a file that was lost.
  claim @is_unsaved == (@saved != @now.design)
  claim every method except [record_save] { @saved == old @saved }

fn trial_for(screen: Screen, design: Design) -> Frozen<Trial>? {
  match screen {
    :sample => none
    :proposal => Frozen.of(try_proposal(design))
    :own_split => Frozen.of(try_own_split(design))
  }
}

pub fn App.new(take design: Design, file_name: Str, is_unsaved: Bool = false) -> App {
  now = Version(design, [])
  App { saved: if is_unsaved { none } else { now.design }, is_unsaved, now, file_name }
}

pub fn App.design(self) -> read Design { @now.design.value }

pub fn App.review(self) -> read Review { @now.review.value }

pub fn App.sample_repeats(self) -> read Set<Cell> { @now.repeats.value }

// The sample's columns, each wide enough for all of its values.
pub fn App.grid_columns(self) -> [Column] { @now.columns.value }

pub fn App.selected_finding(self) -> read Finding? { @review().findings.get(@selected_rule) }

pub fn App.go_to(edit self, screen: Screen) {
  @screen = screen
  @trial = trial_for(screen, @now.design.value)
  (@tables_cursor, @rejoin_cursor) = (Cursor {}, Cursor {})
}

fn App.select(edit self, rule: Rule) {
  if @review().findings.find_where(it => it.rule == rule) is some(at) { @selected_rule = at }
}

// Makes this the present version. The same rule stays selected if it's still listed.
fn App.install(edit self, take version: Version) {
  selected = copy @selected_finding()?.rule
  @now = version
  @is_unsaved = @saved != @now.design
  @trial = trial_for(@screen, @now.design.value)
  if selected is some(rule) { @select(rule) }
}

// Installs the version that an edit has made from `before`, and says what that did to the rules.
fn App.install_edit(edit self, take after: Version, before: Version) {
  @install(after)
  @tell_news(before)
}

fn App.tell_news(edit self, before: Version) {
  news = @review().news_since(before.review.value)
  if news.broke.first() is some(broken) {
    @select(broken.rule)
    @notice = :warning(wording.news(news, @design().names))
  } else {
    @notice = :info(wording.news(news, @design().names))
  }
}

// Makes a change that can be undone, or says why it's refused. Returns whether it was made.
fn App.change(edit self, apply: fn(edit Design) fails design.Refusal) -> Bool {
  var changed = copy @design()
  apply(edit changed) catch refusal {
    @notice = :warning(refusal.message)
    return false
  }

  if changed == @design() { return true }
  @past.push(@now)
  if changed.width() < @design().width() {
    // Rules name columns by position, so old guesses mean nothing once a column has gone.
    @install(Version(changed, []))
  } else {
    @install_edit(Version(changed, @review().findings), before: @now)
  }

  true
}

pub fn App.undo(edit self) {
  if @past.pop() is some(version) {
    @install(version)
    @notice = :info("Undone.")
  } else {
    @notice = :info("There's nothing to undo.")
  }
}

// The row that the cursor is in, unless it's on the columns' names.
fn App.cursor_row(self) -> Size? { Size.of(@cursor.row) }

pub fn App.add_row(edit self) {
  at = Size(@cursor.row + 1)
  _ = @change(design => design.insert_blank_row(at))
  @cursor = Cursor { row: at, column: 0 }
  @start_typing()
}

pub fn App.repeat_row(edit self) {
  row = @cursor_row() else return
  _ = @change(design => design.repeat_row(row))
  @cursor.row += 1
}

pub fn App.remove_row(edit self) {
  row = @cursor_row() else return
  _ = @change(design => design.remove_row(row))
}

pub fn App.add_column(edit self) {
  _ = @change(design => design.add_column())
  @cursor = Cursor { row: title_row, column: @design().width() - 1 }
  @start_typing(keeps_text: false)
}

pub fn App.remove_column(edit self) {
  column = @cursor.column
  name = copy @design().names[column]
  if @change(design => design.remove_column(column)) {
    @notice = :info("Removed {name} and any rules about it. Press u to undo.")
  }
}

pub fn App.read_selected_rule(edit self) {
  finding = copy @selected_finding() else return
  @dialog = :read_rule(finding)
}

// The cell is in the split that the screen shows, or else in the sample.
pub fn App.read_repeat(edit self, cell: Cell) {
  storage = if @trial is some(trial) { trial.storage() } else { Storage.of_sample(@design()) }
  if storage.explain(cell) is some(explanation) { @dialog = :read_repeat(explanation) }
}

pub fn App.read_repeat_in_sample(edit self) {
  if @cursor_row() is some(row) { @read_repeat(Cell { row, column: @cursor.column }) }
}

// Confirms the selected rule, or makes it a guess again.
pub fn App.toggle_confirmed(edit self) {
  claim before Design.confirm(_, rule) { (old self).selected_finding()?.rule == rule }

  finding = copy @selected_finding() else return
  _ = @change(design => {
    if finding.is_confirmed { design.withdraw(finding.rule) } else { design.confirm(finding.rule) }
  })
}

pub fn App.confirm_written(edit self, rule: Rule) {
  claim before Design.confirm(_, confirmed) { confirmed == rule }

  @dialog = none
  _ = @change(design => design.confirm(rule))
  @select(rule)
}

pub fn App.clear_broken_guesses(edit self) { @install(Version(@design(), [])) }

pub fn App.add_table(edit self) {
  @split_cursor = Cursor { row: @design().split.size, column: 0 }
  _ = @change(design => design.add_table())
}

// The table that the cursor is on, unless the split has none.
fn App.cursor_table(self) -> Size? {
  if @design().split.is_empty() { none } else { Size(@split_cursor.row) }
}

pub fn App.remove_table(edit self) {
  at = @cursor_table() else return
  _ = @change(design => design.remove_table(at))
}

pub fn App.toggle_in_table(edit self) {
  at = @cursor_table() else return
  column = @split_cursor.column
  _ = @change(design => design.toggle_in_table(at, column))
}

pub fn App.copy_proposal(edit self) {
  tables = proposed_tables(@design())
  if tables == @design().split {
    @notice = :info("Your split is already a copy of the proposal.")
  } else {
    _ = @change(design => design.set_split(tables))
    @notice = :info("Your split is now a copy of the proposal. Press u to undo.")
  }

  @go_to(:own_split)
}

pub fn App.has_unsaved_changes(self) -> Bool { @is_unsaved }

pub fn App.record_save(edit self, request: SaveRequest, outcome: SaveResult) {
  // Only a save that succeeded changes the name on the top line, or clears the unsaved mark.
  claim @now == old @now and @past == old @past
  claim if outcome is :saved {
    @saved == @now.design and @file_name == (request.name else old @file_name)
  } else if outcome is :changed_elsewhere | :gone(_) {
    @saved is none and @file_name == old @file_name
  } else {
    @saved == old @saved and @file_name == old @file_name
  }

  name = copy (request.name else @file_name)
  @dialog = none
  if outcome is :changed_elsewhere | :gone(_) { (@saved, @is_unsaved) = (none, true) }
  match outcome {
    :saved => {
      (@saved, @is_unsaved, @file_name) = (@now.design, false, name)
      @notice = :info("Saved in {name}.")
    }
    :changed_elsewhere => @dialog =
      :overwrite("Something else has changed {name}. Saving would erase those changes.", request)
    :name_taken =>
      @dialog = :overwrite("{name} already exists. Saving would erase what it holds.", request)
    :failed(reason) | :gone(reason) => @notice = :warning("Not saved: {reason}")
  }
}

// Returns false if there's nothing to save, and so nothing to ask.
pub fn App.ask_before_quitting(edit self) -> Bool {
  claim if old @saved is none { result and @dialog is some(:quit_unsaved) }

  if not @finish_typing() { @cancel_typing() }
  if not @has_unsaved_changes() { return false }
  @dialog = :quit_unsaved
  true
}
