// The state of the interface, and how one version of the design follows another. The parts have
// the commands that change or save it. Nothing here draws or uses a port.
part app/sample_edits, app/saving, app/split_edits, app/typing

import unicode
import extra/tui { Editor }
import ./copies { rows_with_copies }
import ./design { Design, is_set_in, one_line }
import ./design_file { SaveResult }
import ./draft { Draft }
import ./grid { Column, Cursor, title_row }
import ./repeats { Cell, Explanation, Storage }
import ./review { Finding, Review }
import ./rules { Rule }
import ./trial { Trial, proposed_tables, try_own_split, try_proposal }
import ./version { Version }
import ./wording

// A line about the last key, which the next one clears.
pub type Notice = info(Text) | warning(Text)

pub type Dialog =
  | write_rule(Draft)
  | read_rule(Finding)
  | read_repeat(Explanation)
  | quit_unsaved
  | save_as(typed: Text, after: AfterSave)
  | overwrite(question: Text, SaveRequest)

pub table Screen | title: Str {
  sample         | "Sample and rules"
  proposal       | "Proposal"
  own_split      | "Your split"
}

pub type App {
  now: Version,
  past: List<Version> = [],
  pub readonly file_name: Text,
  // The design as it was last saved, or else as it started. It's none if it started unsaved, or
  // if a save has since found its file changed or gone.
  saved: Frozen<Design>?,
  is_unsaved: Bool,
  pub readonly screen: Screen = :sample,
  // The split that the screen shows. It's only worked out for a screen that has one.
  pub readonly trial: Frozen<Trial>? = none,
  pub cursor: Cursor = Cursor {},
  pub split_cursor: Cursor = Cursor {},
  // Whether her own split's screen shows its tables, in place of the rejoined rows.
  pub shows_tables: Bool = false,
  pub tables_cursor: Cursor = Cursor {},
  pub rejoin_cursor: Cursor = Cursor {},
  pub selected_rule: Size = 0,
  pub readonly typing: Typing? = none,
  pub dialog: Dialog? = none,
  pub notice: Notice? = none,
}
  // The split on the screen is never left over from another screen or an earlier design.
  claim @trial == trial_for(@screen, @now.design.value)

  // The unsaved mark is never out of date, and no edit or undo makes up for a file that was lost.
  claim @is_unsaved == (@saved != @now.design)
  claim every method except [record_save] { @saved == old @saved }

fn trial_for(screen: Screen, design: Design) -> Frozen<Trial>? {
  match screen {
    :sample => none
    :proposal => Frozen.of(try_proposal(design))
    :own_split => Frozen.of(try_own_split(design))
  }
}

pub fn App.new(take design: Design, file_name: Str, is_unsaved: Bool = false) -> App {
  now = Version(design, [])
  App { saved: if is_unsaved { none } else { now.design }, is_unsaved, now, file_name }
}

pub fn App.design(self) -> read Design { @now.design.value }

pub fn App.review(self) -> read Review { @now.review.value }

pub fn App.sample_repeats(self) -> read Set<Cell> { @now.repeats.value }

// The sample's columns, each wide enough for all of its values.
pub fn App.grid_columns(self) -> [Column] { @now.columns.value }

pub fn App.split_on_screen(self) -> Frozen<Trial> {
  @trial else panic("only the sample's screen has no split")
}

pub fn App.selected_finding(self) -> read Finding? { @review().findings.get(@selected_rule) }

pub fn App.go_to(edit self, screen: Screen) {
  @screen = screen
  @trial = trial_for(screen, @now.design.value)
  (@tables_cursor, @rejoin_cursor) = (Cursor {}, Cursor {})
}

fn App.select(edit self, rule: Rule) {
  if @review().findings.find_where(it => it.rule == rule) is some(at) { @selected_rule = at }
}

// Makes this the present version. The same rule stays selected if it's still listed.
fn App.install(edit self, take version: Version) {
  selected = copy @selected_finding()?.rule
  @now = version
  @is_unsaved = @saved != @now.design
  @trial = trial_for(@screen, @now.design.value)
  if selected is some(rule) { @select(rule) }
}

// Installs the version that an edit has made from `before`, and says what that did to the rules.
fn App.install_edit(edit self, take after: Version, before: Version) {
  @install(after)
  @tell_news(before)
}

fn App.tell_news(edit self, before: Version) {
  news = @review().news_since(before.review.value)
  if news.broke.first() is some(broken) {
    @select(broken.rule)
    @notice = :warning(wording.news(news, @design().names))
  } else {
    @notice = :info(wording.news(news, @design().names))
  }
}

// Makes a change that can be undone, or says why it's refused. Returns whether it was made.
fn App.change(edit self, apply: fn(edit Design) fails design.Refusal) -> Bool {
  var changed = copy @design()
  apply(edit changed) catch refusal {
    @notice = :warning(refusal.message)
    return false
  }

  if changed == @design() { return true }
  @past.push(@now)
  if changed.width() < @design().width() {
    // Rules name columns by position, so old guesses mean nothing once a column has gone.
    @install(Version(changed, []))
  } else {
    @install_edit(Version(changed, @review().findings), before: @now)
  }

  true
}

pub fn App.undo(edit self) {
  if @past.pop() is some(version) {
    @install(version)
    @notice = :info("Undone.")
  } else {
    @notice = :info("There's nothing to undo.")
  }
}

// The row that the cursor is in, unless it's on the columns' names.
fn App.cursor_row(self) -> Size? { Size.of(@cursor.row) }

pub fn App.read_selected_rule(edit self) {
  finding = copy @selected_finding() else return
  @dialog = :read_rule(finding)
}

// The cell is in the split that the screen shows, or else in the sample.
pub fn App.read_repeat(edit self, cell: Cell) {
  storage = if @trial is some(trial) { trial.storage() } else { Storage.of_sample(@design()) }
  if storage.explain(cell) is some(explanation) { @dialog = :read_repeat(explanation) }
}

pub fn App.read_repeat_in_sample(edit self) {
  if @cursor_row() is some(row) { @read_repeat(Cell { row, column: @cursor.column }) }
}
