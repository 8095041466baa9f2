// The screens that show a split: its smaller tables, and the rows that come of rejoining them.
import extra/term_ui as ui
import extra/tui { Run, Style }
import ./app { App }
import ./design { Design }
import ./grid { Column, Grid }
import ./proposal { key_of }
import ./repeats { Cell }
import ./trial { Trial, Verdict }
import ./wording

const false_style = Style { color: :red, bold: true }
const caution = Style { color: :yellow }

table verdict_style(verdict: Verdict, has_repeats: Bool) -> Style {
  :guaranteed                            | false => Style { color: :green }
  :guaranteed                            | true  => caution
  :invents_rows                          | _     => false_style
  :lucky or :undecided or :leaves_out(_) | _     => caution
}

pub fn show_proposal(edit app: App) {
  ui.autofocus("tables")
  trial = app.split_on_screen()
  ui.panel(
    "Proposed tables, with their keys underlined",
    height: :fill,
    padding: (1, 0),
    children: () => {
      ui.with_size((columns, rows) => {
        show_notes(proposal_notes(app, trial.value), columns, rows / 2)
        tables_grid(edit app, trial.value)
      })

      if ui.is_pressed(:tab, help: "rejoined rows") { ui.focus("rejoined") }
    },
  )

  ui.panel("Rejoined", height: :fill, padding: (1, 0), children: () => {
    verdict_line(trial.value, app.design())
    rejoined_grid(edit app, trial.value)
    if ui.is_pressed(:tab, help: "tables") { ui.focus("tables") }
  })

  if ui.is_pressed(:char('p'), help: "copy to your split") { app.copy_proposal() }
}

pub fn show_own_split(edit app: App) {
  ui.autofocus("split")
  ui.with_size((_, rows) => {
    height = min(max(app.design().split.size, 1) + 3, rows * 2 / 5)
    ui.panel(
      "Which columns go in which table",
      height: :fixed(height),
      padding: (1, 0),
      children: () => { split_editor(edit app) },
    )

    own_results(edit app)
  })

  if ui.is_pressed(:char('a'), help: "add table") {
    app.add_table()
    ui.focus("split")
  }

  if ui.is_pressed(:char('p'), help: "copy the proposal") { app.copy_proposal() }
  if ui.is_pressed(:char('v'), help: if app.shows_tables { "view rejoin" } else { "view tables" }) {
    app.shows_tables = not app.shows_tables
  }
}

fn split_editor(edit app: App) {
  design = app.design()
  cursor = grid.show(
    "split",
    Grid {
      columns: design.names.map(name => grid.checkbox_column(name)),
      row_count: design.split.size,
      label_width: "Table {design.split.size}".size,
    },
    app.split_cursor,
    label: at => Run { text: "Table {at + 1}", style: Style { color: :cyan } },
    cell: (at, column) => grid.checkbox(design.split[at].has(column)),
  )
  app.split_cursor = cursor

  if ui.is_pressed(:char(' '), help: "in or out") or ui.is_pressed(:enter) { app.toggle_in_table() }
  if ui.is_pressed(:char('d'), help: "delete table") { app.remove_table() }
  if ui.is_pressed(:tab, help: "results") {
    ui.focus(if app.shows_tables { "tables" } else { "rejoined" })
  }
}

fn own_results(edit app: App) {
  trial = app.split_on_screen()
  ui.panel(
    if app.shows_tables { "Your tables" } else { "Rejoined" },
    height: :fill,
    padding: (1, 0),
    children: () => {
      ui.with_size((_, rows) => {
        own_verdict(trial.value, app.design(), rows)
        ui.with_size((columns, rows_left) => {
          show_notes(own_notes(trial.value, app.design().names), columns, rows_left / 2)
          if app.shows_tables {
            tables_grid(edit app, trial.value)
          } else {
            rejoined_grid(edit app, trial.value)
          }
        })
      })

      if ui.is_pressed(:tab, help: "edit split") { ui.focus("split") }
    },
  )
}

fn own_verdict(trial: Trial, design: Design, panel_rows: Size) {
  if trial.tables.is_empty() {
    ui.text(wording.no_tables_yet)
  } else if trial.verdict is :leaves_out(_) {
    // This verdict lists columns, so it alone can be of any length.
    ui.column(height: :at_most(panel_rows / 3), children: () => verdict_line(trial, design))
  } else {
    verdict_line(trial, design)
  }
}

fn own_notes(trial: Trial, names: [Text]) -> List<Run> {
  if trial.tables.is_empty() { return [] }
  style = if trial.repeats.is_empty() { Style {} } else { caution }
  var notes: List<Run> = [Run { text: wording.repeats_by_table(trial), style }]
  if wording.join_note(trial, names) is some(text) { notes.push(Run { text, style: caution }) }
  notes
}

fn proposal_notes(app: App, trial: Trial) -> List<Run> {
  notes = wording.proposal_notes(trial, app.design(), app.review(), app.sample_repeats().size)
  notes.map(text => Run { text, style: caution })
}

// Each note gets a row, and those that need more take turns at the rest. One that's still short of
// room ends in an ellipsis.
fn show_notes(notes: [Run], columns: Size, rows: Size) {
  needs = notes.map(note => tui.wrap([note], max(columns, 1)).size)
  var shares: List<Size> = List.filled(notes.size, 1)
  for turn in 1..rows {
    for at, need in needs {
      if need > turn and shares.sum() < rows { shares[at] += 1 }
    }
  }

  for at, note in notes {
    ui.column(height: :at_most(shares[at]), children: () => ui.text(note.text, style: note.style))
  }
}

// Lays the tables side by side in one grid.
fn tables_grid(edit app: App, trial: Trial) {
  var columns = List<Column>(), places = List<(Size, Size)>()
  for at, table in trial.tables {
    key = key_of(table, trial.rules)
    for position in table {
      var column = copy app.grid_columns()[position]
      column.heading = "Table {at + 1}"
      column.title.style.underline = key.has(position)
      columns.push(column)
      places.push((at, position))
    }
  }

  row_count = trial.stored.map(rows => rows.size).max() else 0
  is_numbered = app.screen == :own_split
  app.tables_cursor = grid.show(
    "tables",
    Grid { columns, row_count, label_width: if is_numbered { "{row_count}".size } else { 0 } },
    app.tables_cursor,
    label: row => Run {
      text: if is_numbered { "{row + 1}" } else { "" },
      style: Style { dim: true },
    },
    cell: (row, column) => {
      (at, position) = places[column]
      Run {
        text: if trial.stored[at].get(row) is some(values) {
          wording.cell(values[position])
        } else {
          ""
        },
      }
    },
    is_marked: (row, column) => trial.repeats.has(cell_at(places, row, column)),
  )

  if not trial.repeats.is_empty() and ui.is_pressed(:char('?'), help: "explain *") {
    app.read_repeat(cell_at(places, Size(app.tables_cursor.row), app.tables_cursor.column))
  }
}

// `places` has the table and the sample's column for each column of the grid.
fn cell_at(places: [(Size, Size)], row: Size, column: Size) -> Cell {
  Cell { table: places[column].0, row, column: places[column].1 }
}

fn verdict_line(trial: Trial, design: Design) {
  ui.text(
    wording.verdict(trial, design),
    style: verdict_style(trial.verdict, not trial.repeats.is_empty()),
  )
}

// The false rows come first, each with the rows of the sample that it's made of.
fn rejoined_grid(edit app: App, trial: Trial) {
  design = app.design()
  (false_rows, true_rows) = (trial.rejoined.false_rows[..], trial.rejoined.true_rows[..])
  var columns = copy app.grid_columns()
  if not false_rows.is_empty() {
    column = Column("made of rows", Style { dim: true })
    widest = List.filled(trial.filled_tables().size, "{design.rows.size}").join(" + ").size
    columns.push(Column { ..column, width: max(column.width, widest) })
  }

  cursor = grid.show(
    "rejoined",
    Grid { columns, row_count: false_rows.size + true_rows.size, label_width: "false".size },
    app.rejoin_cursor,
    label: row => if row < false_rows.size {
      Run { text: "false", style: false_style }
    } else {
      Run { text: "ok", style: Style { dim: true } }
    },
    cell: (row, column) => if false_rows.get(row) is some(values) {
      Run { text: false_cell(trial, design, values, column), style: Style { color: :red } }
    } else if true_rows[row - false_rows.size].get(column) is some(value) {
      Run { text: wording.cell(value) }
    } else {
      Run { text: "" }
    },
  )
  app.rejoin_cursor = cursor
}

fn false_cell(trial: Trial, design: Design, row: [Text], column: Size) -> Text {
  if column < row.size { return wording.cell(row[column]) }
  trial.sources(row, design.rows).map(source => "{source + 1}").join(" + ")
}
