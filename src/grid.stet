// A table of cells with a cursor, which scrolls both ways to keep the cursor in view.
import extra/term_ui as ui
import extra/tui { Editor, Frame, Run, Style }

// A wider column is cut off, except while the cursor is in it.
const usual_max_width = 20
const gap = 2
const page_rows = 10
const mark_style = Style { color: :magenta, bold: true }

// The cursor's row when it's on the columns' titles.
pub const title_row = -1

pub data Cursor { row: Int = 0, column: Size = 0 }

// Neighbors with the same `heading` share it, on a line above their titles.
pub data Column { title: Run, width: Size, heading: Text = "" }

pub data Grid {
  columns: List<Column>,
  row_count: Size,
  // The width of the labels at the left of the rows.
  label_width: Size,
  can_select_titles: Bool = false,
  // What's being typed in the cursor's cell.
  editor: Editor? = none,
}

pub fn Column.new(title: Str, style: Style = Style { bold: true }) -> Column {
  Column { title: Run { text: title, style }, width: tui.display_width(title) }
}

// Returns a column that's wide enough for the values at this position in the rows.
pub fn Column.fitting(title: Str, rows: [List<Text>], at: Size) -> Column {
  var column = Column(title)
  for row in rows { column.width = max(column.width, tui.display_width(row[at])) }
  column
}

pub fn checkbox_column(title: Str) -> Column { Column.fitting(title, [["[x]"]], 0) }

pub fn checkbox(is_checked: Bool) -> Run {
  if is_checked {
    Run { text: "[x]", style: Style { bold: true } }
  } else {
    Run { text: "[ ]", style: Style { dim: true } }
  }
}

// Returns the nearest place to the cursor that's in the grid, or its first row if it's empty.
fn Grid.nearest(self, cursor: Cursor) -> Cursor {
  top = if @can_select_titles { title_row } else { 0 }
  Cursor {
    row: max(min(cursor.row, @row_count - 1), top),
    column: max(min(cursor.column, @columns.size - 1), 0),
  }
}

fn move_by_keys(grid: Grid, edit cursor: Cursor) {
  if ui.is_pressed(:up) { cursor.row -= 1 }
  if ui.is_pressed(:down) { cursor.row += 1 }
  if ui.is_pressed(:page_up) { cursor.row -= page_rows }
  if ui.is_pressed(:page_down) { cursor.row += page_rows }
  if ui.is_pressed(:left) and cursor.column > 0 { cursor.column -= 1 }
  if ui.is_pressed(:right) { cursor.column += 1 }
  if ui.is_pressed(:home) { cursor = Cursor {} }
  if ui.is_pressed(:end) { cursor.row = grid.row_count }
  cursor = grid.nearest(cursor)
}

fn Grid.widths(self, cursor: Cursor, room: Size) -> List<Size> {
  var widths: List<Size> = List.filled_by(@columns.size, at => {
    natural = @columns[at].width
    if at != cursor.column { return min(natural, usual_max_width) }
    typed = if @editor is some(editor) { tui.display_width(editor.text()) + 1 } else { 0 }
    min(max(natural, typed), room)
  })

  // The last column under a heading takes up any room that the heading still needs.
  var at: Size = 0
  for group in @columns.chunks_by(column => column.heading[..]) {
    lacking = tui.display_width(group[0].heading) - span(widths[at..at + group.size])
    at += group.size
    widths[at - 1] += max(lacking, 0)
  }

  widths
}

// The width of these columns side by side.
fn span(widths: [Size]) -> Int { widths.sum(it => it + gap) - gap }

// Returns the widths of the columns that start within the room, with the last cut down to fit.
fn clipped(widths: [Size], room: Size) -> List<Size> {
  var kept = List<Size>(), left: Int = room
  for width in widths {
    if left <= 0 { break }
    kept.push(min(width, left))
    left -= width + gap
  }

  kept
}

// Returns the first column to draw, which is as far left as it can be with the cursor's in view.
fn first_column(widths: [Size], cursor: Cursor, room: Size) -> Size {
  var first: Size = 0
  while first < cursor.column and span(widths[first..cursor.column + 1]) > room { first += 1 }

  first
}

fn put_cell(edit frame: Frame, x: Int, y: Int, width: Size, cell: Run, is_selected: Bool) {
  text = tui.truncate(cell.text, width)
  padding = " ".repeat(width - tui.display_width(text))
  frame.put(x, y, text + padding, Style { ..cell.style, reverse: is_selected })
}

fn put_editor(edit frame: Frame, x: Int, y: Int, width: Size, editor: Editor) {
  (rows, (cursor_x, _)) = editor.visible_rows(width, 1)
  text = rows.flat_map(runs => runs.map(run => run.text)).join("")
  put_cell(edit frame, x, y, width, Run { text, style: Style { underline: true } }, false)
  frame.cursor = (x + cursor_x, y)
}

fn draw_headings(edit frame: Frame, left: Size, columns: [Column], widths: [Size]) {
  var x = left, at: Size = 0
  for group in columns.chunks_by(column => column.heading[..]) {
    width = span(widths[at..at + group.size])
    heading = tui.truncate(group[0].heading, width)
    line = "─".repeat(max(width - tui.display_width(heading) - 1, 0))
    frame.put(x, 0, "{heading} {line}", Style { color: :cyan })
    x += width + gap
    at += group.size
  }
}

fn draw(
  edit frame: Frame,
  grid: Grid,
  cursor: Cursor,
  has_focus: Bool,
  label: fn(Size) -> Run,
  cell: fn(Size, Size) -> Run,
  is_marked: fn(Size, Size) -> Bool,
) {
  left = if grid.label_width == 0 { 1 } else { grid.label_width + gap }
  titles_y = if grid.columns.any(column => not column.heading.is_empty()) { 1 } else { 0 }
  room = max(frame.columns - left - 1, 1)
  height = max(frame.rows - titles_y - 1, 0)
  top = max(min(cursor.row - height / 2, grid.row_count - height), 0)
  bottom = min(top + height, grid.row_count)
  for row in top..bottom {
    put_cell(edit frame, 0, titles_y + row - top + 1, grid.label_width, label(row), false)
  }

  widths = grid.widths(cursor, room)
  first = first_column(widths, cursor, room)
  in_view = clipped(widths[first..], room)
  if titles_y > 0 {
    draw_headings(edit frame, left, grid.columns[first..first + in_view.size], in_view)
  }

  var x = left
  for offset, width in in_view {
    at = first + offset
    for line in 0..=bottom - top {
      (row, y) = (if line == 0 { title_row } else { top + line - 1 }, titles_y + line)
      if row != title_row and is_marked(row, at) { frame.put(x - 1, y, "*", mark_style) }
      is_selected = has_focus and cursor == Cursor { row, column: at }
      if is_selected and grid.editor is some(editor) {
        put_editor(edit frame, x, y, width, editor)
      } else {
        shown = if row == title_row { grid.columns[at].title } else { cell(row, at) }
        put_cell(edit frame, x, y, width, shown, is_selected)
      }
    }

    x += width + gap
  }

  // Arrows show where there's more.
  arrow = Style { color: :cyan, bold: true }
  if first > 0 { frame.put(left - 1, 0, "‹", arrow) }
  if span(widths[first..]) > room { frame.put(frame.columns - 1, 0, "›", arrow) }

  if top > 0 { frame.put(frame.columns - 1, titles_y + 1, "↑", arrow) }
  if bottom < grid.row_count { frame.put(frame.columns - 1, frame.rows - 1, "↓", arrow) }
}

pub fn never_marked(_row: Size, _column: Size) -> Bool { false }

// Draws the grid as a control, and returns where its keys have left the cursor. `label` gives the
// label of a row, and `cell` the cell in a row and a column. A marked cell has a * before it.
pub fn show(
  name: Str,
  grid: Grid,
  cursor: Cursor,
  height: ui.Length = :fill,
  label: fn(Size) -> Run,
  cell: fn(Size, Size) -> Run,
  is_marked: fn(Size, Size) -> Bool = never_marked,
) -> Cursor {
  var moved = cursor
  ui.control(name, width: :fill, height: height, children: has_focus => {
    move_by_keys(grid, edit moved)
    ui.canvas((edit frame) => draw(edit frame, grid, moved, has_focus, label, cell, is_marked))
  })

  moved
}
