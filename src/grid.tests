const right = "\x1b[C"
const end = "\x1b[F"

// Shows 30 rows of 8 columns, whose cells are named like b12, and presses the keys.
fn frame_after(keys: Str, size: (Int, Int) = (24, 4)) -> Frame {
  titles = "abcdefgh".char_list()
  columns = titles.map(title => Column { ..Column("{title}"), width: 3 })
  grid = Grid { columns, row_count: 30, label_width: 2 }
  var cursor = Cursor {}, session = ui.Session.new(size)
  session.send_keys(keys)
  session.render((edit provider) => with ui.View = edit provider {
    cursor = show(
      "grid",
      grid,
      cursor,
      label: row => Run { text: "{row}" },
      cell: (row, column) => Run { text: "{titles[column]}{row}" },
    )
  })
}

test "arrows show that there are more rows and columns" {
  expect frame_after("").text().lines() == [
    "    a    b    c    d   ›",
    "0   a0   b0   c0   d0",
    "1   a1   b1   c1   d1",
    "2   a2   b2   c2   d2  ↓",
  ]
}

test "the cursor stops at the edges, and stays in view" {
  expect ui.highlighted_text(frame_after("\x1b[A\x1b[D")).trim() == "a0"
  frame = frame_after(right.repeat(9) + end + "\x1b[B")
  expect ui.highlighted_text(frame).trim() == "h29"
  expect frame.text().lines()[..2] == ["   ‹e    f    g    h", "27  e27  f27  g27  h27 ↑"]
}

test "a grid can be drawn at any size" {
  (columns, rows) = (each(1..9), each(1..4))
  expect frame_after(each("", right + end), (columns, rows)).rows == rows
}

type Width = Int where 1 <= it <= 24
type Group = List<Width> where 1 <= it.size <= 3
type Groups = List<Group> where 1 <= it.size <= 4

// Each title, cell and heading ends in a full stop, so it's plain if one has been cut.
fn word(size: Size) -> Text { "x".repeat(size - 1) + "." }

fn grouped_frame(groups: Groups, cursor: Cursor, size: (Int, Int)) -> Frame {
  var columns = List<Column>()
  for at, widths in groups {
    for width in widths {
      columns.push(Column { ..Column(word(width)), heading: "table{at}." })
    }
  }

  var session = ui.Session.new(size)
  session.render((edit provider) => with ui.View = edit provider {
    _ = show(
      "grid",
      Grid { columns, row_count: 9, label_width: 0 },
      cursor,
      label: _ => Run { text: "" },
      cell: (_, at) => columns[at].title,
    )
  })
}

test "whatever is drawn is whole, or ends in an ellipsis" (groups: Groups, column: u8, room: u8) {
  var text =
    grouped_frame(groups, Cursor { row: 4, column: column % 12 }, (room % 80 + 3, 5)).text()
  for mark in ["‹", "›", "↑", "↓", "─"] { text = text.replace(mark, " ") }
  for drawn in text.words() {
    expect drawn.ends_with("…") or drawn.ends_with(".")
    expect drawn.count("table") <= 1
  }
}

test "where there's room, every heading is whole" (groups: Groups) {
  text = grouped_frame(groups, Cursor {}, (400, 5)).text()
  for at in 0..groups.size {
    expect text.contains(" table{at}. ") or text.contains(" table{at}.\n")
  }
}
