const right = "\x1b[C"
const end = "\x1b[F"

// Shows 30 rows of 8 columns, whose cells are named like b12, and presses the keys.
fn frame_after(keys: Str, size: (Int, Int) = (24, 4)) -> Frame {
  titles = "abcdefgh".char_list()
  columns = titles.map(title => Column { ..Column("{title}"), width: 3 })
  grid = Grid { columns, row_count: 30, label_width: 2 }
  var cursor = Cursor {}, session = ui.Session.new(size)
  session.send_keys(keys)
  session.render((edit provider) => with ui.View = edit provider {
    cursor = show(
      "grid",
      grid,
      cursor,
      label: row => Run { text: "{row}" },
      cell: (row, column) => Run { text: "{titles[column]}{row}" },
    )
  })
}

test "arrows show that there are more rows and columns" {
  expect frame_after("").text().lines() == [
    "    a    b    c    d   ›",
    "0   a0   b0   c0   d0",
    "1   a1   b1   c1   d1",
    "2   a2   b2   c2   d2  ↓",
  ]
}

test "the cursor stops at the edges, and stays in view" {
  expect ui.highlighted_text(frame_after("\x1b[A\x1b[D")).trim() == "a0"
  frame = frame_after(right.repeat(9) + end + "\x1b[B")
  expect ui.highlighted_text(frame).trim() == "h29"
  expect frame.text().lines()[..2] == ["   ‹e    f    g    h", "27  e27  f27  g27  h27 ↑"]
}

test "a grid can be drawn at any size" {
  (columns, rows) = (each(1..9), each(1..4))
  expect frame_after(each("", right + end), (columns, rows)).rows == rows
}
