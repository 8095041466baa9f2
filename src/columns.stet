// Sets of columns, and what a row looks like through one.

pub type Row = List<Text>

// Positions of columns, in rising order.
pub type Columns = List<Size>

pub spec fn agree(a: [Text], b: [Text], columns: [Size]) -> Bool {
  every column in columns { a.get(column) == b.get(column) }
}

pub spec fn values_in(row: [Text], columns: [Size]) -> List<Text> {
  columns.map(column => row.get(column) else "")
}

// Returns the row's values in these columns.
pub fn project(row: [Text], columns: [Size]) -> Row {
  claim result == values_in(row, columns)
  claim every column in columns { column < row.size }

  columns.map(column => row[column])
}

pub proof fn agreeing_rows_project_alike(a: [Text], b: [Text], columns: [Size]) {
  require every column in columns { column < a.size and column < b.size }
  claim agree(a, b, columns) == (values_in(a, columns) == values_in(b, columns))
}

// For each set of values in the columns, the positions of the rows that have it, in order.
pub spec fn are_groups(groups: Map<Row, List<Size>>, rows: [Row], columns: [Size]) -> Bool {
  (every at, row in rows {
    groups.get(values_in(row, columns)) is some(group) and group.has(at)
  })
    and every values, group in groups {
      (every at in group { at < rows.size and values_in(rows[at], columns) == values })
        and every later in 0..group.size {
          every earlier in 0..later { group[earlier] < group[later] }
        }
    }
}

pub fn group_rows(rows: [Row], columns: [Size]) -> Map<Row, List<Size>> {
  claim are_groups(result, rows, columns)
  claim every row in rows {
    every column in columns { column < row.size }
  }

  var groups = Map<Row, List<Size>>()
  for at, row in rows {
    invariant are_groups(groups, rows[..at], columns)
    invariant every earlier in rows[..at] {
      every column in columns { column < earlier.size }
    }

    groups.get_or_insert(project(row, columns), []).push(at)
  }

  groups
}

// The group for a row's values has just the rows that agree with it.
pub proof fn group_agrees(groups: Map<Row, List<Size>>, rows: [Row], columns: [Size], row: [Text]) {
  require are_groups(groups, rows, columns)
  require every column in columns {
    column < row.size and every other in rows { column < other.size }
  }

  claim every at, other in rows {
    agree(row, other, columns)
      == (groups.get(values_in(row, columns)) is some(group) and group.has(at))
  } by {
    // Groups go by values, and rows agree just when their values are the same.
    agreeing_rows_project_alike(row, other, columns)
  }
}

pub fn all_columns(width: Size) -> Columns {
  claim result.size == width
  claim every at, column in result { column == at }

  List.filled_by(width, column => column)
}

pub fn without(columns: [Size], removed: Size) -> Columns {
  columns.filter(column => column != removed)
}

// Keeps the first of each group of equal rows.
pub fn distinct_rows(rows: [Row]) -> List<Row> { Set.of(rows).keys() }

pub spec fn includes(columns: [Size], wanted: [Size]) -> Bool {
  every column in wanted { columns.has(column) }
}

pub fn has_all(columns: [Size], wanted: [Size]) -> Bool {
  claim result == includes(columns, wanted)

  wanted.all(column => columns.has(column))
}

// Drops columns one at a time, the last first, for as long as what's left passes the test.
pub fn shrink(columns: [Size], passes: fn([Size]) -> Bool) -> Columns {
  var kept = copy columns
  while kept.find_last_where(column => passes(without(kept, column))) is some(spare) {
    invariant includes(columns, kept)

    kept = without(kept, kept[spare])
  }

  kept
}

// Some row of the sample has this row's values in these columns.
pub spec fn appears(row: [Text], sample: [Row], columns: [Size]) -> Bool {
  any source in sample { agree(row, source, columns) }
}

// No two of the rows have the same values in these columns.
pub spec fn are_distinct_in(rows: [Row], columns: [Size]) -> Bool {
  every a in 0..rows.size {
    every b in 0..a { not agree(rows[a], rows[b], columns) }
  }
}

pub spec fn are_distinct(rows: [Row]) -> Bool {
  every a in 0..rows.size {
    every b in 0..a { rows[a] != rows[b] }
  }
}

// What it means to rejoin a split: a row comes out if each table holds its piece of that row.
pub spec fn is_in_join(row: [Text], sample: [Row], tables: [Columns]) -> Bool {
  every table in tables { appears(row, sample, table) }
}

// The rejoin is exactly the sample's distinct rows.
pub spec fn rejoins_exactly(tables: [Columns], sample: [Row], width: Int) -> Bool {
  every row: Row {
    if row.size == width { is_in_join(row, sample, tables) == sample.has(row) }
  }
}

pub spec fn all_have_width(rows: [Row], width: Int) -> Bool {
  every row in rows { row.size == width }
}

pub spec fn covers(tables: [Columns], width: Int) -> Bool {
  every column in 0..width {
    any table in tables { table.has(column) }
  }
}

// Returns the columns that are in none of the tables.
pub fn missing_columns(tables: [Columns], width: Size) -> Columns {
  claim result.is_empty() == covers(tables, width)

  all_columns(width).filter(column => not tables.any(table => table.has(column)))
}

pub fn are_alike(a: [Text], b: [Text], columns: [Size]) -> Bool {
  claim result == agree(a, b, columns)

  columns.all(column => a[column] == b[column])
}

// Returns the set with the column added, or taken out if it was there.
pub fn toggled(columns: [Size], column: Size) -> Columns {
  if columns.has(column) { without(columns, column) } else { (copy columns + [column]).sorted() }
}

// The columns' names, which unlike their positions don't change when another is removed.
pub spec fn named(columns: [Size], names: [Text]) -> List<Text?> {
  columns.map(column => names.get(column))
}

// Returns the same columns' positions once another has been removed from the table.
pub fn after_removing(columns: [Size], removed: Size) -> Columns {
  claim every names: List<Text> {
    if removed < names.size {
      named(result, names.without(removed))
        == named(columns.filter(column => column != removed), names)
    }
  }

  without(columns, removed).map(column => if column > removed { column - 1 } else { column })
}
