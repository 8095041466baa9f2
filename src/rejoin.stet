// Splits a sample into tables and joins them again, to see which rows come out.
import ./columns {
  Columns, Row, agree, all_have_width, appears, are_distinct, are_distinct_in, covers, group_rows,
  is_in_join, project, values_in,
}

// Ten rows in ten tables of one column rejoin to ten billion, so a join has to stop somewhere. It
// stops when it has this many more rows than the sample.
const max_extra_rows = 10_000

// If the join stopped early, it isn't complete, and these are only some of its rows.
pub data Rejoined { true_rows: List<Row>, false_rows: List<Row>, is_complete: Bool }

// The join of some of the tables. Its rows are blank outside the `known` columns.
data Partial { rows: List<Row>, known: List<Size>, is_complete: Bool }

// The table holds its piece of each row of the sample, just once, and nothing else.
pub spec fn stores(table: [Size], stored: [Row], sample: [Row]) -> Bool {
  (every row in stored { sample.has(row) })
    and (every row in sample { appears(row, stored, table) })
    and are_distinct_in(stored, table)
}

// Returns the first row of the sample for each row that the table stores.
pub fn stored_rows(sample: [Row], table: [Size]) -> List<Row> {
  claim stores(table, result, sample)

  var stored = List<Row>(), pieces = Set<Row>()
  for row in sample {
    invariant every kept in stored {
      pieces.has(values_in(kept, table)) and every column in table { column < kept.size }
    }

    invariant every piece in pieces {
      any kept in stored { values_in(kept, table) == piece }
    }

    piece = project(row, table)
    prove every kept in stored { agree(row, kept, table) == (values_in(kept, table) == piece) }

    if pieces.add(piece) { stored.push(row) }
  }

  stored
}

spec fn is_merge(merged: [Text], row: [Text], source: [Text], table: [Size]) -> Bool {
  merged.size == row.size and every column in 0..row.size {
    merged.get(column) == if table.has(column) { source.get(column) } else { row.get(column) }
  }
}

// Returns the row with the table's columns filled in from `source`.
fn merge(row: [Text], source: [Text], table: [Size]) -> Row {
  claim is_merge(result, row, source, table)

  List.filled_by(row.size, column => if table.has(column) { source[column] } else { row[column] })
}

// `rows` has the merge of this row with each stored row that matches it.
spec fn is_extended(
  rows: [Row],
  row: [Text],
  stored: [Row],
  table: [Size],
  shared: [Size],
) -> Bool {
  every source in stored {
    if agree(row, source, shared) {
      any merged in rows { is_merge(merged, row, source, table) }
    }
  }
}

// Extends each row by every stored row that matches it in the columns that they share.
fn Partial.join(self, stored: [Row], width: Size, table: [Size], max_rows: Int) -> Partial {
  proved require all_have_width(@rows, width), all_have_width(stored, width)
  claim result.known == @known + table
  claim all_have_width(result.rows, width)
  claim every row in result.rows { appears(row, @rows, @known) and appears(row, stored, table) }
  claim if are_distinct_in(@rows, @known) and are_distinct_in(stored, table) {
    are_distinct_in(result.rows, result.known)
  }

  claim if result.is_complete { @is_complete }
  claim if result.is_complete {
    every wanted: Row {
      if wanted.size == width
          and appears(wanted, @rows, @known)
          and appears(wanted, stored, table) {
        appears(wanted, result.rows, result.known)
      }
    }
  }

  shared = table.filter(column => @known.has(column))
  known = copy @known + table
  groups = group_rows(stored, shared)
  var rows = List<Row>()
  spec starts_distinct = are_distinct_in(@rows, @known) and are_distinct_in(stored, table)
  for done, row in @rows {
    invariant every made in rows { appears(made, @rows[..done], @known) }
    invariant every earlier in @rows[..done] { is_extended(rows, earlier, stored, table, shared) }

    key = project(row, shared)
    proof columns.group_agrees(groups, stored, shared, row)
    matches = groups.get(key) else continue
    for next, at in matches {
      invariant every made in rows {
        appears(made, @rows[..done], @known)
          or (agree(made, row, @known)
            and any other in matches[..next] { agree(made, stored[other], table) })
      }

      invariant every other in matches[..next] {
        any made in rows { is_merge(made, row, stored[other], table) }
      }

      source = stored[at]
      prove agree(row, source, shared)
      prove every other in matches[..next] { other < at }
      if rows.size >= max_rows { return Partial { rows, known, is_complete: false } }

      merged = merge(row, source, table)
      prove agree(merged, row, @known) and agree(merged, source, table)
      prove if starts_distinct {
        every made in rows {
          not agree(merged, made, @known) or not agree(merged, made, table)
        }
      }

      rows.push(merged)
    }
  }

  Partial { rows, known, is_complete: @is_complete }
}

// Any order gives the same rows in the end, but a bad one makes far more on the way. This starts
// with the longest table, and then takes the one that multiplies the rows least.
fn next_to_join(sample: [Row], waiting: [Columns], known: [Size]) -> Size? {
  claim (result is none) == waiting.is_empty()

  waiting.find_min_by(table => {
    stored = F64(stored_rows(sample, table).size)
    groups = stored_rows(sample, table.filter(column => known.has(column))).size
    if known.is_empty() { -stored } else { stored / F64(max(groups, 1)) }
  })
}

spec fn Partial.includes(self, sample: [Row], table: [Size]) -> Bool {
  (every column in table { @known.has(column) })
    and every row in @rows { appears(row, sample, table) }
}

fn join_all(sample: [Row], width: Size, tables: [Columns], max_rows: Int) -> Partial {
  proved require all_have_width(sample, width), covers(tables, width)
  claim are_distinct(result.rows)
  claim every row in result.rows { row.size == width and is_in_join(row, sample, tables) }
  claim if result.is_complete {
    every row: Row {
      if row.size == width and is_in_join(row, sample, tables) { result.rows.has(row) }
    }
  }

  var joined = Partial { rows: [List.filled(width, "")], known: [], is_complete: true }
  var waiting = copy tables
  while next_to_join(sample, waiting, joined.known) is some(at) {
    invariant are_distinct_in(joined.rows, joined.known)
    invariant every table in waiting { tables.has(table) }
    invariant every table in tables { waiting.has(table) or joined.includes(sample, table) }
    invariant if joined.is_complete {
      every row: Row {
        if row.size == width and is_in_join(row, sample, tables) {
          appears(row, joined.rows, joined.known)
        }
      }
    }

    next = waiting.remove(at)
    joined = joined.join(stored_rows(sample, next), width, next, max_rows)
  }

  joined
}

pub fn rejoin(sample: [Row], width: Size, tables: [Columns]) -> Rejoined {
  proved require all_have_width(sample, width), covers(tables, width)
  claim every row in result.true_rows { sample.has(row) }
  claim every row in result.false_rows {
    row.size == width and is_in_join(row, sample, tables) and not sample.has(row)
  }

  // So the rows can be counted.
  claim are_distinct(result.true_rows) and are_distinct(result.false_rows)

  // No row of the sample is lost, and no false row goes unreported.
  claim if result.is_complete {
    every row in sample { result.true_rows.has(row) }
  }

  claim if result.is_complete {
    every row: Row {
      if row.size == width and is_in_join(row, sample, tables) {
        sample.has(row) or result.false_rows.has(row)
      }
    }
  }

  joined = join_all(sample, width, tables, sample.size + max_extra_rows)
  in_sample = Set.of(sample)
  Rejoined {
    true_rows: joined.rows.filter(row => in_sample.has(row)),
    false_rows: joined.rows.filter(row => not in_sample.has(row)),
    is_complete: joined.is_complete,
  }
}
