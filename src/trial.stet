// Puts a split to the test, whether it's the proposal or the learner's own.
import ./columns { Columns, Row, covers, is_in_join, missing_columns, rejoins_exactly }
import ./design { Design }
import ./guarantee { is_guaranteed }
import ./normal_form { store_each_fact_once }
import ./proposal { propose }
import ./rejoin { Rejoined, rejoin, stored_rows }
import ./rules { Rule, is_safe }

pub type Verdict =
  // These columns are in no table, so there's nothing to rejoin.
  | leaves_out(Columns)
  | invents_rows
  // The rules make the split safe for any sample.
  | guaranteed
  // It has no false rows now, but other rows could give it some.
  | lucky
  // The join was too large to finish, and the part that was made has no false rows.
  | undecided

pub data Trial {
  tables: List<Columns>,
  // For each table, the rows of the sample that it stores a piece of.
  stored: List<List<Row>>,
  // The rules that the verdict relies on.
  rules: List<Rule>,
  rejoined: Rejoined,
  verdict: Verdict,
}

// The rejoin is exactly the sample's distinct rows.
pub spec fn is_exact(tables: [Columns], design: Design) -> Bool {
  rejoins_exactly(tables, design.rows, design.names.size)
}

// What the proposal owes the learner, wherever she meets it.
pub spec fn is_good_proposal(tables: [Columns], design: Design) -> Bool {
  covers(tables, design.names.size)
    and is_exact(tables, design)
    and is_safe(tables, design.kept_rules(), design.names.size)
    and store_each_fact_once(tables, design.kept_rules())
}

// The screen and a saved file both take the proposal from here.
pub fn proposed_tables(design: Design) -> List<Columns> {
  claim is_good_proposal(result, design)

  propose(design.width(), design.usable_rules())
}

pub fn try_proposal(design: Design) -> Trial {
  claim result.rules == design.kept_rules()
  claim result.tables == propose(design.width(), result.rules)
  claim result.tables == proposed_tables(design)
  claim is_good_proposal(result.tables, design)

  // What's shown as the rejoin is that too.
  claim result.rejoined.false_rows.is_empty()
  claim every row in result.rejoined.true_rows { design.rows.has(row) }
  claim if result.rejoined.is_complete {
    every row in design.rows { result.rejoined.true_rows.has(row) }
  }

  tables = proposed_tables(design)
  rejoined = rejoin(design.rows, design.width(), tables)
  stored = tables.map(table => stored_rows(design.rows, table))
  Trial { tables, stored, rules: design.usable_rules(), rejoined, verdict: :guaranteed }
}

pub fn try_own_split(design: Design) -> Trial {
  claim result.tables == design.split and result.rules == design.kept_rules()
  claim every row in result.rejoined.false_rows {
    is_in_join(row, design.rows, design.split) and not design.rows.has(row)
  }

  claim (result.verdict is :invents_rows) == (result.rejoined.false_rows.size > 0)
  claim if result.verdict is :guaranteed | :lucky { is_exact(design.split, design) }

  // It's called safe for any sample just when it is.
  claim (result.verdict is :guaranteed)
    == (covers(design.split, design.names.size)
      and is_safe(design.split, design.kept_rules(), design.names.size))
  claim (result.verdict is :leaves_out(_)) == not covers(design.split, design.names.size)
  claim if result.verdict is :lucky | :undecided {
    result.rejoined.is_complete == (result.verdict is :lucky)
  }

  claim every row in result.rejoined.true_rows { design.rows.has(row) }
  claim if result.rejoined.is_complete {
    every row in design.rows { result.rejoined.true_rows.has(row) }
  }

  claim if result.rejoined.is_complete {
    every row: Row {
      if row.size == design.names.size and is_in_join(row, design.rows, design.split) {
        design.rows.has(row) or result.rejoined.false_rows.has(row)
      }
    }
  }

  rules = design.usable_rules()
  stored = design.split.map(table => stored_rows(design.rows, table))
  missing = missing_columns(design.split, design.width())
  if not missing.is_empty() {
    nothing = Rejoined { true_rows: [], false_rows: [], is_complete: false }
    return Trial {
      tables: design.split,
      stored,
      rules,
      rejoined: nothing,
      verdict: :leaves_out(missing),
    }
  }

  rejoined = rejoin(design.rows, design.width(), design.split)
  verdict: Verdict = if not rejoined.false_rows.is_empty() {
    :invents_rows
  } else if is_guaranteed(design.width(), design.split, rules) {
    :guaranteed
  } else if rejoined.is_complete {
    :lucky
  } else {
    :undecided
  }

  Trial { tables: design.split, stored, rules, rejoined, verdict }
}

// Returns, for each table, the first row of the sample that supplies its piece of a rejoined row.
pub fn Trial.sources(self, row: [Text], sample: [Row]) -> List<Size> {
  @tables.map(table => {
    sample.find_where(source => columns.are_alike(row, source, table))
      else panic("a rejoined row is made of the sample's rows")
  })
}
