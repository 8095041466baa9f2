// Puts a split to the test, whether it's the proposal or the learner's own.
import ./columns {
  Columns, Row, agree, are_distinct, are_distinct_in, covers, includes, is_in_join, missing_columns,
  rejoins_exactly,
}
import ./design { Design }
import ./guarantee { is_guaranteed }
import ./normal_form { store_each_fact_once }
import ./proposal { propose, rules_across_tables }
import ./rejoin { Rejoined, rejoin, stored_rows, stores }
import ./repeats { Cell, Storage }
import ./rules { Rule, is_safe }

pub type Verdict =
  // These columns are in no table, so there's nothing to rejoin.
  | leaves_out(Columns)
  | invents_rows
  // The rules make the split safe for any sample.
  | guaranteed
  // It has no false rows now, but other rows could give it some.
  | lucky
  // The join was too large to finish, and the part that was made has no false rows.
  | undecided

pub data Trial {
  tables: List<Columns>,
  // For each table, the rows of the sample that it stores a piece of.
  stored: List<List<Row>>,
  // The rules that the verdict relies on.
  rules: List<Rule>,
  rejoined: Rejoined,
  verdict: Verdict,
  repeats: Set<Cell> = Set(),
  // The rules that only a join can check. There's no join, and so none, if a column is left out.
  across: List<Rule> = [],
}

// The rejoin is exactly the sample's distinct rows.
pub spec fn is_exact(tables: [Columns], design: Design) -> Bool {
  rejoins_exactly(tables, design.rows, design.names.size)
}

// What's shown of a split is true of the sample: its smaller tables, and the rows of its rejoin.
pub spec fn Trial.is_about(self, sample: [Row]) -> Bool {
  (true_rows, false_rows) = (@rejoined.true_rows, @rejoined.false_rows)
  @stored.size == @tables.size
    and (every at, table in @tables { stores(table, @stored[at], sample) })
    and are_distinct(true_rows)
    and are_distinct(false_rows)
    and (every row in true_rows { sample.has(row) })
    and (every row in false_rows { is_in_join(row, sample, @tables) and not sample.has(row) })
    and if @rejoined.is_complete {
      every row in sample { true_rows.has(row) }
    } else {
      true
    }
}

// What the proposal owes the learner, wherever she meets it.
pub spec fn is_good_proposal(tables: [Columns], design: Design) -> Bool {
  covers(tables, design.names.size)
    and is_exact(tables, design)
    and is_safe(tables, design.rules_in_use(), design.names.size)
    and store_each_fact_once(tables, design.rules_in_use())
}

// The screen and a saved file both take the proposal from here.
pub fn proposed_tables(design: Design) -> List<Columns> {
  claim is_good_proposal(result, design)

  propose(design.width(), design.find_rules_in_use())
}

pub fn try_proposal(design: Design) -> Trial {
  claim result.rules == design.rules_in_use()
  claim result.tables == propose(design.width(), result.rules)
  claim result.tables == proposed_tables(design)
  claim is_good_proposal(result.tables, design)

  claim result.is_about(design.rows) and result.rejoined.false_rows.is_empty()
  claim result.verdict is :guaranteed
  claim result.repeats.is_empty() and result.storage().has_just(result.repeats)

  // A table that has products and their prices has just one row for each product.
  claim every at, table in result.tables {
    every rule in design.rules_in_use() {
      if includes(table, rule.given)
          and table.has(rule.decided)
          and not rule.given.has(rule.decided) {
        are_distinct_in(result.stored[at], rule.given)
      }
    }
  }

  tables = proposed_tables(design)
  rejoined = rejoin(design.rows, design.width(), tables)
  stored = tables.map(table => stored_rows(design.rows, table))
  prove every at, table in tables {
    every rule in design.rules_in_use() {
      if includes(table, rule.given)
          and table.has(rule.decided)
          and not rule.given.has(rule.decided) {
        are_distinct_in(stored[at], rule.given)
      }
    }
  } by {
    normal_form.is_stored_once(rule, table, stored[at], design.rules_in_use())
  }

  rules = design.find_rules_in_use()
  proof Storage { tables, stored, rules }.has_no_repeats()
  across = rules_across_tables(tables, rules)
  Trial { tables, stored, rules, rejoined, verdict: :guaranteed, across }
}

pub fn try_own_split(design: Design) -> Trial {
  claim result.tables == design.split and result.rules == design.rules_in_use()
  claim result.is_about(design.rows)
  claim result.storage().has_just(result.repeats)
  claim (result.verdict is :invents_rows) == (result.rejoined.false_rows.size > 0)
  claim if result.verdict is :guaranteed | :lucky { is_exact(design.split, design) }

  // It's called safe for any sample just when it is.
  claim (result.verdict is :guaranteed)
    == (covers(design.split, design.names.size)
      and is_safe(design.split, design.rules_in_use(), design.names.size))
  claim (result.verdict is :leaves_out(_)) == not covers(design.split, design.names.size)
  claim if result.verdict is :lucky | :undecided {
    result.rejoined.is_complete == (result.verdict is :lucky)
  }

  claim if result.rejoined.is_complete {
    every row: Row {
      if row.size == design.names.size and is_in_join(row, design.rows, design.split) {
        design.rows.has(row) or result.rejoined.false_rows.has(row)
      }
    }
  }

  rules = design.find_rules_in_use()
  stored = design.split.map(table => stored_rows(design.rows, table))
  repeats = Storage { tables: design.split, stored, rules }.repeats()
  missing = missing_columns(design.split, design.width())
  if not missing.is_empty() {
    nothing = Rejoined { true_rows: [], false_rows: [], is_complete: false }
    return Trial {
      tables: design.split,
      stored,
      rules,
      rejoined: nothing,
      verdict: :leaves_out(missing),
      repeats,
    }
  }

  rejoined = rejoin(design.rows, design.width(), design.split)
  verdict: Verdict = if not rejoined.false_rows.is_empty() {
    :invents_rows
  } else if is_guaranteed(design.width(), design.split, rules) {
    :guaranteed
  } else if rejoined.is_complete {
    :lucky
  } else {
    :undecided
  }

  across = rules_across_tables(design.split, rules)
  Trial { tables: design.split, stored, rules, rejoined, verdict, repeats, across }
}

pub fn Trial.storage(self) -> Storage {
  Storage { tables: @tables, stored: @stored, rules: @rules }
}

// The tables that have a piece of each row. A new table has no columns yet.
pub fn Trial.filled_tables(self) -> List<Columns> { @tables.filter(table => not table.is_empty()) }

// Returns, for each filled table, the first row of the sample that has its piece of a rejoined row.
pub fn Trial.sources(self, row: [Text], sample: [Row]) -> List<Size> {
  claim result.size == @filled_tables().size
  claim every at, source in result {
    source < sample.size and agree(row, sample[source], @filled_tables()[at])
  }

  // No row is named that supplies nothing.
  claim every source in result {
    any table in @tables { not table.is_empty() and agree(row, sample[source], table) }
  }

  @filled_tables().map(table => {
    sample.find_where(source => columns.are_alike(row, source, table))
      else panic("a rejoined row is made of the sample's rows")
  })
}
