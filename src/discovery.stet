// Finds the rules that fit a sample. The search tries every set of one given column, then every set
// of two, and so on, and skips a rule if it has already found one that's given less.
import ./columns { Columns, Row, agree, all_columns, distinct_rows, without }
import ./rules { Rule, fits }

// The number of sets doubles with each column, and the search runs after every edit. This lets it
// finish for any table of up to 12 columns.
const max_sets_of_one_size = 1000

// `is_tested` is true if two different rows agree in the given columns, so that the sample had a
// chance to break the rule.
pub data Guess { rule: Rule, is_tested: Bool }

// If the search stopped early, `searched_up_to` is the most given columns that it tried.
pub data Discovery { guesses: List<Guess> = [], searched_up_to: Size? = none }

// For each row, the position of the first row that agrees with it in some set of columns.
type Leaders = List<Size>

// A set of given columns that has been tried, and every other column that it decides.
data Tried { leaders: Leaders, decided: Columns }

// Two rows have the same leader just if they agree in the columns.
spec fn group(leaders: [Size], rows: [Row], columns: [Size]) -> Bool {
  opaque
  leaders.size == rows.size and every a in 0..rows.size {
    every b in 0..rows.size {
      (leaders[a] == leaders[b]) == agree(rows[a], rows[b], columns)
    }
  }
}

fn leaders_by<K: Key + Copy + Owned>(keys: [K]) -> Leaders {
  claim result.size == keys.size
  claim every a in 0..keys.size {
    every b in 0..keys.size { (result[a] == result[b]) == (keys[a] == keys[b]) }
  }

  var first_with = Map<K, Size>(), leaders = Leaders()
  leaders.reserve(keys.size)
  for row, key in keys {
    invariant leaders.size == row
    invariant every known, first in first_with { first < row and keys[first] == known }
    invariant every at, leader in leaders { first_with.get(keys[at]) == leader }

    leaders.push(first_with.get_or_insert(key, row))
  }

  leaders
}

fn leaders_in(rows: [Row], column: Size) -> Leaders {
  claim group(result, rows, [column])

  leaders_by(rows.map(row => row[column]))
}

spec fn is_refinement(finer: [Size], leaders: [Size], others: [Size]) -> Bool {
  finer.size == leaders.size and every a in 0..leaders.size {
    every b in 0..leaders.size {
      (finer[a] == finer[b]) == (leaders[a] == leaders[b] and others.get(a) == others.get(b))
    }
  }
}

// Groups the rows by two sets of columns at once.
fn refine(leaders: [Size], others: [Size]) -> Leaders {
  claim is_refinement(result, leaders, others)

  leaders_by(List.filled_by(leaders.size, row => (leaders[row], others[row])))
}

proof fn groups_by_both(
  finer: [Size],
  leaders: [Size],
  others: [Size],
  rows: [Row],
  given: [Size],
  last: Size,
) {
  require given.has(last), is_refinement(finer, leaders, others)
  require group(leaders, rows, given.filter(column => column != last)), group(others, rows, [last])
  claim group(finer, rows, given)

  prove every a in rows {
    every b in rows {
      agree(a, b, given)
        == (agree(a, b, given.filter(column => column != last)) and agree(a, b, [last]))
    }
  }
}

fn is_same_in_each_group(values: [Size], leaders: [Size]) -> Bool {
  claim every rows: List<Row> {
    every rule: Rule {
      if result and group(leaders, rows, rule.given) and group(values, rows, [rule.decided]) {
        fits(rule, rows)
      }
    }
  }

  for row, leader in leaders {
    if values[row] != values[leader] { return false }
  }

  true
}

// Returns the sets that have one more column and are worth trying, or none if there are too many.
// A set isn't worth trying if the rest of it decides one of its columns, since it then decides no
// more than the rest does.
fn larger_sets(tried: Map<Columns, Tried>, width: Size, max_sets: Size) -> List<Columns>? {
  var sets = List<Columns>()
  for given, _ in tried {
    for added in (given.last() else panic("a tried set is never empty")) + 1..width {
      larger = given + [added]
      has_no_spare = larger.all(column => {
        tried.get(without(larger, column)) is some(rest) and not rest.decided.has(column)
      })

      if has_no_spare { sets.push(larger) }
      if sets.size > max_sets { return none }
    }
  }

  sets
}

// Returns the rules that fit the rows and have no spare given column, the shortest first. Every
// rule fits a single row, so it takes two different rows to suggest any.
pub fn discover(sample: [Row], width: Size, max_sets: Size = max_sets_of_one_size) -> Discovery {
  claim every guess in result.guesses { fits(guess.rule, sample) }

  rows = distinct_rows(sample)
  if rows.size < 2 { return Discovery {} }

  columns = all_columns(width)
  by_column = columns.map(column => leaders_in(rows, column))
  prove every column, leaders in by_column { group(leaders, rows, [column]) }
  prove every row in sample { rows.has(row) }
  var guesses = List<Guess>(), smaller = Map<Columns, Tried>(), set_size: Size = 1
  var sets: List<Columns> = columns.map(column => [column])
  while not sets.is_empty() {
    invariant every guess in guesses { fits(guess.rule, rows) }
    invariant every given, set in smaller { group(set.leaders, rows, given) }

    var tried = Map<Columns, Tried>()
    for given in sets {
      invariant every guess in guesses { fits(guess.rule, rows) }
      invariant every other, set in tried { group(set.leaders, rows, other) }

      last = given[given.size - 1]
      leaders = if given.size == 1 {
        prove given == [last]
        by_column[last]
      } else {
        rest = smaller[without(given, last)]
        finer = refine(rest.leaders, by_column[last])
        proof groups_by_both(finer, rest.leaders, by_column[last], rows, given, last)
        finer
      }

      prove group(leaders, rows, given)
      decided = columns.filter(column => {
        not given.has(column) and is_same_in_each_group(by_column[column], leaders)
      })

      prove every column in decided { fits(Rule { given, decided: column }, rows) }
      subsets = given.filter_map(column => smaller.get(without(given, column))?.decided)
      is_tested = Set.of(leaders).size < rows.size
      for column in decided {
        if subsets.any(known => known.has(column)) { continue }
        guesses.push(Guess { rule: Rule { given, decided: column }, is_tested })
      }

      // A set that decides every column leaves nothing for a larger one to add.
      if given.size + decided.size < width { tried[given] = Tried { leaders, decided } }
    }

    sets = larger_sets(tried, width, max_sets)
      else return Discovery { guesses, searched_up_to: set_size }

    smaller = tried
    set_size += 1
  }

  Discovery { guesses }
}
