// Finds the rules that fit a sample. The search tries every set of one given column, then every set
// of two, and so on, and skips a rule if it has already found one that's given less.
import ./columns { Columns, Row, all_columns, distinct_rows, project, without }
import ./rules { Rule }

// The number of sets doubles with each column, and the search runs at every key. This lets it
// finish for any table of up to 12 columns.
const max_sets_of_one_size = 1000

// `is_tested` is true if two different rows agree in the given columns, so that the sample had a
// chance to break the rule.
pub data Guess { rule: Rule, is_tested: Bool }

// If the search stopped early, `searched_up_to` is the most given columns that it tried.
pub data Discovery { guesses: List<Guess> = [], searched_up_to: Size? = none }

// For each row, the position of the first row that agrees with it in some set of columns.
type Leaders = List<Size>

// A set of given columns that has been tried, and every other column that it decides.
data Tried { leaders: Leaders, decided: Columns }

fn leaders_by<K: Key + Copy + Owned>(keys: [K]) -> Leaders {
  var first_with = Map<K, Size>()
  List.filled_by(keys.size, row => first_with.get_or_insert(keys[row], row))
}

// Groups the rows by two sets of columns at once.
fn refine(leaders: [Size], others: [Size]) -> Leaders {
  leaders_by(List.filled_by(leaders.size, row => (leaders[row], others[row])))
}

fn is_same_in_each_group(values: [Size], leaders: [Size]) -> Bool {
  for row, leader in leaders {
    if values[row] != values[leader] { return false }
  }

  true
}

// Returns the sets that have one more column and are worth trying, or none if there are too many.
// A set isn't worth trying if the rest of it decides one of its columns, since it then decides no
// more than the rest does.
fn larger_sets(tried: Map<Columns, Tried>, width: Size, max_sets: Size) -> List<Columns>? {
  var sets = List<Columns>()
  for given, _ in tried {
    for added in (given.last() else panic("a tried set is never empty")) + 1..width {
      larger = given + [added]
      has_no_spare = larger.all(column => {
        tried.get(without(larger, column)) is some(rest) and not rest.decided.has(column)
      })

      if has_no_spare { sets.push(larger) }
      if sets.size > max_sets { return none }
    }
  }

  sets
}

// Returns the rules that fit the rows and have no spare given column, the shortest first. Every
// rule fits a single row, so it takes two different rows to suggest any.
pub fn discover(sample: [Row], width: Size, max_sets: Size = max_sets_of_one_size) -> Discovery {
  rows = distinct_rows(sample)
  if rows.size < 2 { return Discovery {} }

  columns = all_columns(width)
  by_column = columns.map(column => leaders_by(rows.map(row => project(row, [column]))))
  var guesses = List<Guess>(), smaller = Map<Columns, Tried>(), set_size: Size = 1
  var sets: List<Columns> = columns.map(column => [column])
  while not sets.is_empty() {
    var tried = Map<Columns, Tried>()
    for given in sets {
      last = given[set_size - 1]
      leaders = if set_size == 1 {
        by_column[last]
      } else {
        refine(smaller[without(given, last)].leaders, by_column[last])
      }

      decided = columns.filter(column => {
        not given.has(column) and is_same_in_each_group(by_column[column], leaders)
      })

      subsets = given.filter_map(column => smaller.get(without(given, column))?.decided)
      is_tested = Set.of(leaders).size < rows.size
      for column in decided {
        if subsets.any(known => known.has(column)) { continue }
        guesses.push(Guess { rule: Rule { given, decided: column }, is_tested })
      }

      // A set that decides every column leaves nothing for a larger one to add.
      if given.size + decided.size < width { tried[given] = Tried { leaders, decided } }
    }

    sets = larger_sets(tried, width, max_sets)
      else return Discovery { guesses, searched_up_to: set_size }

    smaller = tried
    set_size += 1
  }

  Discovery { guesses }
}
