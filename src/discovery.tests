import ./plain { plainly_fits }
import ./samples { SmallRow, columns_of, parse_rows, rows_of }

// Tries every rule, and keeps those that fit and wouldn't with one column less.
fn plain_guesses(rows: [Row]) -> Set<Guess> {
  var guesses = Set<Guess>()
  if rows.all(a => rows.all(b => a == b)) { return guesses }
  for mask in 1..32 {
    given = columns_of(mask)
    is_tested = rows.any(a => rows.any(b => a != b and given.all(at => a[at] == b[at])))
    for decided in 0..samples.width {
      rule = Rule { given, decided }
      has_spare = given.size > 1 and given.any(spare => {
        plainly_fits(Rule { given: given.filter(at => at != spare), decided }, rows)
      })

      if not given.has(decided) and plainly_fits(rule, rows) and not has_spare {
        guesses.add(Guess { rule, is_tested })
      }
    }
  }

  guesses
}

// Each column is 1 in one row only, and the last row is all 0. So no rule fits, and every set has
// to be tried.
fn rows_without_rules(width: Size) -> List<Row> {
  List.filled_by(width + 1, row => List.filled_by(width, at => if at == row { "1" } else { "0" }))
}

test "a product that always has one price suggests a rule" {
  expect discover(parse_rows("pen 2, ink 6, pad 6"), 2).guesses
    == [Guess { rule: Rule { given: [0], decided: 1 }, is_tested: false }]
  expect discover(parse_rows("pen 2 x, pen 2 y, ink 2 x"), 3).guesses
    .has(Guess { rule: Rule { given: [0], decided: 1 }, is_tested: true })
}

test "fewer than two different rows suggest nothing" {
  expect discover([], 2) == Discovery {}
  expect discover(parse_rows("pen 2, pen 2"), 2) == Discovery {}
}

test "it finds each shortest rule that fits, once" (small: List<SmallRow>) {
  rows = rows_of(small)
  found = discover(rows, samples.width)
  expected = plain_guesses(rows)
  expect Set.of(found.guesses) == expected and found.guesses.size == expected.size
  expect found.searched_up_to is none
}

test "a search that stops early has all the rules up to that size" (small: List<SmallRow>) {
  rows = rows_of(small)
  found = discover(rows, samples.width, max_sets: 4)
  size = found.searched_up_to else samples.width
  expect Set.of(found.guesses) == plain_guesses(rows).filter(g => g.rule.given.size <= size)
}

test "the search finishes for 12 columns, and says where it stopped for 13" {
  expect discover(rows_without_rules(12), 12) == Discovery {}
  expect discover(rows_without_rules(13), 13).searched_up_to == 4
}
