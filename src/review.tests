import ./plain { plainly_fits }
import ./samples { Position, SmallRow, SmallRule, Value, product_decides_price, rows_of, rule_of }

fn Review.finding(self, rule: Rule) -> Finding? { @findings.first_where(it => it.rule == rule) }

test "a guess breaks with two rows, and is still a guess once they're mended" {
  var design = Design.example()
  first = review(design, [])
  guess = Finding {
    rule: product_decides_price,
    is_confirmed: false,
    is_tested: true,
    conflict: none,
  }

  expect first.finding(product_decides_price) == guess

  design.set_cell(2, 4, "2.75")
  second = review(design, first.findings)
  expect second.findings[0] == Finding { ..guess, conflict: Conflict { first: 0, second: 2 } }
  expect second.news_since(first).broke == second.findings[..1]
  expect second.news_since(first).appeared.has(Rule { given: [1, 3], decided: 4 })

  design.set_cell(2, 4, "2.50")
  third = review(design, second.findings)
  expect third.finding(product_decides_price) == guess
  expect third.news_since(second).mended == [product_decides_price]
}

test "a broken guess names the right rows after others have moved" {
  var design = Design.example()
  first = review(design, [])
  design.set_cell(2, 4, "2.75")
  second = review(design, first.findings)
  design.remove_row(0)
  expect review(design, second.findings).finding(product_decides_price)?.conflict
    == Conflict { first: 1, second: 5 }
}

test "a confirmed rule that's broken stays confirmed, and comes first" {
  var design = Design.example()
  city_decides_customer = Rule { given: [2], decided: 1 }
  design.confirm(city_decides_customer)
  top = review(design, []).findings[0]
  expect top.rule == city_decides_customer and top.is_confirmed and top.is_broken()
}

type Edit = set_cell(u8, Position, Value) | confirm(SmallRule) | withdraw(SmallRule)

test "after any edits, a rule is listed once, and is broken just if it doesn't fit" (
  small: List<SmallRow>,
  edits: List<Edit>,
) {
  var design = Design.new(["a", "b", "c", "d", "e"], rows_of(small))
  var current = review(design, [])
  for step in edits {
    match step {
      :set_cell(row, column, value) => if small.size > 0 {
        design.set_cell(row % small.size, column, "{value}")
      }
      :confirm(pick) => design.confirm(rule_of(pick)) catch :decides_itself {}
      :withdraw(pick) => design.withdraw(rule_of(pick))
    }

    current = review(design, current.findings)
    expect Set.of(current.findings.map(it => it.rule)).size == current.findings.size
    expect current.findings.all(it => it.is_broken() != plainly_fits(it.rule, design.rows))
  }
}
