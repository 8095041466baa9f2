// The list of rules that the learner sees, and how each of them stands against her sample.
import ./design { Design }
import ./discovery { Guess, discover }
import ./rules { Conflict, Rule, fits, refutes }

// A rule is broken if it has a conflict. For a broken guess, `is_tested` is what it last was.
pub data Finding { rule: Rule, is_confirmed: Bool, is_tested: Bool, conflict: Conflict? }

pub data Review { findings: List<Finding> = [], searched_up_to: Size? = none }

pub spec fn is_fair(finding: Finding, design: Design) -> Bool {
  finding.is_confirmed == design.confirmed.has(finding.rule)
    and if finding.conflict is some(conflict) {
      refutes(conflict, finding.rule, design.rows)
    } else {
      fits(finding.rule, design.rows)
    }
}

pub spec fn is_fair_list(findings: [Finding], design: Design) -> Bool {
  (every finding in findings { is_fair(finding, design) }) and every rule in design.confirmed {
    any finding in findings { finding.rule == rule }
  }
}

pub fn Finding.is_broken(self) -> Bool { @conflict is not none }

fn confirmed_findings(design: Design) -> List<Finding> {
  claim every finding in result { is_fair(finding, design) }
  claim every rule in design.confirmed {
    any finding in result { finding.rule == rule }
  }

  design.confirmed.map(rule => {
    Finding { rule, is_confirmed: true, is_tested: true, conflict: rule.find_conflict(design.rows) }
  })
}

fn fitting_guesses(design: Design, guesses: [Guess]) -> List<Finding> {
  proved require every guess in guesses { fits(guess.rule, design.rows) }
  claim every finding in result { is_fair(finding, design) }

  guesses.filter(guess => not design.confirmed.has(guess.rule)).map(guess => {
    Finding { rule: guess.rule, is_confirmed: false, is_tested: guess.is_tested, conflict: none }
  })
}

// Returns the rules that were listed earlier, aren't confirmed, and are contradicted now.
fn broken_guesses(design: Design, guesses: [Guess], earlier: [Finding]) -> List<Finding> {
  claim every finding in result { is_fair(finding, design) }

  fitting = Set.of(guesses.map(guess => guess.rule))
  var broken = List<Finding>()
  for finding in earlier {
    if fitting.has(finding.rule) or design.confirmed.has(finding.rule) { continue }
    conflict = finding.rule.find_conflict(design.rows) else continue
    broken.push(Finding { ..finding, is_confirmed: false, conflict })
  }

  broken
}

// A small sample fits many rules by accident, so those that no rows have tested come last.
fn Finding.rank(self) -> Int {
  if not @is_broken() {
    return if @is_tested { 2 } else { 4 }
  }

  if @is_confirmed { 0 } else if @is_tested { 1 } else { 3 }
}

// `earlier` is the list from before the latest edit, with the same columns. Its guesses stay listed
// for as long as they're broken, so that the learner sees them break and not just vanish.
pub fn review(design: Design, earlier: [Finding]) -> Review {
  claim is_fair_list(result.findings, design)

  found = discover(design.rows, design.width())
  var findings = confirmed_findings(design)
    + broken_guesses(design, found.guesses, earlier)
    + fitting_guesses(design, found.guesses)
  findings.sort_by(it => (it.rank(), it.rule.given.size, it.rule.given[..], it.rule.decided))
  Review { findings, searched_up_to: found.searched_up_to }
}

// The design's rules in use, without going through the sample again.
pub fn Review.rules_in_use(self) -> List<Rule> {
  @findings.filter(it => it.is_confirmed and not it.is_broken()).map(it => it.rule)
}

// What an edit did to the list.
pub data News { broke: List<Finding> = [], mended: List<Rule> = [], appeared: List<Rule> = [] }

pub fn Review.news_since(self, earlier: Review) -> News {
  was_broken = Map.of(earlier.findings, finding => (finding.rule, finding.is_broken()))
  var news = News {}
  for finding in @findings {
    match (was_broken.get(finding.rule), finding.is_broken()) {
      (some(false) | none, true) => news.broke.push(finding)
      (some(true), false) => news.mended.push(finding.rule)
      (none, false) => if not finding.is_confirmed { news.appeared.push(finding.rule) }
      (some(true), true) | (some(false), false) => {}
    }
  }

  news
}
