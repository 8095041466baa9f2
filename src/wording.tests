import ./rejoin { Rejoined }
import ./trial { Verdict }

// Words the verdict on a rejoin of two true rows, and one false row if it invents any.
fn worded(said: Verdict, is_complete: Bool) -> Text {
  rejoined = Rejoined {
    true_rows: [["1", "x"], ["2", "y"]],
    false_rows: if said is :invents_rows { [["1", "y"]] } else { [] },
    is_complete,
  }

  trial = Trial { tables: [], stored: [], rules: [], rejoined, verdict: said }
  verdict(trial, Design.new(["a", "b"], rejoined.true_rows))
}

const exact = "Rejoining gives back exactly the sample's 2 distinct rows."
const always = "It will for any sample that keeps the confirmed rules."

test worded {
  :leaves_out([0, 1]), false => "Not in any table yet: a, b."
  :invents_rows, true        => "Rejoining invents 1 false row."
  :invents_rows, false       => "Rejoining invents at least 1 false row. It's too large to list in full."
  :guaranteed, true          => "{exact} {always}"
  :guaranteed, false         => "The rejoin is too large to list in full, but it's exact. {always}"
  :lucky, true               => "{exact} That it always will is only a guess: the confirmed rules don't guarantee it."
  :undecided, false          => "The rejoin is too large to check, and the confirmed rules don't guarantee it."
}
