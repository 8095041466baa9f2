// A design at one step of its history, with what has been worked out about it.
import ./design { Design }
import ./grid { Column }
import ./repeats { Cell, Storage }
import ./review { Finding, Review, review }

// The app is copied at every key, so what's large is frozen, and shared with the undo history. It's
// also drawn at every key, so whatever takes a pass over the sample is kept here.
pub type Version {
  pub readonly design: Frozen<Design>,
  pub readonly review: Frozen<Review>,
  pub readonly repeats: Frozen<Set<Cell>>,
  pub readonly columns: Frozen<List<Column>>,
}
  // Whatever keys were pressed, the list of rules is about the sample as it stands.
  claim review.is_fair_list(@review.findings, @design.value)
  claim Storage.of_sample(@design.value).has_just(@repeats.value)

// Guesses from the `earlier` list stay listed if they're broken now.
pub fn Version.new(take design: Design, earlier: [Finding]) -> Version {
  Version {
    review: Frozen.of(review(design, earlier)),
    repeats: Frozen.of(Storage.of_sample(design).repeats()),
    columns: Frozen.of(
      List.filled_by(design.width(), at => Column.fitting(design.names[at], design.rows, at))
    ),
    design: Frozen.of(design),
  }
}
