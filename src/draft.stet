// A rule that the learner is writing.
import ./columns { Columns, toggled, without }
import ./grid { Cursor }
import ./rules { Rule }

// The cursor's first row picks the given columns, and its second the decided one.
pub data Draft { given: Columns = [], decided: Size? = none, cursor: Cursor = Cursor {} }

// A column can only be on one side of a rule, so picking it takes it off the other.
pub fn Draft.toggle_at_cursor(edit self) {
  column = @cursor.column
  if @cursor.row == 0 {
    @given = toggled(@given, column)
    if @decided == column { @decided = none }
  } else {
    @given = without(@given, column)
    @decided = if @decided == column { none } else { column }
  }
}

pub fn Draft.rule(self) -> Rule? {
  if @given.is_empty() { none } else { Rule { given: @given, decided: try @decided } }
}
