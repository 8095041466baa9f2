// How values, rules and results are put into words.

// A blank needs a mark, so that an empty row can be seen.
pub fn cell(value: Str) -> Text {
  if value.is_empty() { "·" } else { copy value }
}
