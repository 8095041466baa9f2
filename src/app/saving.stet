// What she has asked to save, and what she's told of it. src/design_file does the writing.
part of app

// A save that she has asked for. With no name, it's to the present file.
pub data SaveRequest { name: Text? = none, overwrites: Bool = false, then_quits: Bool = false }

pub fn App.has_unsaved_changes(self) -> Bool { @is_unsaved }

pub fn App.record_save(edit self, request: SaveRequest, outcome: SaveResult) {
  // Only a save that succeeded changes the name on the top line, or clears the unsaved mark.
  claim @now == old @now and @past == old @past
  claim if outcome is :saved {
    @saved == @now.design and @file_name == (request.name else old @file_name)
  } else if outcome is :changed_elsewhere | :gone(_) {
    @saved is none and @file_name == old @file_name
  } else {
    @saved == old @saved and @file_name == old @file_name
  }

  name = copy (request.name else @file_name)
  @dialog = none
  if outcome is :changed_elsewhere | :gone(_) { (@saved, @is_unsaved) = (none, true) }
  match outcome {
    :saved => {
      (@saved, @is_unsaved, @file_name) = (@now.design, false, name)
      @notice = :info("Saved in {name}.")
    }
    :changed_elsewhere => @dialog =
      :overwrite("Something else has changed {name}. Saving would erase those changes.", request)
    :name_taken =>
      @dialog = :overwrite("{name} already exists. Saving would erase what it holds.", request)
    :failed(reason) | :gone(reason) => @notice = :warning("Not saved: {reason}")
  }
}

// Returns false if there's nothing to save, and so nothing to ask.
pub fn App.ask_before_quitting(edit self) -> Bool {
  claim if old @saved is none { result and @dialog is some(:quit_unsaved) }

  if not @finish_typing() { @cancel_typing() }
  if not @has_unsaved_changes() { return false }
  @dialog = :quit_unsaved
  true
}
