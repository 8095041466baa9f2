// What she has asked to save, and what she's told of it. src/design_file does the writing.
part of app

// What happens once a save has succeeded. `quit_unless_asked` lapses if she has to be asked about
// overwriting first, while `quit` outlasts that question.
pub type AfterSave = stay | quit_unless_asked | quit

// A save that she has asked for. With no name, it's to the present file.
pub data SaveRequest { name: Text? = none, overwrites: Bool = false, after: AfterSave = :stay }

// Carries out a request. The views are given one, since they use no files themselves.
pub type Saver = fn(Design, SaveRequest) -> SaveResult

pub fn App.has_unsaved_changes(self) -> Bool { @is_unsaved }

pub fn App.record_save(edit self, request: SaveRequest, outcome: SaveResult) {
  // Only a save that succeeded changes the name on the top line, or clears the unsaved mark.
  claim @now == old @now and @past == old @past
  claim if outcome is :saved {
    @saved == @now.design and @file_name == (request.name else old @file_name)
  } else if outcome is :changed_elsewhere | :gone(_) {
    @saved is none and @file_name == old @file_name
  } else {
    @saved == old @saved and @file_name == old @file_name
  }

  name = copy (request.name else @file_name)
  @dialog = none
  match outcome {
    :saved => {
      (@saved, @is_unsaved, @file_name) = (@now.design, false, name)
      @notice = :info("Saved in {name}.")
    }
    :name_taken =>
      @ask_to_overwrite("{name} already exists. Saving would erase what it holds.", request)
    :changed_elsewhere => {
      (@saved, @is_unsaved) = (none, true)
      @ask_to_overwrite(
        "Something else has changed {name}. Saving would erase those changes.",
        request,
      )
    }
    :gone(reason) => {
      (@saved, @is_unsaved) = (none, true)
      @notice = not_saved(reason)
    }
    :failed(reason) => @notice = not_saved(reason)
  }
}

fn not_saved(reason: Str) -> Notice { :warning("Not saved: {reason}") }

fn App.ask_to_overwrite(edit self, question: Str, take request: SaveRequest) {
  if request.after is :quit_unless_asked { request.after = :stay }
  @dialog = :overwrite(question, request)
}

// Returns false if there's nothing to save, and so nothing to ask.
pub fn App.ask_before_quitting(edit self) -> Bool {
  claim if old @saved is none { result and @dialog is some(:quit_unsaved) }

  if not @finish_typing() { @cancel_typing() }
  if not @has_unsaved_changes() { return false }
  @dialog = :quit_unsaved
  true
}
