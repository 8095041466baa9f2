// Checks what's typed in a large sample on another thread, so that the keys never wait for it.
import cores
import tasks
import ./app { App, Checked, Entry }

const wanted_changed = tasks.Notify.new()

// The view has to run again when this is woken.
pub const has_answer = tasks.Notify.new()

// Only the latest entry matters, so nothing queues up.
type Desk { wanted: Entry? = none, is_started: Bool = false, answer: Checked? = none }

shared port Checks = Desk { ask, start, finish }

// Returns the latest answer, which may be for an earlier entry.
fn Desk.ask(edit self, take entry: Entry?) -> Checked? {
  // Comparing whole entries would go through the sample. Between two cells, none is wanted.
  if entry?.value != @wanted?.value {
    (@wanted, @is_started) = (entry, false)
    wanted_changed.wake_all()
  }

  @answer.take()
}

fn Desk.start(edit self) -> Entry? {
  if replace(edit @is_started, true) { none } else { @wanted }
}

fn Desk.finish(edit self, take answer: Checked) {
  @answer = answer
  has_answer.wake_all()
}

default Checks = Desk {}

// Asks for what she has typed to be checked, and shows the result if it's ready.
pub fn keep_up(edit app: App) {
  if Checks.ask(app.unchecked_entry()) is some(checked) { app.accept_check(checked) }
}

// Checks entries until it's canceled, and drops each as soon as another is wanted.
pub fn run() {
  // In a pool, a panic ends only that check, and not the program with her unsaved work.
  tasks.workers(
    max_tasks: 1,
    () => wanted_changed.wait_for_item(() => Checks.start()),
    entry => {
      checked = tasks.cancel_on_wake(wanted_changed, () => cores.compute(() => entry.check()))
      if checked is some(answer) { Checks.finish(answer) }
    },
  )
}
