// The unsaved mark, once something else has changed or removed her file.
import io
import ../design { Design }
import ../design_file { saved_design }
import ../learner { escape }
import ../main { Sitting }

with main

test "once a save finds her file changed or gone, the design is unsaved until it's saved" {
  var sitting = Sitting("design.json")
  sitting.press("s")
  if each(true, false) { io.save("design.json", "other") } else { io.remove("design.json") }
  theirs = copy Fs.files.get("design.json")
  for keys in ["s{escape}", "d", "u"] {
    sitting.press(keys)
    expect sitting.title() == "design.json (unsaved)"
  }

  sitting.press(each("q", "\x03"))
  expect sitting.learner.sees("aren't saved") and not sitting.learner.session.has_quit()
  sitting.press(escape)
  expect Fs.files.get("design.json") == theirs

  sitting.press("so")
  expect sitting.title() == "design.json" and saved_design() == Design.example()
  sitting.press("q")
  expect sitting.learner.session.has_quit()
}

test "declining to overwrite another file leaves a saved design saved" {
  io.save("notes.txt", "hello")
  var sitting = Sitting("design.json")
  sitting.press("sSnotes.txt\r{escape}")
  expect sitting.title() == "design.json"
  sitting.press("q")
  expect sitting.learner.session.has_quit()
}

type Mishap = replaced | deleted | folder_deleted | folder_in_its_place | file_in_folders_place

fn Mishap.strike(self) {
  io.remove_tree("in")
  match self {
    :replaced => {
      io.make_folders("in")
      io.save("in/a.json", "theirs")
    }
    :deleted => io.make_folders("in")
    :folder_deleted => {}
    :folder_in_its_place => io.make_folders("in/a.json")
    :file_in_folders_place => io.save("in", "theirs")
  }
}

test "however her file was lost, a save under its name marks the design unsaved" {
  io.make_folders("in")
  var sitting = Sitting("in/a.json")
  sitting.press("s")
  each(Mishap.all).strike()
  sitting.press(each("s", "Sin/a.json\r"))
  expect sitting.title() == "in/a.json (unsaved)"
}

type Move = change | undo | save(u8, overwrites: Bool) | decline | fail_to_write | mishap(Mishap)
type Moves = List<Move> where it.size <= 20

test "she's asked before quitting just if the last save or an edit left her design in no file" (
  moves: Moves,
) {
  io.make_folders("in")
  io.save("notes.txt", "hello")
  var sitting = Sitting("in/a.json")
  sitting.press("s")

  // What her file held when a save last looked at it.
  var in_file: Design? = Design.example(), is_intact = true
  for move in moves {
    match move {
      :change => sitting.press("c")
      :undo => sitting.press("u")
      :save(pick, overwrites) => {
        sitting.press(["s", "Sin/a.json\r"][pick % 2])
        if sitting.learner.sees("o overwrite") {
          sitting.press(if overwrites { "o" } else { escape })
        }

        in_file = saved_design("in/a.json") catch _ { none }
        is_intact = in_file is not none
      }
      :decline => sitting.press("Snotes.txt\r{escape}")
      :fail_to_write => {
        Fs.free_bytes = 0
        sitting.press(if is_intact { "s" } else { "Sother.json\r" })
        Fs.free_bytes = 1 << 30
      }
      :mishap(mishap) => {
        mishap.strike()
        is_intact = false
      }
    }

    is_safe = in_file == sitting.learner.app.design()
    expect sitting.title() == if is_safe { "in/a.json" } else { "in/a.json (unsaved)" }
    for quit in ["q", "\x03"] {
      var leaving = copy sitting.learner
      leaving.press(quit)
      expect leaving.session.has_quit() == is_safe
    }
  }
}
