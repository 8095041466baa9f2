// Saving with s and S, and the questions on the way.
import io
import system
import tasks
import ../design { Design }
import ../design_file { saved_design }
import ../learner { escape }
import ../main { Sitting, run_typing }
import ../samples { orders_csv, shipments }

with main

test "a saved design is there the next time" {
  run_as_written()
  expect run_typing(["\rx\r\t\r3p", "s", "q"]) == 0
  first = saved_design() else panic("it wasn't saved")
  expect first.rows[0][0] == "1001x" and first.confirmed.size == 1 and first.split.size == 2

  expect run_typing(["c", "q", "s"]) == 0
  var expected = copy first
  expected.copy_row(0)
  expect saved_design() == expected
}

test "a new design can start blank, in a file that's named" {
  run_as_written()
  Env.arguments = ["--blank", "mine.json"]
  expect run_typing(["sq"]) == 0 and saved_design("mine.json") == Design.blank()
}

test "unsaved changes are only dropped after a question" {
  run_as_written()
  (keys, answer, exit_code) = each(("dq", "d", 0), ("\rx\x03", "\x03", 130))
  expect run_typing([keys, answer]) == u8(exit_code)
  expect Stdout.out.contains("aren't saved") and saved_design() is none
}

test "a failed save says so, and doesn't quit" {
  run_as_written()
  Fs.free_bytes = 0
  expect run_typing(["dq", "s", "q", "\x03"]) == 130
  expect Stdout.out.contains("Not saved") and saved_design() is none
}

test "a failed save says why, though the file has a long path" {
  run_as_written()
  Env.arguments = ["Documents/courses/database-design/second-week/exercises/orders.json"]
  expect run_typing(["s", "q"]) == 0
  expect Stdout.out.contains("no such file or folder")
}

test "whatever stops a save, and however long the name, the screen says why" {
  run_as_written()
  name = "n".repeat(each(1, 40, 80, 200))
  reason = each(system.FsError.missing, system.FsError.full)
  Env.arguments = [if reason is :missing { "nowhere/{name}" } else { name }]
  if reason is :full { Fs.free_bytes = 0 }
  expect run_typing(["s", "q"]) == 0 and Stdout.out.contains("{reason}")
}

test "a file that changes meanwhile is only overwritten after a question" {
  run_as_written()
  overwrites = each(true, false)
  _ = tasks.all(
    () => run_typing(["s"] + if overwrites { ["o", "q"] } else { ["\x1b", "qd"] }),
    () => {
      _ = tasks.sleep(500ms)
      io.save("design.json", design_file.encode(Design.blank()))
    },
  )
  expect saved_design() == if overwrites { Design.example() } else { Design.blank() }
}

test "saving on the way out asks too, and doesn't quit until she has answered" {
  run_as_written()
  overwrites = each(true, false)
  _ = tasks.all(
    () => run_typing(["dq", "s"] + if overwrites { ["o", "q"] } else { ["\x1b", "qd"] }),
    () => {
      _ = tasks.sleep(500ms)
      io.save("design.json", design_file.encode(Design.blank()))
    },
  )

  var edited = Design.example()
  edited.remove_row(0)
  expect Stdout.out.contains("Something else has changed")
  expect saved_design() == if overwrites { edited } else { Design.blank() }
}

test "a file that isn't a design is left alone" {
  Fs.files["design.json"] = copy "shopping list".bytes
  expect run_typing(["sq"]) == 1 and Fs.files["design.json"] == "shopping list"
}

// Opens the shipments as a.json, and changes a cell.
fn with_a_change() -> Sitting {
  io.save("a.json", design_file.encode(shipments()))
  var sitting = Sitting("a.json")
  sitting.press("\rx\r")
  sitting
}

fn is_untouched(path: Path) -> Bool { io.read_text(path) == design_file.encode(shipments()) }

test "a design whose folder is missing can be saved under another name" {
  var sitting = Sitting("lessons/mine.json")
  sitting.learner.toggle_rule("order → customer")
  sitting.press("s")
  expect sitting.learner.sees("Not saved") and sitting.title() == "lessons/mine.json (unsaved)"

  sitting.press("Smine.json\r")
  expect sitting.title() == "mine.json" and sitting.learner.sees("Saved in mine.json.")
  sitting.learner.toggle_rule("customer → city")
  sitting.press("s")
  expect sitting.title() == "mine.json" and not io.exists("lessons")
  expect Sitting("mine.json").learner.sees("Rules: 2 confirmed")

  sitting.press("u")
  expect sitting.learner.sees("Rules: 1 confirmed") and sitting.title() == "mine.json (unsaved)"
  sitting.press("u")
  expect sitting.learner.app.design() == Design.example()
}

test "S asks before it overwrites a file, and going back changes nothing" {
  io.save("notes.txt", "hello")
  var sitting = with_a_change()
  changed = copy sitting.learner.app.design()
  sitting.press("Snotes.txt\r")
  expect sitting.learner.sees("notes.txt already exists")
  sitting.press(escape)
  expect io.read_text("notes.txt") == "hello" and sitting.title() == "a.json (unsaved)"

  if each(true, false) {
    sitting.press("Snotes.txt\ro")
    expect saved_design("notes.txt") == changed and is_untouched("a.json")
    expect sitting.title() == "notes.txt"
  } else {
    sitting.press("s")
    expect saved_design("a.json") == changed and io.read_text("notes.txt") == "hello"
  }
}

test "a name loses the spaces at its ends, and keeps the letters that are keys elsewhere" {
  var sitting = with_a_change()
  sitting.press("S  qS? u2.json \r")
  expect sitting.title() == "qS? u2.json" and io.exists("qS? u2.json")
}

test "S with the present file's name acts as s does" {
  var sitting = with_a_change()
  sitting.press("Sa.json\r")
  expect sitting.title() == "a.json" and saved_design("a.json") == sitting.learner.app.design()

  io.save("a.json", "theirs")
  sitting.press("Sa.json\r")
  expect sitting.learner.sees("Something else has changed a.json")
  sitting.press("o")
  expect saved_design("a.json") == sitting.learner.app.design()
}

test "when something else has changed her file, S keeps both versions" {
  var sitting = with_a_change()
  io.save("a.json", "theirs")
  sitting.press("s")
  expect sitting.learner.sees("Something else has changed") and sitting.learner.sees("shift+s")
  sitting.press("Sb.json\r")
  expect io.read_text("a.json") == "theirs" and not sitting.learner.session.has_quit()
  expect saved_design("b.json") == sitting.learner.app.design()

  io.save("b.json", "theirs too")
  sitting.press("s")
  expect sitting.learner.sees("Something else has changed b.json")
}

test "S on the way out goes back to the screen unless it saves" {
  io.save("notes.txt", "hello")
  var sitting = with_a_change()
  sitting.press("q")
  expect sitting.learner.sees("shift+s save as")
  (keys, shown) = each(
    ("missing/x.json\r", "Not saved: no such file or folder"),
    ("x.json{escape}", "enter edit"),
    ("notes.txt\r{escape}", "enter edit"),
  )
  sitting.press("S{keys}")
  expect sitting.learner.sees(shown) and sitting.learner.app.dialog is none
  expect not sitting.learner.session.has_quit() and sitting.title() == "a.json (unsaved)"

  // The wish to quit doesn't outlast its question.
  sitting.press("Sx.json\r")
  expect not sitting.learner.session.has_quit() and sitting.title() == "x.json"
}

test "S on the way out quits once it has saved, even after a question" {
  run_as_written()
  io.save("notes.txt", "hello")
  (keys, name) = each(
    ("missing/x.json\rqSx.json\r", "x.json"),
    ("notes.txt\ro", "notes.txt"),
    ("notes.txt\rSx.json\r", "x.json"),
    ("design.json\r", "design.json"),
  )
  expect run_typing(["dq", "S{keys}"]) == 0
  var edited = Design.example()
  edited.remove_row(0)
  expect saved_design(system.any_path(name)) == edited
}

test "on the way out, only S still quits after a question about overwriting" {
  var sitting = Sitting("design.json")
  sitting.press("sd")
  io.save("design.json", "other")
  (keys, name, quits) = each(
    ("so", "design.json", false),
    ("sSb.json\r", "b.json", false),
    ("Sdesign.json\ro", "design.json", true),
  )
  sitting.press("q{keys}")
  expect sitting.learner.session.has_quit() == quits
  expect saved_design(system.any_path(name)) == sitting.learner.app.design()
  expect (io.read_text("design.json") == "other") == (name == "b.json")
}

const file_names: List<Text> = ["a.json", "b.json", "notes.txt", "missing/x.json"]

type Step = change | save | name(u8) | agree | go_back | quit | outside_write(u8) | fill_disk(Bool)
type Steps = List<Step> where it.size <= 40

fn files_now() -> List<List<u8>?> { file_names.map(name => copy Fs.files.get(name)) }

test "no order of saves destroys a file unasked, or calls a design saved that isn't" (
  steps: Steps,
  starts_from_csv: Bool,
) {
  io.save("notes.txt", "hello")
  var sitting = with_a_change()
  var last_written = copy Fs.files["a.json"]
  if starts_from_csv {
    // a.json is then a file that she hasn't opened.
    io.save("a.csv", orders_csv)
    (sitting, last_written) = (Sitting("a.csv"), [])
  }

  for at, step in steps {
    keys = match step {
      :change => "c"
      :save => "s"
      :name(pick) => "S{file_names[pick % 4]}\r"
      :agree => "o"
      :go_back => copy escape
      :quit => "q"
      :outside_write(pick) => {
        Fs.files[file_names[pick % 3]] = copy "theirs {at}".bytes
        continue
      }
      :fill_disk(is_full) => {
        Fs.free_bytes = if is_full { 0 } else { 1 << 30 }
        continue
      }
    }

    (before, old_title) = (files_now(), sitting.title())
    asked_about = file_names.filter(name => {
      step is :agree
        and (sitting.learner.sees("{name} already exists")
          or sitting.learner.sees("changed {name}"))
    })

    sitting.press(keys)
    app = copy sitting.learner.app
    is_told_saved = app.notice is some(:info(said)) and said.starts_with("Saved")
    for position, after in files_now() {
      if after == before[position] { continue }
      name = file_names[position]
      is_her_last_save = old_title.starts_with(name) and before[position] == last_written
      expect before[position] is none or is_her_last_save or asked_about.has(name)
      expect is_told_saved and sitting.title() == name
    }

    if is_told_saved {
      last_written = copy Fs.files[sitting.title()]
      expect design_file.decode(last_written) == app.design()
    } else if sitting.learner.sees("Something else has changed") {
      expect sitting.title() == old_title.trim_suffix(" (unsaved)") + " (unsaved)"
    } else if not step is :change {
      expect sitting.title() == old_title
    }

    if sitting.learner.session.has_quit() {
      expect design_file.decode(last_written) == app.design()
      break
    }
  }
}
