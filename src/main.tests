// These tests run the real main on a fake terminal. Time is simulated, so waiting takes no time.
import sockets { FakeSignals }
import system { FakeDisk, FakeEnv, FakeLog, FakeStdin, FakeStdout }
import tasks
import unix { FakeTerminal }
import ./design_file { saved_design }
import ./learner { Learner, backspace, down, escape, right }
import ./samples { parse_rows, product_decides_price, shipments }

with Env = FakeEnv.new(),
  Fs, Disk, FileInfo, FileControl = FakeDisk.new(),
  Log = FakeLog.new(),
  Signals = FakeSignals.new(),
  Stdin = FakeStdin { input: [], stays_open: true },
  Stdout, Console = FakeStdout.new(),
  Terminal = FakeTerminal.new()

test "q quits, and the terminal is put back" {
  // If the q were lost, the program would rightly keep running.
  run_as_written()
  Stdin.after(2s, "q")
  expect main() == 0 and Terminal.mode is :normal
  expect Stdout.out.contains("customer")
}

test "Ctrl-C isn't a success" {
  run_as_written()
  Stdin.after(1s, "\x03")
  expect main() == 130
}

test "the terminal is put back after SIGTERM" {
  run_as_written()  // If the signal were lost, the program would rightly keep running.
  Signals.after(1s, :term)
  _ = main()
  expect Terminal.mode is :normal and Signals.exit_signal == :term
}

test "it says so if there's no terminal" {
  Terminal.attached = false
  expect main() == 1 and Log.lines.any(line => line.contains("can't use the terminal"))
}

// Runs the program, and types each group of keys a second after the last.
fn run_typing(groups: [Str]) -> u8 {
  for at, keys in groups { Stdin.after(1s * (at + 1), keys) }
  main()
}

test "a saved design is there the next time" {
  run_as_written()
  expect run_typing(["\rx\r\t\r3p", "s", "q"]) == 0
  first = saved_design() else panic("it wasn't saved")
  expect first.rows[0][0] == "1001x" and first.confirmed.size == 1 and first.split.size == 2

  expect run_typing(["c", "q", "s"]) == 0
  var expected = copy first
  expected.copy_row(0)
  expect saved_design() == expected
}

test "a new design can start blank, in a file that's named" {
  run_as_written()
  Env.arguments = ["--blank", "mine.json"]
  expect run_typing(["sq"]) == 0 and saved_design("mine.json") == Design.blank()
}

test "unsaved changes are only dropped after a question" {
  run_as_written()
  (keys, answer, exit_code) = each(("dq", "d", 0), ("\rx\x03", "\x03", 130))
  expect run_typing([keys, answer]) == u8(exit_code)
  expect Stdout.out.contains("aren't saved") and saved_design() is none
}

test "a failed save says so, and doesn't quit" {
  run_as_written()
  Fs.free_bytes = 0
  expect run_typing(["dq", "s", "q", "\x03"]) == 130
  expect Stdout.out.contains("Not saved") and saved_design() is none
}

test "a failed save says why, though the file has a long path" {
  run_as_written()
  Env.arguments = ["Documents/courses/database-design/second-week/exercises/orders.json"]
  expect run_typing(["s", "q"]) == 0
  expect Stdout.out.contains("no such file or folder")
}

test "whatever stops a save, and however long the name, the screen says why" {
  run_as_written()
  name = "n".repeat(each(1, 40, 80, 200))
  reason = each(system.FsError.missing, system.FsError.full)
  Env.arguments = [if reason is :missing { "nowhere/{name}" } else { name }]
  if reason is :full { Fs.free_bytes = 0 }
  expect run_typing(["s", "q"]) == 0 and Stdout.out.contains("{reason}")
}

test "a file that changes meanwhile is only overwritten after a question" {
  run_as_written()
  overwrites = each(true, false)
  _ = tasks.all(
    () => run_typing(["s"] + if overwrites { ["o", "q"] } else { ["\x1b", "qd"] }),
    () => {
      _ = tasks.sleep(500ms)
      io.save("design.json", design_file.encode(Design.blank()))
    },
  )
  expect saved_design() == if overwrites { Design.example() } else { Design.blank() }
}

test "saving on the way out asks too, and doesn't quit until she has answered" {
  run_as_written()
  overwrites = each(true, false)
  _ = tasks.all(
    () => run_typing(["dq", "s"] + if overwrites { ["o", "q"] } else { ["\x1b", "qd"] }),
    () => {
      _ = tasks.sleep(500ms)
      io.save("design.json", design_file.encode(Design.blank()))
    },
  )

  var edited = Design.example()
  edited.remove_row(0)
  expect Stdout.out.contains("Something else has changed")
  expect saved_design() == if overwrites { edited } else { Design.blank() }
}

test "a file that isn't a design is left alone" {
  Fs.files["design.json"] = copy "shopping list".bytes
  expect run_typing(["sq"]) == 1 and Fs.files["design.json"] == "shopping list"
}

// The program's state and its way of saving, with a screen that can be read between keys.
type Sitting { learner: Learner, file: DesignFile }

fn Sitting.new(path: Path) -> Sitting {
  State { app, file } = open(path, starts_blank: false)
  var sitting = Sitting { learner: Learner(), file }
  sitting.learner.app = app
  sitting.press("")
  sitting
}

fn Sitting.press(edit self, keys: Str) {
  @learner.press_with(keys, (design, request) => save(edit @file, design, request))
}

// The file's name and its mark, from the top line.
fn Sitting.title(self) -> Text {
  (_, rest) = @learner.frame.text().lines()[0].cut_text("Your split")
  copy (rest else panic("there's no top line")).trim_prefix("]").trim()
}

// Opens the shipments as a.json, and changes a cell.
fn with_a_change() -> Sitting {
  io.save("a.json", design_file.encode(shipments()))
  var sitting = Sitting("a.json")
  sitting.press("\rx\r")
  sitting
}

fn is_untouched(path: Path) -> Bool { io.read_text(path) == design_file.encode(shipments()) }

test "a design whose folder is missing can be saved under another name" {
  var sitting = Sitting("lessons/mine.json")
  sitting.learner.toggle_rule("order → customer")
  sitting.press("s")
  expect sitting.learner.sees("Not saved") and sitting.title() == "lessons/mine.json (unsaved)"

  sitting.press("Smine.json\r")
  expect sitting.title() == "mine.json" and sitting.learner.sees("Saved in mine.json.")
  sitting.learner.toggle_rule("customer → city")
  sitting.press("s")
  expect sitting.title() == "mine.json" and not io.exists("lessons")
  expect Sitting("mine.json").learner.sees("Rules: 2 confirmed")

  sitting.press("u")
  expect sitting.learner.sees("Rules: 1 confirmed") and sitting.title() == "mine.json (unsaved)"
  sitting.press("u")
  expect sitting.learner.app.design() == Design.example()
}

test "S asks before it overwrites a file, and going back changes nothing" {
  io.save("notes.txt", "hello")
  var sitting = with_a_change()
  changed = copy sitting.learner.app.design()
  sitting.press("Snotes.txt\r")
  expect sitting.learner.sees("notes.txt already exists")
  sitting.press(escape)
  expect io.read_text("notes.txt") == "hello" and sitting.title() == "a.json (unsaved)"

  if each(true, false) {
    sitting.press("Snotes.txt\ro")
    expect saved_design("notes.txt") == changed and is_untouched("a.json")
    expect sitting.title() == "notes.txt"
  } else {
    sitting.press("s")
    expect saved_design("a.json") == changed and io.read_text("notes.txt") == "hello"
  }
}

test "a name loses the spaces at its ends, and keeps the letters that are keys elsewhere" {
  var sitting = with_a_change()
  sitting.press("S  qS? u2.json \r")
  expect sitting.title() == "qS? u2.json" and io.exists("qS? u2.json")
}

test "S with the present file's name acts as s does" {
  var sitting = with_a_change()
  sitting.press("Sa.json\r")
  expect sitting.title() == "a.json" and saved_design("a.json") == sitting.learner.app.design()

  io.save("a.json", "theirs")
  sitting.press("Sa.json\r")
  expect sitting.learner.sees("Something else has changed a.json")
  sitting.press("o")
  expect saved_design("a.json") == sitting.learner.app.design()
}

test "when something else has changed her file, S keeps both versions" {
  var sitting = with_a_change()
  io.save("a.json", "theirs")
  sitting.press("s")
  expect sitting.learner.sees("Something else has changed") and sitting.learner.sees("shift+s")
  sitting.press("Sb.json\r")
  expect io.read_text("a.json") == "theirs" and not sitting.learner.session.has_quit()
  expect saved_design("b.json") == sitting.learner.app.design()

  io.save("b.json", "theirs too")
  sitting.press("s")
  expect sitting.learner.sees("Something else has changed b.json")
}

test "S on the way out goes back to the screen unless it saves" {
  io.save("notes.txt", "hello")
  var sitting = with_a_change()
  sitting.press("q")
  expect sitting.learner.sees("shift+s save as")
  (keys, shown) = each(
    ("missing/x.json\r", "Not saved: no such file or folder"),
    ("x.json{escape}", "enter edit"),
    ("notes.txt\r{escape}", "enter edit"),
  )
  sitting.press("S{keys}")
  expect sitting.learner.sees(shown) and sitting.learner.app.dialog is none
  expect not sitting.learner.session.has_quit() and sitting.title() == "a.json (unsaved)"

  // The wish to quit doesn't outlast its question.
  sitting.press("Sx.json\r")
  expect not sitting.learner.session.has_quit() and sitting.title() == "x.json"
}

test "S on the way out quits once it has saved, even after a question" {
  run_as_written()
  io.save("notes.txt", "hello")
  (keys, name) = each(
    ("missing/x.json\rqSx.json\r", "x.json"),
    ("notes.txt\ro", "notes.txt"),
    ("notes.txt\rSx.json\r", "x.json"),
    ("design.json\r", "design.json"),
  )
  expect run_typing(["dq", "S{keys}"]) == 0
  var edited = Design.example()
  edited.remove_row(0)
  expect saved_design(system.any_path(name)) == edited
}

test "on the way out, only S still quits after a question about overwriting" {
  var sitting = Sitting("design.json")
  sitting.press("sd")
  io.save("design.json", "other")
  (keys, name, quits) = each(
    ("so", "design.json", false),
    ("sSb.json\r", "b.json", false),
    ("Sdesign.json\ro", "design.json", true),
  )
  sitting.press("q{keys}")
  expect sitting.learner.session.has_quit() == quits
  expect saved_design(system.any_path(name)) == sitting.learner.app.design()
  expect (io.read_text("design.json") == "other") == (name == "b.json")
}

const file_names: List<Text> = ["a.json", "b.json", "notes.txt", "missing/x.json"]

type Step = change | save | name(u8) | agree | go_back | quit | outside_write(u8) | fill_disk(Bool)
type Steps = List<Step> where it.size <= 40

fn files_now() -> List<List<u8>?> { file_names.map(name => copy Fs.files.get(name)) }

test "no order of saves destroys a file unasked, or calls a design saved that isn't" (
  steps: Steps,
  starts_from_csv: Bool,
) {
  io.save("notes.txt", "hello")
  var sitting = with_a_change()
  var last_written = copy Fs.files["a.json"]
  if starts_from_csv {
    // a.json is then a file that she hasn't opened.
    io.save("a.csv", orders_csv)
    (sitting, last_written) = (Sitting("a.csv"), [])
  }

  for at, step in steps {
    keys = match step {
      :change => "c"
      :save => "s"
      :name(pick) => "S{file_names[pick % 4]}\r"
      :agree => "o"
      :go_back => copy escape
      :quit => "q"
      :outside_write(pick) => {
        Fs.files[file_names[pick % 3]] = copy "theirs {at}".bytes
        continue
      }
      :fill_disk(is_full) => {
        Fs.free_bytes = if is_full { 0 } else { 1 << 30 }
        continue
      }
    }

    (before, old_title) = (files_now(), sitting.title())
    asked_about = file_names.filter(name => {
      step is :agree
        and (sitting.learner.sees("{name} already exists")
          or sitting.learner.sees("changed {name}"))
    })

    sitting.press(keys)
    app = copy sitting.learner.app
    is_told_saved = app.notice is some(:info(said)) and said.starts_with("Saved")
    for position, after in files_now() {
      if after == before[position] { continue }
      name = file_names[position]
      is_her_last_save = old_title.starts_with(name) and before[position] == last_written
      expect before[position] is none or is_her_last_save or asked_about.has(name)
      expect is_told_saved and sitting.title() == name
    }

    if is_told_saved {
      last_written = copy Fs.files[sitting.title()]
      expect design_file.decode(last_written) == app.design()
    } else if sitting.learner.sees("Something else has changed") {
      expect sitting.title() == old_title.trim_suffix(" (unsaved)") + " (unsaved)"
    } else if not step is :change {
      expect sitting.title() == old_title
    }

    if sitting.learner.session.has_quit() {
      expect design_file.decode(last_written) == app.design()
      break
    }
  }
}

const orders_csv = """
  order,customer,city,product,price,quantity
  1001,Ada,Leeds,PEN,2.50,4
  1001,Ada,Leeds,INK,6.00,1
  1002,Ben,York,PEN,2.50,1
  1002,Ben,York,PAD,3.75,1
  1003,Cleo,Leeds,INK,6.00,1
  1004,Ada,Leeds,PAD,3.75,4
  1004,Ada,Leeds,PEN,2.50,1
  """

test "a CSV file starts a design, which s saves beside it" {
  io.save("orders.csv", orders_csv)
  var sitting = Sitting("orders.csv")
  expect sitting.title() == "orders.json (unsaved)" and io.list_names(".") == ["orders.csv"]
  expect sitting.learner.sees("Rules: 0 confirmed, 9 guesses")
  expect sitting.learner.frame.text().lines()[1..] == Learner().frame.text().lines()[1..]

  sitting.learner.toggle_rule("product → price")
  expect sitting.learner.sees("Sample: 4 repeats")
  sitting.press("s")
  expect sitting.learner.sees("Saved in orders.json.") and sitting.title() == "orders.json"
  expect io.read_text("orders.csv") == orders_csv

  var expected = Design.example()
  expected.confirm(product_decides_price)
  expect Sitting("orders.json").learner.app.design() == expected
}

test "the design keeps a CSV file's folder, and the rest of its name" {
  io.make_folders("in")
  text = "\u{feff} sku , note\n007,\"Pen, blue\"\n7,\"12\"\" ruler\"\n\n8,\"two\nlines\"\n9,"
  io.save("in/Q1.sales.CSV", text.replace("\n", "\r\n"))
  var sitting = Sitting("in/Q1.sales.CSV")
  expect sitting.title() == "in/Q1.sales.json (unsaved)"
  expect sitting.learner.lines_in("Sample")
    == ["sku note", "1 007 Pen, blue", "2 7 12\" ruler", "3 8 two lines", "4 9 ·"]

  sitting.press("s")
  expect saved_design("in/Q1.sales.json") == sitting.learner.app.design()
}

test "a CSV file's identical rows are repeats, and undoing an edit leaves it unsaved" {
  io.save("twice.csv", "a,b\n1,p\n1, p \n2,q\n")
  var sitting = Sitting("twice.csv")
  sitting.learner.toggle_rule("a → b")
  sitting.press("2")
  expect sitting.learner.sees("The sample has 1 repeat. These tables have none. │ │ Only identical")
  sitting.press("1{down}d2")
  expect sitting.learner.lines_in("Proposed")[0].starts_with("The rules in use repeat no fact")

  sitting.press("uu")
  expect sitting.learner.app.design() == Design.new(["a", "b"], parse_rows("1 p, 1 p, 2 q"))
  expect sitting.title() == "twice.json (unsaved)"
}

test "a CSV file of only names has no rows, and nothing to undo" {
  io.save("names.csv", "a,b\n")
  var sitting = Sitting("names.csv")
  expect sitting.learner.app.design() == Design.new(["a", "b"], [])
  sitting.press("u")
  expect sitting.learner.sees("There's nothing to undo.")
  sitting.press("cde\r231ax\r")
  expect sitting.learner.app.design() == Design.new(["a", "b"], [["x", ""]])
}

test "quitting a design from a CSV file asks first, and only saves if she says so" {
  run_as_written()
  io.save("names.csv", "a,b\n")
  Env.arguments = each(["names.csv"], ["--blank", "names.csv"])
  saves = each(true, false)
  expect run_typing(["q", if saves { "s" } else { "d" }]) == 0
  expect Stdout.out.contains("aren't saved") and io.read_text("names.csv") == "a,b\n"
  if saves {
    expect saved_design("names.json") == Design.new(["a", "b"], [])
  } else {
    expect io.list_names(".") == ["names.csv"]
  }
}

test "a bad CSV file is refused by name and with the reason, and nothing is written" {
  (contents, reason): (List<u8>, Str) = each(
    (concat(["a,b\n1,\"x\ny\"\n2\n"]), "The row on line 4 has 1 value, for 2 columns."),
    (concat(["a,b\n1,2,3\n"]), "The row on line 2 has 3 values, for 2 columns."),
    (concat(["a,b\n1,12\" ruler\n"]), "On line 2, an unquoted cell contains a quote."),
    (concat(["a,b\n1,\"x"]), "On line 2, a quote isn't closed."),
    (concat(["id,ID\n1,2\n"]), "Two columns can't have the same name."),
    (concat(["a,,b\n1,2,3\n"]), "A column needs a name."),
    (concat([""]), "It has no column names."),
    (concat(["a,b\n1,", [u8(0xff)]]), "It isn't UTF-8."),
  )
  io.save("bad.csv", contents)
  Env.arguments = ["bad.csv"]
  expect run_typing(["sq"]) == 1 and Log.lines == ["columns: can't start from bad.csv. {reason}"]
  expect io.list_names(".") == ["bad.csv"] and io.read("bad.csv") == contents
}

test "a missing CSV file is refused, even with --blank" {
  Env.arguments = each(["gone.csv"], ["--blank", "gone.csv"])
  expect run_typing(["sq"]) == 1 and io.list_names(".").is_empty()
  expect Log.lines == [`columns: can't read "gone.csv": no such file or folder`]
}

test "a file that already has the design's name is only overwritten after a question" {
  held = each("", "hello", design_file.encode(shipments()))
  io.save("orders.json", held)
  io.save("orders.csv", orders_csv)
  var sitting = Sitting("orders.csv")
  expect sitting.learner.app.design() == Design.example()

  keys = each("s", "qs", "Sorders.json\r", "S./orders.json\r")
  sitting.press(keys)
  expect sitting.learner.sees("orders.json already exists")
  sitting.press(escape)
  expect io.read_text("orders.json") == held and sitting.title() == "orders.json (unsaved)"

  sitting.press("{keys}o")
  expect saved_design("orders.json") == Design.example()

  // From then on, it's her own file.
  sitting.press("ds")
  expect saved_design("orders.json") == sitting.learner.app.design()
  io.save("orders.json", held)
  sitting.press("s")
  expect sitting.learner.sees("Something else has changed")
}

test "a folder that has the design's name stops the save, and not the start" {
  io.make_folders("orders.json")
  io.save("orders.csv", orders_csv)
  var sitting = Sitting("orders.csv")
  sitting.press("s")
  expect sitting.learner.sees("Not saved: {system.FsError.is_folder}")
  expect sitting.title() == "orders.json (unsaved)"
}

test "of two designs from one CSV file that are saved at the same time, one is asked" {
  run_as_written()
  io.save("orders.csv", orders_csv)
  sittings = tasks.map(["cs", "ds"], keys => {
    var sitting = Sitting("orders.csv")
    sitting.press(keys)
    sitting
  })

  [kept] = sittings.filter(it => it.title() == "orders.json") else panic("one should be saved")
  expect saved_design("orders.json") == kept.learner.app.design()
  expect sittings.count(it => it.learner.sees("orders.json already exists")) == 1
}

test "a design that was saved under a name that ends in .csv comes back as it was" {
  io.save("orders.csv", orders_csv)
  var sitting = Sitting("orders.csv")
  sitting.learner.toggle_rule("product → price")
  sitting.press("Sorders.csv\r")
  expect sitting.learner.sees("orders.csv already exists")
  expect io.read_text("orders.csv") == orders_csv
  sitting.press("o")

  var again = Sitting("orders.csv")
  expect again.learner.app.design() == sitting.learner.app.design()
  expect again.title() == "orders.csv"
  again.press("ds")
  expect saved_design("orders.csv") == again.learner.app.design()
}

test "once a design from a CSV file is saved, only a real change marks it unsaved" {
  io.save("orders.csv", orders_csv)
  var sitting = Sitting("orders.csv")
  sitting.press("sc")
  expect sitting.title() == "orders.json (unsaved)"
  sitting.press("d")
  expect sitting.title() == "orders.json"
}

test "once a save finds her file changed or gone, the design is unsaved until it's saved" {
  var sitting = Sitting("design.json")
  sitting.press("s")
  if each(true, false) { io.save("design.json", "other") } else { io.remove("design.json") }
  theirs = copy Fs.files.get("design.json")
  for keys in ["s{escape}", "d", "u"] {
    sitting.press(keys)
    expect sitting.title() == "design.json (unsaved)"
  }

  sitting.press(each("q", "\x03"))
  expect sitting.learner.sees("aren't saved") and not sitting.learner.session.has_quit()
  sitting.press(escape)
  expect Fs.files.get("design.json") == theirs

  sitting.press("so")
  expect sitting.title() == "design.json" and saved_design() == Design.example()
  sitting.press("q")
  expect sitting.learner.session.has_quit()
}

test "declining to overwrite another file leaves a saved design saved" {
  io.save("notes.txt", "hello")
  var sitting = Sitting("design.json")
  sitting.press("sSnotes.txt\r{escape}")
  expect sitting.title() == "design.json"
  sitting.press("q")
  expect sitting.learner.session.has_quit()
}

type Mishap = replaced | deleted | folder_deleted | folder_in_its_place | file_in_folders_place

fn Mishap.strike(self) {
  io.remove_tree("in")
  match self {
    :replaced => {
      io.make_folders("in")
      io.save("in/a.json", "theirs")
    }
    :deleted => io.make_folders("in")
    :folder_deleted => {}
    :folder_in_its_place => io.make_folders("in/a.json")
    :file_in_folders_place => io.save("in", "theirs")
  }
}

test "however her file was lost, a save under its name marks the design unsaved" {
  io.make_folders("in")
  var sitting = Sitting("in/a.json")
  sitting.press("s")
  each(Mishap.all).strike()
  sitting.press(each("s", "Sin/a.json\r"))
  expect sitting.title() == "in/a.json (unsaved)"
}

type Move = change | undo | save(u8, overwrites: Bool) | decline | fail_to_write | mishap(Mishap)
type Moves = List<Move> where it.size <= 20

test "she's asked before quitting just if the last save or an edit left her design in no file" (
  moves: Moves,
) {
  io.make_folders("in")
  io.save("notes.txt", "hello")
  var sitting = Sitting("in/a.json")
  sitting.press("s")

  // What her file held when a save last looked at it.
  var in_file: Design? = Design.example(), is_intact = true
  for move in moves {
    match move {
      :change => sitting.press("c")
      :undo => sitting.press("u")
      :save(pick, overwrites) => {
        sitting.press(["s", "Sin/a.json\r"][pick % 2])
        if sitting.learner.sees("o overwrite") {
          sitting.press(if overwrites { "o" } else { escape })
        }

        in_file = saved_design("in/a.json") catch _ { none }
        is_intact = in_file is not none
      }
      :decline => sitting.press("Snotes.txt\r{escape}")
      :fail_to_write => {
        Fs.free_bytes = 0
        sitting.press(if is_intact { "s" } else { "Sother.json\r" })
        Fs.free_bytes = 1 << 30
      }
      :mishap(mishap) => {
        mishap.strike()
        is_intact = false
      }
    }

    is_safe = in_file == sitting.learner.app.design()
    expect sitting.title() == if is_safe { "in/a.json" } else { "in/a.json (unsaved)" }
    for quit in ["q", "\x03"] {
      var leaving = copy sitting.learner
      leaving.press(quit)
      expect leaving.session.has_quit() == is_safe
    }
  }
}

test "Alt and a key doesn't drop what she's typing, or delete its row" {
  run_as_written()
  expect run_typing(["{right}\r Lovelace", "\x1bd", "\x1bb", "X\r", "sq", "\x03\x03"]) == 0
  var expected = Design.example()
  expected.set_cell(0, 1, "Ada XLovelace")
  expect saved_design() == expected
}

test "Esc and a key a quarter of a second later are two keys" {
  run_as_written()
  undoes = each(true, false)
  Stdin.after(1s, "{right}\rx{escape}")
  Stdin.after(1250ms, "d")
  Stdin.after(2s, if undoes { "usq" } else { "sq" })
  var expected = Design.example()
  if not undoes { expected.remove_row(0) }
  expect main() == 0 and saved_design() == expected
}

test "in a large sample, the rules catch up with her last key by themselves" {
  run_as_written()
  io.save("design.json", design_file.encode(samples.price_list(1001)))

  // The second cell gets the same text as the first had.
  Stdin.after(1s, "{right}\r{backspace}x{escape}")
  Stdin.after(1100ms, "{down}{down}{backspace}x")
  _ = tasks.all(main, () => {
    _ = tasks.sleep(2s)
    expect Stdout.out.contains("Now rows 3 and 4 break product → price.")
    Stdin.after(1s, "\x03d")
  })
}

test "in a large sample, keys that arrive together change every copy as one step" {
  io.save("design.json", design_file.encode(samples.price_list(1001)))
  var sitting = Sitting("design.json")
  sitting.press("{right}e.50\r")
  expect sitting.learner.app.design().rows[..3].map(row => row[1]) == ["0.50", "0.50", "1"]
  expect sitting.learner.sees("Sample: 500 repeats") and sitting.learner.sees("Changed 2 cells.")
  expect not sitting.learner.app.review().findings.any(it => it.is_broken())

  sitting.press("u")
  expect sitting.learner.app.design() == samples.price_list(1001)
  expect sitting.title() == "design.json"
}

test "in a large sample, what she saves has all that she typed, however she leaves the cell" {
  run_as_written()
  var expected = samples.price_list(1001)
  io.save("design.json", design_file.encode(expected))
  finish = each("\rsq", "{down}sq", "\t\rsq", "\x03s")
  expect run_typing(["\r, blue{finish}"]) == 0
  expected.set_cell(0, 0, "P0, blue")
  expect saved_design() == expected
}
