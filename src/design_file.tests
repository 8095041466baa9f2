import file_details
import sim
import system { FakeDisk }
import tasks
import ./plain { plain_join }
import ./samples { FewRules, Mask, SmallRow, columns_of, parse_rows, rule_of }

with Fs, Disk, FileInfo, FileControl = FakeDisk.new()

pub fn saved_design(path: Path = "design.json") -> Design? { DesignFile.open(path).design() }

test "a design comes back as it was saved" (
  cells: List<[Text; 5]>,
  picks: FewRules,
  masks: List<Mask>,
) {
  var design = Design.new(["a", "b b", "\"c\"", "d\\", "é"], cells.map(row => copy row[..]))
  for pick in picks {
    design.confirm(rule_of(pick)) catch :decides_itself {}
  }

  design.set_split(masks.map(mask => columns_of(mask)))
  design.add_table()
  expect decode(encode(design)) == design
}

// Each of these clashes with another, or with a name that a new column could get.
const names: List<Text> = ["column 3", "Column 4", " column 5 ", "é", "e\u{301}", "É\u{a0}", " "]

type Edit = add_column | remove_column(u8) | rename(u8, u8) | confirm(u8, u8) | toggle(u8)
type Edits = List<Edit> where it.size <= 128

test "however its columns are added, named and deleted, a design opens as it was saved" (
  edits: Edits,
) {
  var design = Design.blank()
  design.add_table()
  for step in edits {
    width = design.width()
    match step {
      :add_column => design.add_column()
      :remove_column(at) => design.remove_column(at % width)
      :rename(at, name) => design.rename(at % width, names[name % names.size])
      :confirm(given, decided) =>
        design.confirm(Rule { given: [given % width], decided: decided % width })
      :toggle(at) => design.toggle_in_table(0, at % width)
    } catch _ {}

    expect decode(encode(design)) == design
  }
}

test "the file names the columns of its rules and tables" {
  var design = Design.new(["order", "product", "price"], [["1", "PEN", "2.50"]])
  design.confirm(Rule { given: [1], decided: 2 })
  design.set_split([[0, 2]])
  expect encode(design).words().list().join("")
    == `{"columns":["order","product","price"],`
      + `"rows":[["1","PEN","2.50"]],"confirmed":[{"given":["product"],"decided":"price"}],`
      + `"proposal":[["order","product"],["product","price"]],"own_split":[["order","price"]]}`
}

test "the saved proposal doesn't rely on a rule that the sample breaks" {
  var design = Design.new(["order", "product", "price"], parse_rows("1 PEN 2.50, 2 PEN 2.75"))
  design.confirm(Rule { given: [1], decided: 2 })
  saved = json.decode<Saved>(encode(design))
  expect saved.proposal == [["order", "product", "price"]]
  expect saved.confirmed == [SavedRule { given: ["product"], decided: "price" }]
}

test "the tables in a file rejoin to exactly its rows" (small: List<SmallRow>, picks: FewRules) {
  saved = json.decode<Saved>(encode(samples.design_of(small, picks)))
  tables = saved.proposal.map(table => positions(table, saved.columns))
  expect plain_join(saved.rows, tables) == Set.of(saved.rows)
}

test "a file that doesn't make sense is refused" {
  (fields, reason) = each(
    (`"columns":[],"rows":[]`, "The table needs at least one column."),
    (`"columns":["a","A"],"rows":[]`, "Two columns can't have the same name."),
    (`"columns":["a"],"rows":[["1","2"]]`, "Each row needs one value for each column."),
    (`"columns":["a"],"rows":[],"own_split":[["b"]]`, `There's no column "b".`),
    (
      `"columns":["a"],"rows":[],"confirmed":[{"given":["a"],"decided":"a"}]`,
      "A column always decides itself.",
    ),
  )
  expect decode("\{{fields}}") fails Invalid { reason }
}

test "a field that a save would erase is refused" {
  expect decode(`{"columns":["a"],"rows":[],"notes":"mine"}`) fails Invalid { .. }
}

test "two copies of the program don't overwrite each other unasked" {
  var first = DesignFile.open("d.json"), second = DesignFile.open("d.json")
  expect first.save(Design.example(), overwrites: false) == :saved
  expect second.save(Design.blank(), overwrites: false) == :changed_elsewhere
  expect saved_design("d.json") == Design.example()

  expect second.save(Design.blank(), overwrites: true) == :saved
  expect second.save(Design.blank(), overwrites: false) == :saved
  expect first.save(Design.example(), overwrites: false) == :changed_elsewhere
}

test "of two saves at the same time, one is kept and the other is told" {
  run_as_written()
  opened = DesignFile.open("d.json")
  designs = [Design.example(), Design.blank()]
  results = tasks.map(designs, design => {
    var file = copy opened
    file.save(design, overwrites: false)
  })

  expect results.count(result => result is :changed_elsewhere) == 1
  expect saved_design("d.json") == designs[results.find(:saved) else panic("none saved")]
}

test "a save that's cut short leaves the old design or the new, and a finished one lasts" {
  (before, after) = (Design.blank(), Design.example())
  overwrites = each(true, false)
  io.save("d.json", encode(before))
  opened = DesignFile.open("d.json")

  outcome = simulate(() => sim.with_crashes(() => {
    var file = copy opened
    file.save(after, overwrites)
  }))

  Disk.restart(Sim.below(9))
  kept = decode(Fs.files["d.json"])
  expect kept == after or (kept == before and outcome != :saved)
}

test "a power cut at any step of a save leaves the old design or the new" {
  (before, after) = (Design.blank(), Design.example())
  io.save("d.json", encode(before))
  var file = DesignFile.open("d.json")
  steps = each(0..=12)
  Disk.power_loss_after = steps
  outcome = file.save(after, overwrites: each(true, false))
  expect steps < 12 or outcome == :saved

  Disk.restart(each(0..9))
  kept = decode(Fs.files["d.json"])
  expect kept == after or (kept == before and outcome != :saved)
}

// Saves a blank design in d.json, and opens it.
fn blank_file() -> DesignFile {
  io.save("d.json", encode(Design.blank()))
  DesignFile.open("d.json")
}

test "after a save under a new name, the old file is left, and the new one is watched" {
  var file = blank_file()
  expect file.save_as("new.json", Design.example(), overwrites: false) == :saved
  expect file.save(Design.example(), overwrites: false) == :saved
  expect saved_design("d.json") == Design.blank() and saved_design("new.json") == Design.example()

  io.save("new.json", "theirs")
  expect file.save(Design.example(), overwrites: false) == :changed_elsewhere
}

test "a new design's first save takes any file of its name for someone else's" {
  io.save("d.json", "theirs")
  var file = DesignFile("d.json")
  expect file.save(Design.blank(), overwrites: false) == :name_taken
  expect io.read_text("d.json") == "theirs"
  expect file.save(Design.blank(), overwrites: true) == :saved

  io.save("d.json", "theirs")
  expect file.save(Design.blank(), overwrites: false) == :changed_elsewhere
}

test "a name that's taken is only overwritten when that's asked for, whatever it holds" {
  var file = blank_file()
  held = each("", "hello", encode(Design.blank()), encode(Design.example()))
  io.save("other", held)
  expect file.save_as("other", Design.example(), overwrites: false) == :name_taken
  expect io.read_text("other") == held and file.path.display() == "d.json"

  expect file.save_as("other", Design.example(), overwrites: true) == :saved
  expect saved_design("other") == Design.example() and saved_design("d.json") == Design.blank()
}

test "the present file's own name is checked for outside changes, however it's spelled" {
  var file = blank_file()
  io.make_folders("lessons")
  file_details.make_symlink("d.json", "link.json")
  path = system.any_path(each("d.json", "./d.json", "lessons/../d.json", "link.json"))
  expect file.save_as(path, Design.example(), overwrites: false) == :saved
  expect saved_design("d.json") == Design.example()

  io.save("d.json", "theirs")
  expect file.save_as(path, Design.blank(), overwrites: false) == :changed_elsewhere
  expect io.read_text("d.json") == "theirs"
}

test "a hard link to the present file is another file" {
  var file = blank_file()
  file_details.make_hard_link("d.json", "twin.json")
  expect file.save_as("twin.json", Design.example(), overwrites: false) == :name_taken
  expect file.save_as("twin.json", Design.example(), overwrites: true) == :saved
  expect saved_design("d.json") == Design.blank() and saved_design("twin.json") == Design.example()
}

test "a name that can't be a file's gives the reason, and the design keeps its file" {
  var file = blank_file()
  io.make_folders("lessons")
  (name, reason) = each(
    ("missing/x.json", system.FsError.missing),
    ("lessons", system.FsError.is_folder),
    ("d.json/x.json", system.FsError.not_folder),
  )
  outcome = file.save_as(system.any_path(name), Design.example(), overwrites: each(true, false))
  expect outcome is :failed(said) and said.starts_with("{reason}")
  expect file.path.display() == "d.json" and not io.exists("missing")
}

test "a design whose own path has stopped making sense can be saved elsewhere" {
  var file = DesignFile.open("loop/d.json")
  file_details.make_symlink("loop", "loop")
  expect file.save_as("new.json", Design.example(), overwrites: false) == :saved
}

test "of two saves under one new name at the same time, one is kept and the other is told" {
  run_as_written()
  opened = blank_file()
  designs = [Design.example(), Design.blank()]
  results = tasks.map(designs, design => {
    var file = copy opened
    file.save_as("new.json", design, overwrites: false)
  })

  expect results.count(result => result is :name_taken) == 1
  expect saved_design("new.json") == designs[results.find(:saved) else panic("none saved")]
}

test "whatever fails, a save under another name harms no file, and lasts if it's reported" {
  opened = blank_file()
  io.save("notes.txt", "hello")
  name = each("new.json", "notes.txt")
  outcome = simulate(() => sim.with_crashes(() => {
    var file = copy opened
    file.save_as(system.any_path(name), Design.example(), overwrites: false)
  }))

  Disk.restart(Sim.below(9))
  expect Fs.files["notes.txt"] == "hello" and decode(Fs.files["d.json"]) == Design.blank()
  expect outcome != :saved or decode(Fs.files[name]) == Design.example()
}
