import sim
import system { FakeDisk }
import tasks
import ./samples { FewRules, Mask, SmallRow, columns_of, parse_rows, rule_of }

with Fs, Disk, FileInfo, FileControl = FakeDisk.new()

test "a design comes back as it was saved" (
  cells: List<[Text; 5]>,
  picks: FewRules,
  masks: List<Mask>,
) {
  var design = Design.new(["a", "b b", "\"c\"", "d\\", "é"], cells.map(row => copy row[..]))
  for pick in picks {
    design.confirm(rule_of(pick)) catch :decides_itself {}
  }

  design.set_split(masks.map(mask => columns_of(mask)))
  design.add_table()
  expect decode(encode(design)) == design
}

// Each of these clashes with another, or with a name that a new column could get.
const names: List<Text> = ["column 3", "Column 4", " column 5 ", "é", "e\u{301}", "É\u{a0}", " "]

type Edit = add_column | remove_column(u8) | rename(u8, u8) | confirm(u8, u8) | toggle(u8)
type Edits = List<Edit> where it.size <= 128

test "however its columns are added, named and deleted, a design opens as it was saved" (
  edits: Edits,
) {
  var design = Design.blank()
  design.add_table()
  for step in edits {
    width = design.width()
    match step {
      :add_column => design.add_column()
      :remove_column(at) => design.remove_column(at % width)
      :rename(at, name) => design.rename(at % width, names[name % names.size])
      :confirm(given, decided) =>
        design.confirm(Rule { given: [given % width], decided: decided % width })
      :toggle(at) => design.toggle_in_table(0, at % width)
    } catch _ {}

    expect decode(encode(design)) == design
  }
}

test "the file names the columns of its rules and tables" {
  var design = Design.new(["order", "product", "price"], [["1", "PEN", "2.50"]])
  design.confirm(Rule { given: [1], decided: 2 })
  design.set_split([[0, 2]])
  expect encode(design).words().list().join("")
    == `{"columns":["order","product","price"],`
      + `"rows":[["1","PEN","2.50"]],"confirmed":[{"given":["product"],"decided":"price"}],`
      + `"proposal":[["order","product"],["product","price"]],"own_split":[["order","price"]]}`
}

test "the saved proposal doesn't rely on a rule that the sample breaks" {
  var design = Design.new(["order", "product", "price"], parse_rows("1 PEN 2.50, 2 PEN 2.75"))
  design.confirm(Rule { given: [1], decided: 2 })
  saved = json.decode<Saved>(encode(design))
  expect saved.proposal == [["order", "product", "price"]]
  expect saved.confirmed == [SavedRule { given: ["product"], decided: "price" }]
}

test "the tables in a file rejoin to exactly its rows" (small: List<SmallRow>, picks: FewRules) {
  saved = json.decode<Saved>(encode(samples.design_of(small, picks)))
  tables = saved.proposal.map(table => positions(table, saved.columns))
  expect samples.plain_join(saved.rows, tables) == Set.of(saved.rows)
}

test "a file that doesn't make sense is refused" {
  (fields, reason) = each(
    (`"columns":[],"rows":[]`, "The table needs at least one column."),
    (`"columns":["a","A"],"rows":[]`, "Two columns can't have the same name."),
    (`"columns":["a"],"rows":[["1","2"]]`, "Each row needs one value for each column."),
    (`"columns":["a"],"rows":[],"own_split":[["b"]]`, `There's no column "b".`),
    (
      `"columns":["a"],"rows":[],"confirmed":[{"given":["a"],"decided":"a"}]`,
      "A column always decides itself.",
    ),
  )
  expect decode("\{{fields}}") fails Invalid { reason }
}

test "a field that a save would erase is refused" {
  expect decode(`{"columns":["a"],"rows":[],"notes":"mine"}`) fails Invalid { .. }
}

test "two copies of the program don't overwrite each other unasked" {
  var first = DesignFile.open("d.json"), second = DesignFile.open("d.json")
  expect first.save(Design.example(), overwrites: false) == :saved
  expect second.save(Design.blank(), overwrites: false) == :changed_elsewhere
  expect DesignFile.open("d.json").design() == Design.example()

  expect second.save(Design.blank(), overwrites: true) == :saved
  expect second.save(Design.blank(), overwrites: false) == :saved
  expect first.save(Design.example(), overwrites: false) == :changed_elsewhere
}

test "of two saves at the same time, one is kept and the other is told" {
  run_as_written()
  opened = DesignFile.open("d.json")
  designs = [Design.example(), Design.blank()]
  results = tasks.map(designs, design => {
    var file = copy opened
    file.save(design, overwrites: false)
  })

  expect results.count(result => result is :changed_elsewhere) == 1
  expect DesignFile.open("d.json").design()
    == designs[results.find(:saved) else panic("none saved")]
}

test "a save that's cut short leaves the old design or the new, and a finished one lasts" {
  (before, after) = (Design.blank(), Design.example())
  overwrites = each(true, false)
  io.save("d.json", encode(before))
  opened = DesignFile.open("d.json")

  outcome = simulate(() => sim.with_crashes(() => {
    var file = copy opened
    file.save(after, overwrites)
  }))

  Disk.restart(Sim.below(9))
  kept = decode(Fs.files["d.json"])
  expect kept == after or (kept == before and outcome != :saved)
}

test "a power cut at any step of a save leaves the old design or the new" {
  (before, after) = (Design.blank(), Design.example())
  io.save("d.json", encode(before))
  var file = DesignFile.open("d.json")
  steps = each(0..=12)
  Disk.power_loss_after = steps
  outcome = file.save(after, overwrites: each(true, false))
  expect steps < 12 or outcome == :saved

  Disk.restart(each(0..9))
  kept = decode(Fs.files["d.json"])
  expect kept == after or (kept == before and outcome != :saved)
}
