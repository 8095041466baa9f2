// Starting a design from a CSV file, and saving it.
import io
import system
import tasks
import ../design { Design }
import ../design_file { saved_design }
import ../learner { Learner, down, escape }
import ../main { Sitting, run_typing }
import ../samples { orders_csv, parse_rows, product_decides_price, shipments }

with main

test "a CSV file starts a design, which s saves beside it" {
  io.save("orders.csv", orders_csv)
  var sitting = Sitting("orders.csv")
  expect sitting.title() == "orders.json (unsaved)" and io.list_names(".") == ["orders.csv"]
  expect sitting.learner.sees("Rules: 0 confirmed, 9 guesses")
  expect sitting.learner.frame.text().lines()[1..] == Learner().frame.text().lines()[1..]

  sitting.learner.toggle_rule("product → price")
  expect sitting.learner.sees("Sample: 4 repeats")
  sitting.press("s")
  expect sitting.learner.sees("Saved in orders.json.") and sitting.title() == "orders.json"
  expect io.read_text("orders.csv") == orders_csv

  var expected = Design.example()
  expected.confirm(product_decides_price)
  expect Sitting("orders.json").learner.app.design() == expected
}

test "the design keeps a CSV file's folder, and the rest of its name" {
  io.make_folders("in")
  text = "\u{feff} sku , note\n007,\"Pen, blue\"\n7,\"12\"\" ruler\"\n\n8,\"two\nlines\"\n9,"
  io.save("in/Q1.sales.CSV", text.replace("\n", "\r\n"))
  var sitting = Sitting("in/Q1.sales.CSV")
  expect sitting.title() == "in/Q1.sales.json (unsaved)"
  expect sitting.learner.lines_in("Sample")
    == ["sku note", "1 007 Pen, blue", "2 7 12\" ruler", "3 8 two lines", "4 9 ·"]

  sitting.press("s")
  expect saved_design("in/Q1.sales.json") == sitting.learner.app.design()
}

test "a CSV file's identical rows are repeats, and undoing an edit leaves it unsaved" {
  io.save("twice.csv", "a,b\n1,p\n1, p \n2,q\n")
  var sitting = Sitting("twice.csv")
  sitting.learner.toggle_rule("a → b")
  sitting.press("2")
  expect sitting.learner.sees("The sample has 1 repeat. These tables have none. │ │ Only identical")
  sitting.press("1{down}d2")
  expect sitting.learner.lines_in("Proposed")[0].starts_with("The rules in use repeat no fact")

  sitting.press("uu")
  expect sitting.learner.app.design() == Design.new(["a", "b"], parse_rows("1 p, 1 p, 2 q"))
  expect sitting.title() == "twice.json (unsaved)"
}

test "a CSV file of only names has no rows, and nothing to undo" {
  io.save("names.csv", "a,b\n")
  var sitting = Sitting("names.csv")
  expect sitting.learner.app.design() == Design.new(["a", "b"], [])
  sitting.press("u")
  expect sitting.learner.sees("There's nothing to undo.")
  sitting.press("cde\r231ax\r")
  expect sitting.learner.app.design() == Design.new(["a", "b"], [["x", ""]])
}

test "quitting a design from a CSV file asks first, and only saves if she says so" {
  run_as_written()
  io.save("names.csv", "a,b\n")
  Env.arguments = each(["names.csv"], ["--blank", "names.csv"])
  saves = each(true, false)
  expect run_typing(["q", if saves { "s" } else { "d" }]) == 0
  expect Stdout.out.contains("aren't saved") and io.read_text("names.csv") == "a,b\n"
  if saves {
    expect saved_design("names.json") == Design.new(["a", "b"], [])
  } else {
    expect io.list_names(".") == ["names.csv"]
  }
}

test "a bad CSV file is refused by name and with the reason, and nothing is written" {
  (contents, reason): (List<u8>, Str) = each(
    (concat(["a,b\n1,\"x\ny\"\n2\n"]), "The row on line 4 has 1 value, for 2 columns."),
    (concat(["a,b\n1,2,3\n"]), "The row on line 2 has 3 values, for 2 columns."),
    (concat(["a,b\n1,12\" ruler\n"]), "On line 2, an unquoted cell contains a quote."),
    (concat(["a,b\n1,\"x"]), "On line 2, a quote isn't closed."),
    (concat(["id,ID\n1,2\n"]), "Two columns can't have the same name."),
    (concat(["a,,b\n1,2,3\n"]), "A column needs a name."),
    (concat([""]), "It has no column names."),
    (concat(["a,b\n1,", [u8(0xff)]]), "It isn't UTF-8."),
  )
  io.save("bad.csv", contents)
  Env.arguments = ["bad.csv"]
  expect run_typing(["sq"]) == 1 and Log.lines == ["columns: can't start from bad.csv. {reason}"]
  expect io.list_names(".") == ["bad.csv"] and io.read("bad.csv") == contents
}

test "a missing CSV file is refused, even with --blank" {
  Env.arguments = each(["gone.csv"], ["--blank", "gone.csv"])
  expect run_typing(["sq"]) == 1 and io.list_names(".").is_empty()
  expect Log.lines == [`columns: can't read "gone.csv": no such file or folder`]
}

test "a file that already has the design's name is only overwritten after a question" {
  held = each("", "hello", design_file.encode(shipments()))
  io.save("orders.json", held)
  io.save("orders.csv", orders_csv)
  var sitting = Sitting("orders.csv")
  expect sitting.learner.app.design() == Design.example()

  keys = each("s", "qs", "Sorders.json\r", "S./orders.json\r")
  sitting.press(keys)
  expect sitting.learner.sees("orders.json already exists")
  sitting.press(escape)
  expect io.read_text("orders.json") == held and sitting.title() == "orders.json (unsaved)"

  sitting.press("{keys}o")
  expect saved_design("orders.json") == Design.example()

  // From then on, it's her own file.
  sitting.press("ds")
  expect saved_design("orders.json") == sitting.learner.app.design()
  io.save("orders.json", held)
  sitting.press("s")
  expect sitting.learner.sees("Something else has changed")
}

test "a folder that has the design's name stops the save, and not the start" {
  io.make_folders("orders.json")
  io.save("orders.csv", orders_csv)
  var sitting = Sitting("orders.csv")
  sitting.press("s")
  expect sitting.learner.sees("Not saved: {system.FsError.is_folder}")
  expect sitting.title() == "orders.json (unsaved)"
}

test "of two designs from one CSV file that are saved at the same time, one is asked" {
  run_as_written()
  io.save("orders.csv", orders_csv)
  sittings = tasks.map(["cs", "ds"], keys => {
    var sitting = Sitting("orders.csv")
    sitting.press(keys)
    sitting
  })

  [kept] = sittings.filter(it => it.title() == "orders.json") else panic("one should be saved")
  expect saved_design("orders.json") == kept.learner.app.design()
  expect sittings.count(it => it.learner.sees("orders.json already exists")) == 1
}

test "a design that was saved under a name that ends in .csv comes back as it was" {
  io.save("orders.csv", orders_csv)
  var sitting = Sitting("orders.csv")
  sitting.learner.toggle_rule("product → price")
  sitting.press("Sorders.csv\r")
  expect sitting.learner.sees("orders.csv already exists")
  expect io.read_text("orders.csv") == orders_csv
  sitting.press("o")

  var again = Sitting("orders.csv")
  expect again.learner.app.design() == sitting.learner.app.design()
  expect again.title() == "orders.csv"
  again.press("ds")
  expect saved_design("orders.csv") == again.learner.app.design()
}

test "once a design from a CSV file is saved, only a real change marks it unsaved" {
  io.save("orders.csv", orders_csv)
  var sitting = Sitting("orders.csv")
  sitting.press("sc")
  expect sitting.title() == "orders.json (unsaved)"
  sitting.press("d")
  expect sitting.title() == "orders.json"
}
