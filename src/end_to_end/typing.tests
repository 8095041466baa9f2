// Typing where it matters when the keys arrive, or when the rules are checked.
import io
import tasks
import ../design { Design }
import ../design_file { saved_design }
import ../learner { backspace, down, escape, right }
import ../main { Sitting, run_typing }
import ../samples

with main

test "Alt and a key doesn't drop what she's typing, or delete its row" {
  run_as_written()
  expect run_typing(["{right}\r Lovelace", "\x1bd", "\x1bb", "X\r", "sq", "\x03\x03"]) == 0
  var expected = Design.example()
  expected.set_cell(0, 1, "Ada XLovelace")
  expect saved_design() == expected
}

test "Esc and a key a quarter of a second later are two keys" {
  run_as_written()
  undoes = each(true, false)
  Stdin.after(1s, "{right}\rx{escape}")
  Stdin.after(1250ms, "d")
  Stdin.after(2s, if undoes { "usq" } else { "sq" })
  var expected = Design.example()
  if not undoes { expected.remove_row(0) }
  expect run_typing([]) == 0 and saved_design() == expected
}

test "in a large sample, the rules catch up with her last key by themselves" {
  run_as_written()
  io.save("design.json", design_file.encode(samples.price_list(1001)))

  // The second cell gets the same text as the first had.
  Stdin.after(1s, "{right}\r{backspace}x{escape}")
  Stdin.after(1100ms, "{down}{down}{backspace}x")
  _ = tasks.all(
    () => run_typing([]),
    () => {
      _ = tasks.sleep(2s)
      expect Stdout.out.contains("Now rows 3 and 4 break product → price.")
      Stdin.after(1s, "\x03d")
    },
  )
}

test "in a large sample, keys that arrive together change every copy as one step" {
  io.save("design.json", design_file.encode(samples.price_list(1001)))
  var sitting = Sitting("design.json")
  sitting.press("{right}e.50\r")
  expect sitting.learner.app.design().rows[..3].map(row => row[1]) == ["0.50", "0.50", "1"]
  expect sitting.learner.sees("Sample: 500 repeats") and sitting.learner.sees("Changed 2 cells.")
  expect not sitting.learner.app.review().findings.any(it => it.is_broken())

  sitting.press("u")
  expect sitting.learner.app.design() == samples.price_list(1001)
  expect sitting.title() == "design.json"
}

test "in a large sample, what she saves has all that she typed, however she leaves the cell" {
  run_as_written()
  var expected = samples.price_list(1001)
  io.save("design.json", design_file.encode(expected))
  finish = each("\rsq", "{down}sq", "\t\rsq", "\x03s")
  expect run_typing(["\r, blue{finish}"]) == 0
  expected.set_cell(0, 0, "P0, blue")
  expect saved_design() == expected
}
