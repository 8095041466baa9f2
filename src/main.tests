// These tests run the real main on a fake terminal. Time is simulated, so waiting takes no time.
import sockets { FakeSignals }
import system { FakeDisk, FakeEnv, FakeLog, FakeStdin, FakeStdout }
import tasks
import unix { FakeTerminal }

with Env = FakeEnv.new(),
  Fs, Disk, FileInfo, FileControl = FakeDisk.new(),
  Log = FakeLog.new(),
  Signals = FakeSignals.new(),
  Stdin = FakeStdin { input: [], stays_open: true },
  Stdout, Console = FakeStdout.new(),
  Terminal = FakeTerminal.new()

test "q quits, and the terminal is put back" {
  // If the q were lost, the program would rightly keep running.
  run_as_written()
  Stdin.after(2s, "q")
  expect main() == 0 and Terminal.mode is :normal
  expect Stdout.out.contains("customer")
}

test "Ctrl-C isn't a success" {
  run_as_written()
  Stdin.after(1s, "\x03")
  expect main() == 130
}

test "the terminal is put back after SIGTERM" {
  run_as_written()  // If the signal were lost, the program would rightly keep running.
  Signals.after(1s, :term)
  _ = main()
  expect Terminal.mode is :normal and Signals.exit_signal == :term
}

test "it says so if there's no terminal" {
  Terminal.attached = false
  expect main() == 1 and Log.lines.any(line => line.contains("can't use the terminal"))
}

fn saved_design(path: Path = "design.json") -> Design? { DesignFile.open(path).design() }

// Runs the program, and types each group of keys a second after the last.
fn run_typing(groups: [Str]) -> u8 {
  for at, keys in groups { Stdin.after(1s * (at + 1), keys) }
  main()
}

test "a saved design is there the next time" {
  run_as_written()
  expect run_typing(["\rx\r\t\r3p", "s", "q"]) == 0
  first = saved_design() else panic("it wasn't saved")
  expect first.rows[0][0] == "1001x" and first.confirmed.size == 1 and first.split.size == 2

  expect run_typing(["c", "q", "s"]) == 0
  var expected = copy first
  expected.repeat_row(0)
  expect saved_design() == expected
}

test "a new design can start blank, in a file that's named" {
  run_as_written()
  Env.arguments = ["--blank", "mine.json"]
  expect run_typing(["sq"]) == 0 and saved_design("mine.json") == Design.blank()
}

test "unsaved changes are only dropped after a question" {
  run_as_written()
  (keys, answer, exit_code) = each(("dq", "d", 0), ("\rx\x03", "\x03", 130))
  expect run_typing([keys, answer]) == u8(exit_code)
  expect Stdout.out.contains("aren't saved") and saved_design() is none
}

test "a failed save says so, and doesn't quit" {
  run_as_written()
  Fs.free_bytes = 0
  expect run_typing(["dq", "s", "q", "\x03"]) == 130
  expect Stdout.out.contains("Not saved") and saved_design() is none
}

test "a failed save says why, though the file has a long path" {
  run_as_written()
  Env.arguments = ["Documents/courses/database-design/second-week/exercises/orders.json"]
  expect run_typing(["s", "q"]) == 0
  expect Stdout.out.contains("no such file or folder")
}

test "whatever stops a save, and however long the name, the screen says why" {
  run_as_written()
  name = "n".repeat(each(1, 40, 80, 200))
  reason = each(system.FsError.missing, system.FsError.full)
  Env.arguments = [if reason is :missing { "nowhere/{name}" } else { name }]
  if reason is :full { Fs.free_bytes = 0 }
  expect run_typing(["s", "q"]) == 0 and Stdout.out.contains("{reason}")
}

test "a file that changes meanwhile is only overwritten after a question" {
  run_as_written()
  overwrites = each(true, false)
  _ = tasks.all(
    () => run_typing(["s", if overwrites { "o" } else { "\x1b" }, "q"]),
    () => {
      _ = tasks.sleep(500ms)
      io.save("design.json", design_file.encode(Design.blank()))
    },
  )
  expect saved_design() == if overwrites { Design.example() } else { Design.blank() }
}

test "saving on the way out asks too, and doesn't quit until she has answered" {
  run_as_written()
  overwrites = each(true, false)
  _ = tasks.all(
    () => run_typing(["dq", "s"] + if overwrites { ["o", "q"] } else { ["\x1b", "qd"] }),
    () => {
      _ = tasks.sleep(500ms)
      io.save("design.json", design_file.encode(Design.blank()))
    },
  )

  var edited = Design.example()
  edited.remove_row(0)
  expect Stdout.out.contains("Something else has changed")
  expect saved_design() == if overwrites { edited } else { Design.blank() }
}

test "a file that isn't a design is left alone" {
  Fs.files["design.json"] = copy "shopping list".bytes
  expect run_typing(["sq"]) == 1 and Fs.files["design.json"] == "shopping list"
}
