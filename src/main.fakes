// A fake terminal and disk for the real main, and two ways to use it. Time is simulated, so waiting
// takes no time.
import sockets { FakeSignals }
import system { FakeDisk, FakeEnv, FakeLog, FakeStdin, FakeStdout }
import unix { FakeTerminal }
import ./learner { Learner }

with Env = FakeEnv.new(),
  Fs, Disk, FileInfo, FileControl = FakeDisk.new(),
  Log = FakeLog.new(),
  Signals = FakeSignals.new(),
  Stdin = FakeStdin { input: [], stays_open: true },
  Stdout, Console = FakeStdout.new(),
  Terminal = FakeTerminal.new()

// Runs the program, and types each group of keys a second after the last.
pub fn run_typing(groups: [Str]) -> u8 {
  for at, keys in groups { Stdin.after(1s * (at + 1), keys) }
  main()
}

// The program's state and its way of saving, with a screen that can be read between keys.
pub type Sitting { pub learner: Learner, file: DesignFile }

pub fn Sitting.new(path: Path) -> Sitting {
  State { app, file } = open(path, starts_blank: false)
  var sitting = Sitting { learner: Learner(), file }
  sitting.learner.app = app
  sitting.press("")
  sitting
}

pub fn Sitting.press(edit self, keys: Str) {
  @learner.press_with(keys, (design, request) => save(edit @file, design, request))
}

// The file's name and its mark, from the top line.
pub fn Sitting.title(self) -> Text {
  (_, rest) = @learner.frame.text().lines()[0].cut_text("Your split")
  copy (rest else panic("there's no top line")).trim_prefix("]").trim()
}
