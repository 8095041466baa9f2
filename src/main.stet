// columns [--blank] [FILE]
//
// Finds which columns of a sample decide which, and shows how to split it.
import cli
import file_changes
import io
import screen_io { ScreenIo }
import system
import tasks
import terminal
import extra/term_ui as ui
import ./app { App, SaveRequest }
import ./checker
import ./csv_file
import ./design { Design }
import ./design_file { DesignFile, SaveResult }
import ./view

// A rule is only confirmed by the two actions that ask for that, or by a file that says it was.
claim never uses Design.confirm except [
  App.toggle_confirmed,
  App.confirm_written,
  design_file.decode,
]

// Saving is the only way that a file is changed.
claim never uses files except [file_changes.snapshot, io.stat, io.is_within, DesignFile.write]

// Finds which columns of a sample decide which, and shows how to split it.
data Options {
  // the design to open or start, design.json by default, or a .csv file to start from
  file: cli.File?,
  blank: Bool,  // start a new design with an empty table, and not the example
}

Options is cli.Cli { file as "FILE" }

type State { app: App, file: DesignFile }

// How long the program has to finish after a signal such as SIGTERM.
const time_to_stop = 5s

fn save(edit file: DesignFile, design: Design, request: SaveRequest) -> SaveResult {
  if request.name is some(name) {
    // She typed the name herself, so it may lead anywhere, as one on the command line may.
    file.save_as(system.any_path(name), design, request.overwrites)
  } else {
    file.save(design, request.overwrites)
  }
}

fn run_view(edit state: State) -> ui.Ending {
  options = ui.Options { ..view.options, redraw_on: checker.has_answer }
  ui.run(edit state, options, (edit draft, edit provider) => with ui.View = edit provider {
    checker.keep_up(edit draft.app)
    view.show(edit draft.app, (design, request) => save(edit draft.file, design, request))
  })
}

// Takes over the terminal, runs the view until it ends, and then puts the terminal back.
fn run_on_screen(edit state: State) -> ui.Ending {
  (ending, received) = terminal.full_screen(time_to_stop, screen => with ScreenIo = screen.io() {
    tasks.cancel_when(() => run_view(edit state), checker.run)
  })

  // If a signal stopped the program, it exits by that signal once main has returned.
  if received is some(signal) { Signals.exit_with_signal(signal) }
  ending
}

fn start_from_csv(contents: [u8], design_name: Str) -> State {
  claim if succeeds { result.app.design() == csv_file.decode(contents) }
  claim if succeeds { result.app.has_unsaved_changes() and result.file.is_new }

  design = csv_file.decode(contents)

  // Only its ending differs from the name on the command line.
  file = DesignFile(system.any_path(design_name))
  State { app: App(design, design_name, is_unsaved: true), file }
}

fn open(path: Path, starts_blank: Bool) -> State {
  claim never uses files except [file_changes.snapshot]

  file = DesignFile.open(path)

  // S saves under any name, so a design has to come back even if its name ends in .csv.
  if csv_file.design_name(path.display()) is some(name) and not file.has_design() {
    return start_from_csv(file.contents(), name)
  }

  design = file.design() else if starts_blank { Design.blank() } else { Design.example() }
  State { app: App(design, path.display()), file }
}

fn main() -> u8 {
  // A file that's refused is never followed by a save.
  claim before DesignFile.write(_, _, _) { open returned _ }

  options = cli.read<Options>("columns") catch e { return cli.report(e) }
  path: Path = options.file?.path() else "design.json"
  var state = open(path, options.blank) catch e {
    return match e {
      io.Error(problem) => io.report(1, "columns: can't read {problem}")
      design_file.Invalid(invalid) => io.report(
        1,
        "columns: {path.display()} isn't a design. {system.unquoted_line(invalid.reason)}",
      )
      csv_file.Invalid(invalid) => io.report(
        1,
        "columns: can't start from {path.display()}. {system.unquoted_line(invalid.reason)}",
      )
    }
  }

  ending = run_on_screen(edit state) catch e {
    return io.report(1, "columns: can't use the terminal: {e}")
  }

  match ending {
    :quit => 0
    :interrupted => 130  // as a shell reports Ctrl-C
  }
}
