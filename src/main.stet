// mooring FOLDER
//
// Designs the mooring line that's kept in FOLDER.
import cli
import io
import screen_io { ScreenIo }
import terminal
import extra/term_ui as ui
import ./app { App }
import ./design { Design }
import ./saving
import ./screens/start_screen
import ./start { Start }
import ./storage { SavedList }
import ./view

// Designs a mooring line. FOLDER holds its design.json and its deck-list.txt.
data Options { folder: cli.File }

Options is cli.Cli { folder as "FOLDER" }

// What was in the folder when it was opened, besides a design.
type Opening { list: SavedList, notice: Text }

type Stage = starting(Start) | designing(App)

// How long the program has to finish after a signal such as SIGTERM.
const time_to_stop = 5s

// Returns an empty text if no work has been set aside.
fn describe_set_aside(folder: Path) -> Text {
  names = storage.list_set_aside(folder) catch e {
    return "Can't look for work that was set aside: {e}"
  }

  match names {
    [] => ""
    [name] => "Work was set aside in {name}."
    [.., name] => "Work was set aside in {names.size} files. The highest-numbered is {name}."
  }
}

fn begin_designing(design: Design, opening: Opening, is_new: Bool) -> Stage {
  var app = App(design, opening.list, is_new)
  app.notice = opening.notice
  :designing(app)
}

fn show(folder: Path, opening: Opening, edit stage: Stage) {
  match edit stage {
    :starting(start) => if start_screen.show(edit start, opening.notice) is some(design) {
      stage = begin_designing(design, opening, is_new: true)
    }
    :designing(app) => view.show(
      edit app,
      (edit current, request) => current.saving.save(folder, current.survey, request),
    )
  }
}

// Takes over the terminal, runs the view until it ends, and then puts the terminal back.
fn run_on_screen(folder: Path, opening: Opening, edit stage: Stage) -> ui.Ending {
  (ending, received) = terminal.full_screen(time_to_stop, screen => with ScreenIo = screen.io() {
    ui.run(edit stage, (edit draft, edit provider) => with ui.View = edit provider {
      show(folder, opening, edit draft)
    })
  })

  // If a signal stopped the program, it exits by that signal once main has returned.
  if received is some(signal) { Signals.exit_with_signal(signal) }
  ending
}

fn main() -> u8 {
  options = cli.read<Options>("mooring") catch e { return cli.report(e) }
  folder = options.folder.path()
  saved = storage.load(folder) catch e {
    return io.report(1, "mooring: can't read the design: {e}")
  }

  opening = Opening { list: storage.read_list(folder), notice: describe_set_aside(folder) }
  var stage: Stage = if saved is some(design) {
    begin_designing(design, opening, is_new: false)
  } else {
    :starting(Start())
  }

  ending = run_on_screen(folder, opening, edit stage) catch e {
    return io.report(1, "mooring: can't use the terminal: {e}")
  }

  if ending is :quit { return 0 }
  if stage is :designing(app) and app.has_unsaved_work() {
    io.print_error("mooring: interrupted. {saving.set_aside(folder, app.design())}")
  }

  130  // This is how a shell reports Ctrl-C.
}
