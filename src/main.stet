// mooring FOLDER
//
// Designs the mooring line that's kept in FOLDER.
import cli
import io
import screen_io { ScreenIo }
import terminal
import extra/term_ui as ui
import ./app { App }
import ./deck_list { can_assemble }
import ./screens/start_screen
import ./start { Start }
import ./storage { ChangedElsewhere, ListChanged, SavedList, deck_list_file, design_file }
import ./view

// Designs a mooring line. FOLDER holds its design.json and its deck-list.txt.
data Options { folder: cli.File }

Options is cli.Cli { folder as "FOLDER" }

// What was in the folder when it was opened, besides a design.
type Opening { list: SavedList, notice: Text }

type Stage = starting(Start) | designing(App)

// How long the program has to finish after a signal such as SIGTERM.
const time_to_stop = 5s

// Tells the user how it went, and returns true if both files were saved. `agreed` is a changed deck
// list that they've just said to replace.
fn save(folder: Path, edit app: App, agreed: SavedList? = none) -> Bool {
  var known_lists = copy app.known_lists
  if agreed is some(list) { known_lists.push(list) }
  expected = app.maybe_saved + [app.design()]
  known_after = storage.save(folder, app.survey, expected, known_lists) catch e {
    app.notice = match e {
      ChangedElsewhere(_) => "Someone else has changed {design_file}. {set_aside(folder, app)}"
      io.Error(problem) => "Not saved: {problem}"
      ListChanged(changed) => {
        app.changed_list = changed.found
        if agreed is not none {
          app.notice = "Not saved: {deck_list_file} has changed again."
        }

        return false
      }
    }

    app.fail_save()
    return false
  }

  app.finish_save(known_after)
  app.notice = if can_assemble(app.survey.line) {
    "Saved {design_file} and {deck_list_file}."
  } else {
    "Saved {design_file}. A joint is open, so {deck_list_file} says not to assemble it."
  }

  true
}

// Keeps work that mustn't replace the saved design, and returns a sentence that says where it is.
fn set_aside(folder: Path, app: App) -> Text {
  name = storage.set_aside(folder, app.design()) catch e { return "Your work wasn't saved: {e}" }
  "Your work is in {name}."
}

// Returns an empty text if no work has been set aside.
fn describe_set_aside(folder: Path) -> Text {
  names = storage.list_set_aside(folder) catch e {
    return "Can't look for work that was set aside: {e}"
  }

  match names {
    [] => ""
    [name] => "Work was set aside in {name}."
    [.., name] => "Work was set aside in {names.size} files. The highest-numbered is {name}."
  }
}

fn begin_designing(take app: App, opening: Opening) -> Stage {
  app.open_with_list(opening.list)
  app.notice = opening.notice
  :designing(app)
}

fn show(folder: Path, opening: Opening, edit stage: Stage) {
  match edit stage {
    :starting(start) => if start_screen.show(edit start, opening.notice) is some(design) {
      stage = begin_designing(App.unsaved(design), opening)
    }
    :designing(app) =>
      view.show(edit app, (edit current, agreed) => save(folder, edit current, agreed))
  }
}

// Takes over the terminal, runs the view until it ends, and then puts the terminal back.
fn run_on_screen(folder: Path, opening: Opening, edit stage: Stage) -> ui.Ending {
  (ending, received) = terminal.full_screen(time_to_stop, screen => with ScreenIo = screen.io() {
    ui.run(edit stage, (edit draft, edit provider) => with ui.View = edit provider {
      show(folder, opening, edit draft)
    })
  })

  // If a signal stopped the program, it exits by that signal once main has returned.
  if received is some(signal) { Signals.exit_with_signal(signal) }
  ending
}

fn main() -> u8 {
  options = cli.read<Options>("mooring") catch e { return cli.report(e) }
  folder = options.folder.path()
  saved = storage.load(folder) catch e {
    return io.report(1, "mooring: can't read the design: {e}")
  }

  opening = Opening { list: storage.read_list(folder), notice: describe_set_aside(folder) }
  var stage: Stage = if saved is some(design) {
    begin_designing(App(design), opening)
  } else {
    :starting(Start())
  }

  ending = run_on_screen(folder, opening, edit stage) catch e {
    return io.report(1, "mooring: can't use the terminal: {e}")
  }

  if ending is :quit { return 0 }
  if stage is :designing(app) and app.has_unsaved_work() {
    io.print_error("mooring: interrupted. {set_aside(folder, app)}")
  }

  130  // This is how a shell reports Ctrl-C.
}
