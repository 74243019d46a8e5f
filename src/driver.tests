// The keys that tests type, and how they read the screen. A Driver runs the whole interface, with
// no terminal and no files.
import extra/term_ui as ui
import extra/tui
import ./app { App }
import ./deck_list { can_assemble }
import ./design { Design }
import ./model
import ./samples { squeezed }
import ./saving { Outcome, Request, Saving }
import ./view

pub const up = "\x1b[A"
pub const down = "\x1b[B"
pub const escape = "\x1b"
pub const clear_field = "\x15"
pub const delete = "\x1b[3~"
pub const home = "\x1b[H"
pub const end = "\x1b[F"

// These fill in the two forms of a new folder, to give `design_of([])`.
pub const bare_anchor_keys = "1000\r\t1\t5000\t1000\r"

// Opens the selected part's target, and replaces all three of its fields.
pub fn target_keys(depth: Str, height: Str, allowance: Str) -> Text {
  "t{clear_field}{depth}\t{clear_field}{height}\t{clear_field}{allowance}\r"
}

// What a program's output leaves on a terminal of 80 by 24, with one space between its words.
pub fn screen_of(output: [u8]) -> Text {
  var pane = tui.Pane.new(80, 24, 0)
  _ = pane.push(output)
  squeezed(pane.frame(0).text())
}

// A screen with room for the whole of any sketch.
pub const roomy: (Int, Int) = (100, 44)

pub data Driver { app: App, session: ui.Session, screen: Text = "" }

pub fn Driver.new(saved: Design, size: (Int, Int) = (80, 24)) -> Driver {
  var driver = Driver { app: App(saved), session: ui.Session.new(size) }
  driver.press("")
  driver
}

fn pretend_to_save(edit app: App, _request: Request) -> Outcome {
  app.saving = Saving(app.survey, :missing, is_new: false)
  :saved(can_assemble(app.survey.line))
}

pub fn Driver.press(edit self, keys: Str) {
  @session.send_keys(keys)
  frame = @session.render((edit provider) => with ui.View = edit provider {
    view.show(edit @app, pretend_to_save)
  })

  @screen = frame.text()
}

pub fn Driver.press_on(edit self, at: Size, keys: Str) { @press(home + down.repeat(at) + keys) }

// Removes it on the connectors screen, and goes back to the line.
pub fn Driver.remove_connector(edit self, entry: Size) {
  @press("2")
  @press_on(entry, "x1")
}

pub fn Driver.reopened(self) -> Driver { Driver(Design.from_json(@app.design().to_json())) }

pub fn Driver.rows(self) -> List<Text> { @screen.lines().map(row => squeezed(row)) }

// Whether a row of the screen has these words, however they're spaced.
pub fn Driver.shows(self, words: Str) -> Bool { @rows().any(row => row.contains(words)) }

// Whether the screen has this message, which may have wrapped, even beside a scrollbar.
pub fn Driver.says(self, message: Str) -> Bool {
  squeezed(@rows().map(row => row.trim_suffix("┃")).join(" ")).contains(message)
}

pub fn Driver.marked(self, tag: Str) -> List<Size> {
  model.positions(@app.design()).filter(at => @app.survey.hazards[at].any(due => due.tag == tag))
}

pub fn Driver.part_names(self) -> Text { @app.design().parts.map(part => part.name).join(" ") }
