// The keys that save and quit, and the questions that they may bring up.
import extra/term_ui as ui
import ../app { App }
import ../saving { Outcome, Request }
import ../storage { SavedList, deck_list_file }

pub fn handle_keys(edit app: App, save: fn(edit App, Request) -> Outcome) {
  if ui.is_pressed(:char('s')) { carry_out(edit app, Request {}, save) }
  if ui.is_pressed(:char('q')) {
    if app.has_unsaved_work() { app.saving.question = :save_before_quitting } else { ui.quit() }
  }
}

pub fn show(edit app: App, save: fn(edit App, Request) -> Outcome) {
  question = app.saving.question else return
  is_yes = match question {
    :save_before_quitting => ask_to_save(edit app)
    :replace_list(found, _) => ask_to_replace(edit app, found)
  }

  if is_yes { carry_out(edit app, question.request(), save) }
}

fn carry_out(edit app: App, request: Request, save: fn(edit App, Request) -> Outcome) {
  outcome = save(edit app, request)
  app.notice = outcome.notice()
  if outcome is :saved(_) and request.is_quitting { ui.quit() }
}

// Returns true when y is pressed.
fn ask_to_save(edit app: App) -> Bool {
  var is_yes = false
  ui.dialog("quit", "Save before quitting?", () => {
    is_yes = ui.is_pressed(:char('y'), help: "save")
    if ui.is_pressed(:char('n'), help: "discard") { ui.quit() }
    if ui.is_pressed(:escape, help: "go back") { app.saving.question = none }
    ui.key_help()
  })

  is_yes
}

// Returns true when y is pressed.
fn ask_to_replace(edit app: App, found: SavedList) -> Bool {
  var is_yes = false
  ui.dialog("replace", "Replace {deck_list_file}?", () => {
    change = if found is :unreadable(_) { "can't be read, and may have" } else { "has" }
    ui.text(
      "It {change} changed since you opened this folder or last saved. Saving replaces it, with any notes."
    )
    is_yes = ui.is_pressed(:char('y'), help: "replace it")
    if ui.is_pressed(:char('n'), help: "don't save") or ui.is_pressed(:escape) {
      app.saving.question = none
      app.notice = "Not saved. Both files are as they were."
    }

    ui.key_help()
  })

  is_yes
}
