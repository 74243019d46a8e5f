// The frame around the screens, and the keys that work on all of them.
import extra/term_ui as ui
import ./app { App, Screen }
import ./screens/breaks_screen
import ./screens/connectors_screen
import ./screens/deck_screen
import ./screens/form_dialog
import ./screens/line_screen
import ./screens/styles { caution, danger, good, muted, plain, reversed }
import ./storage { SavedList, deck_list_file }

// This runs again after every key, so the state is only changed inside a handler.
pub fn show(edit app: App, save: fn(edit App, SavedList?) -> Bool) {
  tabs(edit app)
  summary(app)
  match app.screen {
    :line => line_screen.show(edit app)
    :connectors => connectors_screen.show(edit app)
    :breaks => breaks_screen.show(edit app)
    :deck_list => deck_screen.show(app.survey)
  }

  if app.has_doubtful_list {
    ui.text(
      "The saved {deck_list_file} may be for another line. Save to replace it.",
      style: danger,
    )
  }

  if not app.notice.is_empty() { ui.text(app.notice, style: caution) }
  ui.text(keys_of(app.screen), style: muted)
  ui.row(() => {
    ui.label("u/U undo/redo  s save  q quit", style: muted, width: :fill)
    if app.has_unsaved_work() { ui.label("unsaved", style: caution) }
  })

  handle_keys(edit app, save)
  form_dialog.show(edit app)
  if app.changed_list is not none {
    replace_dialog(edit app, save)
  } else if app.is_confirming_quit {
    quit_dialog(edit app, save)
  }
}

fn handle_keys(edit app: App, save: fn(edit App, SavedList?) -> Bool) {
  ui.intercept_keys(_ => {
    app.notice.clear()
    false
  })

  if ui.is_pressed(:char('u')) { app.undo() }
  if ui.is_pressed(:char('U')) { app.redo() }
  if ui.is_pressed(:char('s')) { _ = save(edit app, none) }
  if ui.is_pressed(:char('q')) {
    if app.has_unsaved_work() { app.is_confirming_quit = true } else { ui.quit() }
  }
}

fn quit_dialog(edit app: App, save: fn(edit App, SavedList?) -> Bool) {
  ui.dialog("quit", "Save before quitting?", () => {
    if ui.is_pressed(:char('y'), help: "save") { save_from_dialog(edit app, save) }
    if ui.is_pressed(:char('n'), help: "discard") { ui.quit() }
    if ui.is_pressed(:escape, help: "go back") { app.is_confirming_quit = false }
    ui.key_help()
  })
}

fn replace_dialog(edit app: App, save: fn(edit App, SavedList?) -> Bool) {
  ui.dialog("replace", "Replace {deck_list_file}?", () => {
    change = if app.changed_list is some(:unreadable(_)) {
      "can't be read, and may have"
    } else {
      "has"
    }

    ui.text(
      "It {change} changed since you opened this folder or last saved. Saving replaces it, with any notes."
    )
    if ui.is_pressed(:char('y'), help: "replace it") { save_from_dialog(edit app, save) }
    if ui.is_pressed(:char('n'), help: "don't save") or ui.is_pressed(:escape) {
      app.changed_list = none
      app.is_confirming_quit = false
      app.notice = "Not saved. Both files are as they were."
    }

    ui.key_help()
  })
}

// A quit goes ahead if its save worked, and waits if that has a question to ask.
fn save_from_dialog(edit app: App, save: fn(edit App, SavedList?) -> Bool) {
  agreed = app.changed_list.take()
  if save(edit app, agreed) and app.is_confirming_quit { ui.quit() }
  if app.changed_list is none { app.is_confirming_quit = false }
}

table keys_of(screen: Screen) -> Str {
  :line       => line_screen.keys
  :connectors => connectors_screen.keys
  :breaks     => breaks_screen.keys
  :deck_list  => deck_screen.keys
}

fn tabs(edit app: App) {
  ui.row(gap: 1, () => {
    for screen in Screen.all {
      ui.label(
        " {screen.key} {screen.title} ",
        style: if screen == app.screen { reversed } else { plain },
      )
      if ui.is_pressed(:char(screen.key)) { app.screen = screen }
    }
  })
}

fn summary(app: App) {
  line = app.survey.line
  count = app.survey.warning_count()
  ui.row(gap: 3, () => {
    ui.label("Water {line.design.water_depth} m")
    ui.label("Top at {line.top_depth(0)} m")
    ui.label("{line.weight_on_seabed()} kg on the seabed", width: :fill)
    ui.label(count.with_noun("warning", "warnings"), style: if count == 0 { good } else { danger })
  })
}
