// The frame around the screens, and the keys that work on all of them.
import extra/term_ui as ui
import ./app { App, Screen }
import ./saving { Outcome, Request }
import ./screens/breaks_screen
import ./screens/connectors_screen
import ./screens/deck_screen
import ./screens/form_dialog
import ./screens/line_screen
import ./screens/save_dialogs
import ./screens/styles { caution, danger, good, muted, plain, reversed }
import ./storage { deck_list_file }

// This runs again after every key, so the state is only changed inside a handler.
pub fn show(edit app: App, save: fn(edit App, Request) -> Outcome) {
  tabs(edit app)
  summary(app)
  match app.screen {
    :line => line_screen.show(edit app)
    :connectors => connectors_screen.show(edit app)
    :breaks => breaks_screen.show(edit app)
    :deck_list => deck_screen.show(app.survey)
  }

  if app.saving.has_doubtful_list {
    ui.text(
      "The saved {deck_list_file} may be for another line. Save to replace it.",
      style: danger,
    )
  }

  if not app.notice.is_empty() { ui.text(app.notice, style: caution) }
  ui.text(keys_of(app.screen), style: muted)
  ui.row(() => {
    ui.label("u/U undo/redo  s save  q quit", style: muted, width: :fill)
    if app.has_unsaved_work() { ui.label("unsaved", style: caution) }
  })

  handle_keys(edit app)
  save_dialogs.handle_keys(edit app, save)
  form_dialog.show(edit app)
  save_dialogs.show(edit app, save)
}

fn handle_keys(edit app: App) {
  ui.intercept_keys(_ => {
    app.notice.clear()
    false
  })

  if ui.is_pressed(:char('u')) { app.undo() }
  if ui.is_pressed(:char('U')) { app.redo() }
}

table keys_of(screen: Screen) -> Str {
  :line       => line_screen.keys
  :connectors => connectors_screen.keys
  :breaks     => breaks_screen.keys
  :deck_list  => deck_screen.keys
}

fn tabs(edit app: App) {
  ui.row(gap: 1, () => {
    for screen in Screen.all {
      ui.label(
        " {screen.key} {screen.title} ",
        style: if screen == app.screen { reversed } else { plain },
      )
      if ui.is_pressed(:char(screen.key)) { app.screen = screen }
    }
  })
}

fn summary(app: App) {
  line = app.survey.line
  count = app.survey.warning_count()
  ui.row(gap: 3, () => {
    ui.label("Water {line.design.water_depth} m")
    ui.label("Top at {line.top_depth(0)} m")
    ui.label("{line.weight_on_seabed()} kg on the seabed", width: :fill)
    ui.label(count.with_noun("warning", "warnings"), style: if count == 0 { good } else { danger })
  })
}
