// The frame around the screens, and the keys that work on all of them.
import extra/term_ui as ui
import ./app { App }
import ./screens/line_screen
import ./screens/styles { caution, danger, good, muted }

// This runs again after every key, so the state is only changed inside a handler.
pub fn show(edit app: App) {
  summary(app)
  line_screen.show(edit app)
  if not app.notice.is_empty() { ui.text(app.notice, style: caution) }
  ui.label(line_screen.keys, style: muted)
  ui.label("u/U undo/redo  q quit", style: muted)
  handle_keys(edit app)
}

fn handle_keys(edit app: App) {
  ui.intercept_keys(_ => {
    app.notice.clear()
    false
  })

  if ui.is_pressed(:char('u')) { app.undo() }
  if ui.is_pressed(:char('U')) { app.redo() }
  if ui.is_pressed(:char('q')) { ui.quit() }
}

fn summary(app: App) {
  line = app.survey.line
  count = app.survey.hazards.sum(hazards => hazards.size)
  ui.row(gap: 3, () => {
    ui.label("Water {line.design.water_depth} m")
    ui.label("Top at {line.top_depth(0)} m")
    ui.label("{line.weight_on_seabed()} kg on the seabed", width: :fill)
    ui.label(count.with_noun("warning", "warnings"), style: if count == 0 { good } else { danger })
  })
}
