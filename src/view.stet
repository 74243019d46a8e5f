// The frame around the screens, and the keys that work on all of them.
import extra/term_ui as ui
import ./app { App }
import ./screens/line_screen
import ./screens/styles { danger, good }

// This runs again after every key, so the state is only changed inside a handler.
pub fn show(edit app: App) {
  summary(app)
  line_screen.show(edit app)
  if ui.is_pressed(:char('q'), help: "quit") { ui.quit() }
  ui.key_help()
}

fn summary(app: App) {
  line = app.survey.line
  count = app.survey.hazards.sum(hazards => hazards.size)
  ui.row(gap: 3, () => {
    ui.label("Water {line.design.water_depth} m")
    ui.label("Top at {line.top_depth(0)} m")
    ui.label("{line.weight_on_seabed()} kg on the seabed", width: :fill)
    ui.label(count.with_noun("warning", "warnings"), style: if count == 0 { good } else { danger })
  })
}
