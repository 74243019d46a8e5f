// The connectors and adapters that the line may use.
import extra/term_ui as ui
import ../app { App }
import ../form { Form }
import ../line { Line }
import ./styles { aligned_with_list, columns, heading, muted }

pub const keys = "↑↓ select  a add  e edit  x remove"

pub fn show(edit app: App) {
  survey = app.survey
  listed = survey.line.design.connectors
  counts = times_used(survey.line)
  aligned_with_list(() => {
    ui.column(style: heading, () => row("Connector", "Joins", [
      "Length", "Strength", "Weight", "Used",
    ]))
    ui.column(style: muted, () => row("", "", ["m", "kg", "kg", "times"]))
  })

  if listed.is_empty() {
    ui.text("None is listed, so only like fittings can be joined.")
  }

  app.selected_connector = ui.list("connectors", listed.size, app.selected_connector, at => {
    connector = listed[at]
    figures = ["{connector.length}", "{connector.strength}", "{connector.weight}", "{counts[at]}"]
    row(connector.name, "{connector.one_end} to {connector.other_end}", figures)
  })

  if ui.is_pressed(:char('a')) { app.form = Form.for_new_connector("", "") }
  selected = listed.get(app.selected_connector) else return
  if ui.is_pressed(:char('e')) or ui.is_pressed(:enter) {
    app.form = Form.for_connector(selected, app.selected_connector)
  }

  if ui.is_pressed(:char('x')) or ui.is_pressed(:delete) { app.remove_connector() }
}

// How many joints use each entry.
fn times_used(line: Line) -> List<Int> {
  var counts = List.filled(line.design.connectors.size, 0)
  for section in line.sections {
    if section.joint is :through(_, entry) { counts[entry] += 1 }
  }

  counts
}

fn row(name: Str, ends: Str, figures: [Text]) {
  ui.row(gap: 1, padding: (1, 0), () => {
    ui.label(name, width: :fill)
    ui.label(ends, width: :fill)
    ui.label(columns(figures))
  })
}
