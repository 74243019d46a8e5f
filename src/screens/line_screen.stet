// The line from top to bottom, with the details of the selected part.
import extra/term_ui as ui
import extra/tui { Color, Style }
import ../app { App }
import ../form { Form }
import ../parts { Kind, as_typed }
import ../recovery { remainder }
import ../survey { Survey, part_label }
import ../targets { describe_excess, excess_depth }
import ./styles { aligned_with_list, columns, danger, fate_style, good, heading, muted, plain }

pub const keys = """
  ↑↓ select  K/J move  e edit  c copy  x remove  w water depth  o choose connector
  Add above: f float  r rope  i instrument  l release  a adapter or connector
  t target depth or height  v variable or fixed rope  g fit ropes to targets
  """

const adding_keys: [(Char, Kind); 4] = [
  ('f', :float),
  ('r', :rope),
  ('i', :instrument),
  ('l', :release),
]

const picture_width = 8
const usual_notes_width = 14

table picture(kind: Kind) -> (Str, Color) {
  :float      => ("(O)", :yellow)
  :rope       => (" ┃ ", :usual)
  :instrument => ("[≡]", :cyan)
  :release    => ("╘╦╛", :magenta)
  :anchor     => ("▟█▙", :usual)
}

pub fn show(edit app: App) {
  survey = app.survey
  aligned_with_list(() => {
    header("Part", ["Length", "Depth", "Height", "Tension"], "If it breaks,", heading)
    header("at its lower end", ["m", "m", "m", "peak kg"], "or a warning", muted)
  })

  // If a part's warnings overflow, they're cut short before a notice or the help is.
  ui.column(height: :fill, () => {
    ui.with_size((width, _) => {
      app.selected_part = ui.list("parts", survey.line.sections.size, app.selected_part, at => {
        if at > 0 { joint_row(survey, at) }
        part_row(survey, at, width)
      })
    })

    ui.separator()
    details(survey, app.selected_part)
  })

  handle_keys(edit app)
}

fn handle_keys(edit app: App) {
  if ui.is_pressed(:char('K')) or ui.is_pressed(:up, mods: :shift) { app.move_part_up() }
  if ui.is_pressed(:char('J')) or ui.is_pressed(:down, mods: :shift) { app.move_part_down() }
  if ui.is_pressed(:char('c')) { app.copy_part() }
  if ui.is_pressed(:char('x')) or ui.is_pressed(:delete) { app.remove_part() }
  if ui.is_pressed(:char('t')) { app.open_target_form() }
  if ui.is_pressed(:char('v')) { app.toggle_variable() }
  if ui.is_pressed(:char('o')) { app.choose_next_connector() }
  if ui.is_pressed(:char('g')) { _ = app.fit_ropes() }

  at = app.selected_part
  if ui.is_pressed(:char('w')) { app.form = Form.for_water(app.design().water_depth) }
  if ui.is_pressed(:char('e')) or ui.is_pressed(:enter) {
    app.form = Form.for_part(app.design().parts[at], at)
  }

  if ui.is_pressed(:char('a')) {
    upper: Str = if at > 0 { app.design().parts[at - 1].bottom } else { "" }
    app.form = Form.for_new_connector(upper, app.design().parts[at].top)
  }

  for (key, kind) in adding_keys {
    if ui.is_pressed(:char(key)) {
      app.form = Form.for_new_part(kind, at, app.design().parts[at].top)
    }
  }
}

fn header(name: Str, figures: [Text], notes: Str, style: Style) {
  ui.row(gap: 1, style: style, () => {
    ui.label("", width: :fixed(picture_width))
    ui.label(name, width: :fill)
    ui.label(columns(figures))
    ui.label(notes, width: :fixed(usual_notes_width))
  })
}

fn joint_row(survey: Survey, at: Size) {
  joint = survey.line.sections[at].joint
  tags = hazard_tags(survey, at, is_on_joint: true)
  style = if tags.is_empty() { muted } else { danger }
  (link, name): (Str, Str) = match joint {
    :direct => ("│", "joined directly")
    :through(connector, _) => ("o", connector.name)
    :open => ("?", "no adapter listed")
  }

  // A joint has no depth or height, so this goes in their columns, where no name can crowd it out.
  choice: (Text, Text) = match survey.line.design.choice_at(at) {
    :absent => ("", "")
    :used(_) => ("chosen", "")
    :unused => ("choice", "unused")
  }

  ui.row(gap: 1, () => {
    ui.label("{link} ".pad_start(picture_width), style: style)
    ui.label(name, style: style, width: :fill)
    ui.label(
      columns(["{joint.length()}", choice.0, choice.1, "{survey.line.lift_above(at)}"]),
      style: style,
    )
    if tags.is_empty() {
      fate = remainder(survey.line, at).fate
      ui.label("rest {fate.text}", style: fate_style(fate), width: :fixed(usual_notes_width))
    } else {
      ui.label(tags, style: danger, width: :fixed(usual_notes_width))
    }
  })
}

fn part_row(survey: Survey, at: Size, width: Size) {
  line = survey.line
  part = line.sections[at].part
  tags = hazard_tags(survey, at, is_on_joint: false)
  (shape, color) = picture(part.kind)
  figures = ["{part.length}", "{line.depth(at)}", "{line.height(at)}", "{line.peak_tension(at)}"]
  notes: Text = if part.is_variable { "{tags} variable".trim() } else { tags }
  style = if tags.is_empty() { plain } else { danger }
  layout = make_room(figures, notes, width)
  ui.row(gap: 1, () => {
    ui.label("{at + 1} {shape}".pad_start(picture_width), style: Style { color })
    ui.label(part.name, style: style, width: :fill)
    ui.label(layout.figures)
    ui.text(notes, style: style, width: :fixed(layout.notes_width))
  })
}

// The part's name gets whatever these leave.
type RowLayout { figures: Text, notes_width: Size }

// A long run of marks is never cut short, so the rest of the row gives way in three stages.
fn make_room(figures: [Text], notes: Str, width: Size) -> RowLayout {
  wanted = max(notes.size, usual_notes_width)

  // First the notes take room from the name.
  aligned = columns(figures)
  if wanted <= room_beside(aligned, width) {
    return RowLayout { figures: aligned, notes_width: wanted }
  }

  // Then the figures close up.
  closed_up = figures.join(" ")
  left = room_beside(closed_up, width)
  if wanted <= left { return RowLayout { figures: closed_up, notes_width: wanted } }

  // Then the notes wrap.
  RowLayout { figures: closed_up, notes_width: left }
}

// The widest that the notes can be beside these figures. They always get their usual width.
fn room_beside(figures: Str, width: Size) -> Size {
  taken = picture_width + figures.size + 5  // Three gaps, the scrollbar and one cell of the name.
  max(width - taken, usual_notes_width)
}

fn hazard_tags(survey: Survey, at: Size, is_on_joint: Bool) -> Text {
  hazards = survey.hazards[at].filter(hazard => hazard.is_on_joint == is_on_joint)
  hazards.map(hazard => "!{hazard.tag}").join(" ")
}

fn details(survey: Survey, at: Size) {
  line = survey.line
  part = line.sections[at].part
  ui.label("{part_label(line, at)}: {part.top} on top, {part.bottom} below", style: heading)
  ui.label(
    "This {part.kind.name} weighs {part.weight()} kg in water, and is rated {part.strength} kg."
  )
  if part.given_weight is :quoted(quote) {
    ui.label("It's quoted at {as_typed(quote.kilograms)} kg per {as_typed(quote.meters)} m.")
  }

  depths = "{line.top_depth(at)} to {line.depth(at)} m"
  to_bottom = if part.kind is :anchor { "" } else { " to {line.bottom_tension(at)}" }
  ui.label("Depth {depths}, tension {line.top_tension(at)}{to_bottom} kg.")
  if part.target is some(target) {
    miss = describe_excess(excess_depth(target, line.height(at), line.design.water_depth))
    ui.text("Target {target.measure.name} {target.meters} ± {target.allowance} m. It's {miss}.")
  }

  if line.design.choice_at(at) is :used(entry) {
    connector = line.design.connectors[entry]
    ui.label("Its choice for the joint above: {connector.name}, rated {connector.strength} kg.")
  }

  warnings = survey.warnings_at(at)
  if warnings.is_empty() { ui.label("No warnings for this part.", style: good) }
  for warning in warnings { ui.text(warning, style: danger) }
}
