// A break at every joint, and what would become of each piece.
import extra/term_ui as ui
import extra/tui { Style }
import ../app { App }
import ../line { Line }
import ../recovery { Piece, lost_instruments, max_pieces, no_cut, pieces, remainder }
import ../survey { part_label }
import ./styles { aligned_with_list, columns, danger, fate_style, good, heading, muted, plain }

pub const keys = "↑↓ choose a break"

pub fn show(edit app: App) {
  survey = app.survey
  line = survey.line
  aligned_with_list(() => {
    row("Break, and then release", ["The rest", "Its lift", "Sunk"], heading)
    row("", ["", "kg", "instr."], muted)
  })

  app.selected_break = ui.list("breaks", line.sections.size, app.selected_break, broken => {
    place = if broken == no_cut { "No break" } else { "Above {part_label(line, broken)}" }
    rest = remainder(line, broken)
    lost = lost_instruments(line, broken).size
    row(place, [rest.fate.text, "{rest.lift}", "{lost}"], if lost > 0 { danger } else { plain })
  })

  ui.separator()
  aligned_with_list(() => outcome(line, app.selected_break))
}

fn row(place: Str, figures: [Text], style: Style) {
  ui.row(padding: (1, 0), style: style, () => {
    ui.label(place, width: :fill)
    ui.label(columns(figures))
  })
}

fn outcome(line: Line, broken: Size) {
  ui.column(height: :fixed(max_pieces), () => {
    for piece in pieces(line, broken) {
      row(span(line, piece), [piece.fate.text, "{piece.lift}", ""], fate_style(piece.fate))
    }
  })

  lost = lost_instruments(line, broken).map(at => part_label(line, at))
  ui.column(height: :fixed(2), padding: (1, 0), () => {
    if lost.is_empty() { return ui.text("No instrument stays sunk.", style: good) }
    ui.text("Stays sunk: {lost.join(", ")}", style: danger)
  })
}

fn span(line: Line, piece: Piece) -> Text {
  first = part_label(line, piece.first)
  if piece.end == piece.first + 1 { first } else { "{first} to {part_label(line, piece.end - 1)}" }
}
