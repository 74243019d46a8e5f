// The look that the screens share. Color is never the only sign of anything.
import extra/term_ui as ui
import extra/tui { Style }
import ../recovery { Fate }

pub const plain = Style {}
pub const heading = Style { bold: true }
pub const reversed = Style { reverse: true }
pub const muted = Style { dim: true }
pub const good = Style { color: :green }
pub const caution = Style { color: :yellow }
pub const danger = Style { color: :red, bold: true }

pub table fate_style(fate: Fate) -> Style {
  :recovered => good
  :adrift    => caution
  :sunk      => Style { color: :red }
  :anchored  => muted
}

// Lines figures up in columns. One that's too wide pushes the others along, and is never cut short.
pub fn columns(figures: [Text]) -> Text { figures.map(figure => " {figure.pad_start(8)}").join("") }

// A list keeps its last column for a scrollbar, so rows above or below it have to leave that free.
pub fn aligned_with_list(rows: fn()) {
  ui.row(() => {
    ui.column(width: :fill, rows)
    ui.label(" ")
  })
}
