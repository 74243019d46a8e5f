// The deck list as it would be saved now, which begins with every warning.
import extra/term_ui as ui
import ../deck_list { deck_list }
import ../survey { Survey }

pub const keys = "↑↓ scroll"

pub fn show(survey: Survey) {
  sheet = deck_list(survey)
  rows = sheet.lines()
  ui.scroll_list("deck list", rows.size, at => ui.text(rows[at]))
}
