// The forms that open in a folder with no design.
import extra/term_ui as ui
import ../design { Design }
import ../start { Start }
import ./form_dialog
import ./styles { caution }

// Returns the design when its last form is accepted.
pub fn show(edit start: Start, notice: Str) -> Design? {
  ui.text("This folder has no design yet. Give its water depth and anchor. Esc quits.")
  if not notice.is_empty() { ui.text(notice, style: caution) }
  match try form_dialog.ask(edit start.form) {
    :submitted => start.submit_form()
    :canceled => {
      ui.quit()
      none
    }
  }
}
