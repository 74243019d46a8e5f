// The dialog in which a form is filled in.
import extra/term_ui as ui
import ../app { App }
import ../form { Form }
import ./styles { danger, muted, plain }

pub type Answer = submitted | canceled

pub fn show(edit app: App) {
  edit form = app.form else return
  answer = ask(edit form) else return
  match answer {
    :submitted => app.submit_form()
    :canceled => app.form = none
  }
}

// Returns none until Enter or Esc is pressed.
pub fn ask(edit form: Form) -> Answer? {
  var is_submitted = false, is_canceled = false
  ui.dialog("form", form.title(), width: :fixed(66), () => {
    is_submitted = fields(edit form)
    is_canceled = ui.is_pressed(:escape)
    ui.label("Tab/↑↓ next field  Enter accept  Esc cancel", style: muted)
  })

  if is_submitted { :submitted } else if is_canceled { :canceled } else { none }
}

// Returns true when Enter is pressed.
fn fields(edit form: Form) -> Bool {
  order = form.texts.keys()
  var is_submitted = false
  for field in order {
    ui.row(() => {
      style = if form.invalid?.field == field { danger } else { plain }
      ui.label(field.label, style: style, width: :fixed(22))
      if ui.text_input(field.name, edit form.texts[field]) { is_submitted = true }
    })
  }

  ui.separator()
  if order.find_where(field => ui.has_focus(field.name)) is some(at) {
    ui.column(
      height: :fixed(2),
      () => ui.text("{order[at].label}: {order[at].hint}.", style: muted),
    )
    if ui.is_pressed(:up) { ui.focus(order[(at - 1).floor_mod(order.size)].name) }
    if ui.is_pressed(:down) { ui.focus(order[(at + 1) % order.size].name) }
  }

  if form.invalid is some(invalid) { ui.text(invalid.message(), style: danger) }

  is_submitted
}
