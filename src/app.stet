// The state of the interface, and what the user can do to it. It knows nothing about the screen.
import ./design { Design, Refusal, is_swapped }
import ./fit { describe_fit, differs_only_in_cuts, fit }
import ./form { Form }
import ./saving { Saving }
import ./storage { SavedList }
import ./survey { Survey }

pub type App {
  pub readonly survey: Frozen<Survey>,
  pub screen: Screen = :line,
  pub selected_part: Size = 0,
  pub selected_connector: Size = 0,
  pub selected_break: Size = 0,
  pub notice: Text = "",  // Shown until the next key.
  pub form: Form? = none,
  pub saving: Saving,
  past: List<Version> = [],
  undone: List<Version> = [],
}

pub table Screen | key: Char | title: Str {
  line           | '1'       | "Line"
  connectors     | '2'       | "Connectors"
  breaks         | '3'       | "Breaks"
  deck_list      | '4'       | "Deck list"
}

type Version { design: Frozen<Design>, selected_part: Size }

// `list` is the deck list that was in the folder. A new design is one that wasn't read from there.
pub fn App.new(design: Design, list: SavedList = :missing, is_new: Bool = false) -> App {
  survey = Survey(design)
  App { saving: Saving(survey, list, is_new), survey: Frozen.of(survey) }
}

pub fn App.design(self) -> read Design { @survey.line.design }

pub fn App.has_unsaved_work(self) -> Bool { not @saving.has_saved(@design()) }

fn App.version(self) -> Version {
  Version { design: Frozen.of(@design()), selected_part: @selected_part }
}

// Every edit goes through here, so that it can be undone. Returns false if it's refused.
fn App.change(edit self, apply: fn(edit Design) fails Refusal) -> Bool {
  var changed: Design = @design()
  apply(edit changed) catch refusal {
    @notice = refusal.message
    return false
  }

  if changed != @design() {
    @past.push(@version())
    @undone.clear()
    @survey = Frozen.of(Survey(changed))
  }

  true
}

pub fn App.undo(edit self) {
  earlier = @past.pop() else {
    @notice = "There's nothing to undo."
    return
  }

  @undone.push(@version())
  @restore(earlier)
}

pub fn App.redo(edit self) {
  later = @undone.pop() else {
    @notice = "There's nothing to redo."
    return
  }

  @past.push(@version())
  @restore(later)
}

fn App.restore(edit self, version: Version) {
  @survey = Frozen.of(Survey(version.design.value))
  @selected_part = version.selected_part
}

pub fn App.move_part_up(edit self) {
  spec before = old self
  claim if 0 < before.selected_part < before.design().parts.size - 1 {
    is_swapped(@design(), before.design(), @selected_part)
      and @selected_part == before.selected_part - 1
  } else {
    @design() == before.design() and @selected_part == before.selected_part
  }

  at = @selected_part
  if @change((edit design) => design.move_up(at)) { @selected_part -= 1 }
}

pub fn App.move_part_down(edit self) {
  spec before = old self
  claim if before.selected_part < before.design().parts.size - 2 {
    is_swapped(@design(), before.design(), before.selected_part)
      and @selected_part == before.selected_part + 1
  } else {
    @design() == before.design() and @selected_part == before.selected_part
  }

  at = @selected_part
  if @change((edit design) => design.move_down(at)) { @selected_part += 1 }
}

pub fn App.copy_part(edit self) {
  at = @selected_part
  _ = @change((edit design) => design.copy_part(at))
}

pub fn App.open_target_form(edit self) {
  part = @design().parts[@selected_part]
  if part.kind.takes_target() {
    @form = Form.for_target(part.target, @selected_part)
  } else {
    @notice = Refusal.takes_no_target.message
  }
}

pub fn App.toggle_variable(edit self) {
  at = @selected_part
  _ = @change((edit design) => design.toggle_variable(at))
}

pub fn App.choose_next_connector(edit self) {
  at = @selected_part
  _ = @change((edit design) => design.choose_next_connector(at))
}

pub fn App.remove_part(edit self) {
  at = @selected_part
  _ = @change((edit design) => design.remove_part(at))
}

// Returns false if the fit is refused.
pub fn App.fit_ropes(edit self) -> Bool {
  spec start = old self
  claim if result {
    differs_only_in_cuts(@design(), start.design())
      and every hazards in @survey.hazards { not hazards.has(:off_target) }
  } else {
    identical(self, App { ..start, notice: @notice })
  }

  before = @survey
  fitted = fit(before.line) catch unfit {
    @notice = "Not fitted. {unfit.explain(before.line)}"
    return false
  }

  _ = @change((edit design) => design = fitted)
  @notice = describe_fit(before, @survey)
  true
}

pub fn App.remove_connector(edit self) {
  at = @selected_connector
  name: Text = @design().connectors[at].name
  lost = @design().parts.count(part => part.choice == at)
  _ = @change((edit design) => design.remove_connector(at))
  if lost > 0 {
    @notice = "Removed {name}. {lost.with_noun("choice", "choices")} went with it."
  }
}

// Applies the open form and closes it, unless one of its fields can't be read.
pub fn App.submit_form(edit self) {
  form = @form.take() else panic("a form is open")
  @apply_form(form) catch invalid { @form = Form { ..form, invalid } }
}

fn App.apply_form(edit self, form: Form) {
  match form.subject {
    :new_part(kind, above) => {
      part = form.read_part(kind)
      _ = @change((edit design) => design.insert_above(above, part))
    }
    :part(_, at) => {
      part = form.read_edit_of(@design().parts[at])
      _ = @change((edit design) => design.replace_part(at, part))
    }
    :target(at) => {
      target = form.read_target()
      _ = @change((edit design) => design.set_target(at, target))
    }
    :new_connector => {
      connector = form.read_connector()
      @selected_connector = @design().connectors.size
      _ = @change((edit design) => design.add_connector(connector))
    }
    :connector(at) => {
      connector = form.read_connector()
      _ = @change((edit design) => design.replace_connector(at, connector))
    }
    :water => {
      depth = form.read_length(:water_depth)
      _ = @change((edit design) => design.water_depth = depth)
    }
  }
}
