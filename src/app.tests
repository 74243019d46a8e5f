// Runs generated edits through the keys, beside a plain list of every version of the design.
import ./driver { Driver, clear_field, down, escape, home, target_keys, up }
import ./model { rope_weight }
import ./parts { Connector, Length, Part, Weight }
import ./samples {
  adapter, at_depth, at_height, buoy, design_of, meter, old_rope_json, release, shackle, wire,
}

type Action =
  | select_above
  | select_below
  | move_up
  | move_down
  | duplicate
  | remove
  | add_rope
  | rename
  | set_depth
  | set_height
  | remove_target
  | toggle_variable
  | choose
  | set_water
  | add_connector
  | rename_first_connector
  | remove_first_connector
  | undo
  | redo
  | save

type Actions = List<Action> where it.size <= 30

data Draft { parts: List<Part>, connectors: List<Connector>, water_depth: Length }

// Each version has the part that's selected on coming back to it.
data Model { versions: List<(Draft, Int)>, current: Size = 0, saved: Draft }

fn draft_of(design: Design) -> Draft {
  Draft { parts: design.parts, connectors: design.connectors, water_depth: design.water_depth }
}

fn keys_for(action: Action, step: Size) -> Text {
  match action {
    :select_above => up
    :select_below => down
    :move_up => "K"
    :move_down => "J"
    :duplicate => "c"
    :remove => "x"
    :add_rope => "rWire\t500\t2000\t60\t500\r"
    :rename => "e{clear_field}Part {step}\r"
    :set_depth => target_keys("{step}", "", "1")
    :set_height => target_keys("", "{step}", "0.5")
    :remove_target => target_keys("", "", "")
    :toggle_variable => "v"
    :choose => "o"
    :set_water => "w{clear_field}{step}\r"
    :add_connector => "2aShackle {step}\t0.1\t2000\t1\teye\teye\r1"
    :rename_first_connector => "2{home}e{clear_field}Ring {step}\r1"
    :remove_first_connector => "2{home}x1"
    :undo => "u"
    :redo => "U"
    :save => "s"
  }
}

fn Model.apply(edit self, action: Action, step: Size) {
  (before, at) = @versions[@current]
  anchor = before.parts.size - 1
  var draft: Draft = before, selected: Int = at
  match action {
    :select_above => selected = max(at - 1, 0)
    :select_below => selected = min(at + 1, anchor)
    :move_up => if 0 < at < anchor {
      selected -= 1
      draft.parts.swap(at, selected)
    }
    :move_down => if at + 1 < anchor {
      selected += 1
      draft.parts.swap(at, selected)
    }
    :duplicate => if at < anchor {
      draft.parts.insert(at, Part {
        ..before.parts[at],
        target: none,
        is_variable: false,
        choice: none,
      })
    }
    :remove => if at < anchor { draft.parts.remove(at) }
    :add_rope => draft.parts.insert(at, wire)
    :rename => draft.parts[at].name = "Part {step}"
    :set_depth => draft.parts[at].target = at_depth(Length(step), 1)
    :set_height => draft.parts[at].target = at_height(Length(step), 0.5)
    :remove_target => draft.parts[at].target = none
    :toggle_variable => if before.parts[at].kind is :rope {
      draft.parts[at].is_variable = not before.parts[at].is_variable
    }
    :choose => if at == 0 {
      draft.parts[at].choice = none
    } else {
      // Every part here has eyes at both ends.
      after: Int = before.parts[at].choice else -1
      entries: List<Size> = List.filled_by(before.connectors.size, entry => entry)
      draft.parts[at].choice =
        entries.find_where(entry => entry > after and before.connectors[entry].other_end == "eye")
    }
    :set_water => draft.water_depth = Length(step)
    :add_connector => draft.connectors.push(Connector { ..shackle, name: "Shackle {step}" })
    :rename_first_connector => if edit draft.connectors.first() is some(first) {
      first.name = "Ring {step}"
    }
    :remove_first_connector => if not draft.connectors.is_empty() {
      draft.connectors.remove(0)
      for edit part in draft.parts {
        if part.choice is some(entry) { part.choice = Size.of(entry - 1) }
      }
    }
    :undo => return @go_to(@current - 1)
    :redo => return @go_to(@current + 1)
    :save => @saved = before
  }

  if draft != before {
    @current += 1
    @versions.truncate(@current)
    @versions.push((draft, selected))
  }

  @versions[@current].1 = selected
}

fn Model.go_to(edit self, version: Int) {
  if 0 <= version < @versions.size { @current = version }
}

fn check_actions(actions: [Action]) {
  design =
    design_of([buoy, meter, release], [shackle, adapter, Connector { ..shackle, name: "Spare" }])
  var driver = Driver(design)
  var model = Model { versions: [(draft_of(design), 0)], saved: draft_of(design) }
  for step, action in actions {
    // With no connector to edit, no form would open, and the name would be typed as commands.
    if action is :rename_first_connector and driver.app.design().connectors.is_empty() { continue }
    kind = driver.app.design().parts[driver.app.selected_part].kind
    if action is :set_depth | :set_height | :remove_target and kind is :rope | :anchor {
      driver.press("t")
      expect driver.app.form is none and driver.shows("can have a target")
    } else {
      driver.press(keys_for(action, step))
      model.apply(action, step)
    }

    (draft, selected) = model.versions[model.current]
    expect draft_of(driver.app.design()) == draft
    expect driver.app.selected_part == selected
    expect driver.shows("unsaved") == (draft != model.saved)
  }
}

test "edits, undo and redo agree with a plain list of versions" (actions: Actions) {
  set_time_limit(120s)
  check_actions(actions)
}

// With so few actions to choose from, long runs of undo and redo are common.
type HistoryAction = Action where it is :set_water | :undo | :redo

test "a long history agrees with that list too" (actions: [HistoryAction; 24]) {
  set_time_limit(120s)
  check_actions(actions.map(action => action))
}

test "a rope stays variable when it's edited or moved, but its copy is fixed" {
  check_actions([:add_rope, :toggle_variable, :rename, :move_down, :duplicate, :undo, :redo])
}

test "a choice follows its part and its connector, and undo brings it back" {
  check_actions([
    :select_below,
    :choose,
    :choose,
    :rename,
    :move_up,
    :choose,
    :move_down,
    :duplicate,
    :choose,
    :rename_first_connector,
    :add_connector,
    :remove_first_connector,
    :undo,
    :redo,
    :choose,
  ])
}

test "an edit forgets all that was undone" {
  check_actions([:duplicate, :move_down, :undo, :undo, :remove, :redo])
}

type RopeStep = resize(Length) | duplicate | move_down | undo | redo | reopen
type RopeSteps = List<RopeStep> where it.size <= 10
type SomeLength = Length where it > 0

test "however a rope came by its length, it weighs what that much of it should" (
  first_length: SomeLength,
  first_weight: Weight,
  steps: RopeSteps,
) {
  set_time_limit(120s)
  var driver = Driver(Design.from_json(old_rope_json(first_length, first_weight)))
  for step in steps {
    match step {
      :resize(length) => {
        driver.press("e\t{clear_field}{length}\r")
        is_too_heavy = rope_weight(first_weight, first_length, length).abs() > 10_000_000
        expect (driver.app.form is not none) == is_too_heavy
        if is_too_heavy {
          driver.press(escape)
        } else {
          expect driver.app.design().parts[driver.app.selected_part].length == length
        }
      }
      :duplicate => driver.press("c")
      :move_down => driver.press("J")
      :undo => driver.press("u")
      :redo => driver.press("U")
      :reopen => driver = driver.reopened()
    }

    ropes = driver.app.design().parts.filter(part => part.kind is :rope)
    weight = ropes.sum(rope => rope_weight(first_weight, first_length, rope.length))
    expect driver.app.survey.line.weight_on_seabed() == weight + 1000
  }
}
