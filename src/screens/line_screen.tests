import ../app { App }
import ../design { Design }
import ../driver { Driver, clear_field, down, end, roomy, target_keys, up }
import ../model
import ../parts { Connector, Name, Part }
import ../samples {
  adapter, at_depth, buoy, design_of, meter, old_rope_json, profiler_at, release, shackle, slope,
  spheres, trap_at, variable_wire, wire, wire_at,
}
import ../sketch { Sketch }

test "each part shows its figures, and each joint what a break would leave" {
  driver = Driver(design_of([buoy, spheres, meter, release], [shackle]))
  expect driver.shows("1 (O) Buoy 1.200 992.950 7.050 300.00")
  expect driver.shows("o Shackle 0.100 300.00 rest rises")
  expect driver.shows("o Shackle 0.100 419.00 rest sinks")
  expect driver.shows("3 [≡] Meter 0.750 997.900 2.100 418.00 !SUNK")
  expect driver.screen.count("!SUNK") == 1
}

test "unlike fittings are drawn apart" {
  driver = Driver(design_of([buoy, Part { ..release, top: "pin" }], [shackle]))
  expect driver.shows("? no adapter listed 0.000 300.00 !OPEN")
}

test "the list scrolls, and the details follow the selection" {
  var driver = Driver(slope())
  driver.press(down)
  expect driver.shows("This instrument weighs 45.00 kg in water, and is rated 3500.00 kg.")
  driver.press(end)
  expect driver.shows("10 ▟█▙ Railway wheels")
  driver.press(up.repeat(3))
  expect driver.shows("#7 Sediment trap stays sunk after a break between #6 and #7.")
}

test "a very wide figure is shown whole" {
  driver = Driver(design_of([
    Part { ..buoy, given_weight: :whole(-10_000_000) },
    Part { ..wire, length: 100_000 },
  ]))
  expect driver.shows("-99001.000 100001.000 10000000.00")
}

test "a part with many marks shows them all" {
  var design = design_of([buoy])
  design.replace_part(1, Part { ..design.parts[1], strength: 100, given_weight: :whole(100) })
  design.water_depth = 0
  expect Driver(design).shows("Anchor 1.000 0.000 0.000 300.00 !WEAK !DRY !LIFTS !STUCK")
}

test "marks that don't fit beside wide figures go on below them" {
  rope = Part { ..wire, length: 100_000, strength: 1, is_variable: true, choice: 0 }
  driver = Driver(design_of([buoy, rope, Part { ..wire, length: 10_000 }], [adapter]))
  expect driver.rows()[6..8]
    == ["2 ┃ … 100000.000 -9001.000 10001.000 300.00 !WEAK !SLACK !DRY !UNUSED", "variable"]
}

// The selected part has every warning that it can have, and a fit has just been refused.
fn crowded_screen(name: Name, choice: Size?) -> Driver {
  unusable = Connector { ..shackle, one_end: "hook" }
  troubled = Part { ..meter, name, strength: 1, top: "pin", target: at_depth(100, 1), choice }
  var design =
    design_of([buoy, Part { ..troubled, given_weight: :whole(400) }, variable_wire], [unusable])
  design.water_depth = 10
  var driver = Driver(design)
  driver.app = App(design, list: :unreadable(none))  // The screen doubts such a deck list.
  driver.press(down + "g")
  driver
}

test "all of a part's marks and warnings fit at 80 by 24, beside a refusal" {
  (choice, last_mark): (Size?, Str) = each((none, ""), (0, " !UNUSED"))
  driver = crowded_screen("Current profiler", choice)
  expect driver.shows("0.750 -491.000 501.000 300.00 !SUNK !WEAK !SLACK !DRY !OFF{last_mark}")
  expect driver.app.survey.warnings_at(1).all(warning => driver.says(warning))
}

test "a long name doesn't crowd out the target, a refusal or the help" {
  driver = crowded_screen("Acoustic Doppler current profiler, 75 kHz, serial 24601", each(none, 0))
  expect driver.shows("Target depth 100.000 ± 1.000 m. It's 591.000 m too shallow.")
  expect driver.says(driver.app.notice)
  expect driver.shows("t target depth or height v variable or fixed rope g fit ropes to targets")
}

test "moving the trap above the backup floats clears its mark, and moving it back restores it" {
  var driver = Driver(slope())
  driver.press_on(trap_at, each("K", "\x1b[1;2A"))
  expect driver.shows("6 [≡] Sediment trap 1.640 1084.824 15.176 208.25")
  expect driver.shows("0 warnings") and not driver.shows("!SUNK")
  driver.press(each("J", "\x1b[1;2B"))
  expect driver.app.design() == slope() and driver.shows("!SUNK")
}

test "a part can be copied or removed" {
  var driver = Driver(design_of([buoy, meter, release]))
  driver.press("c{down}{down}x")
  expect driver.part_names() == "Buoy Buoy Release Anchor"
}

test "a refusal is explained until the next key" {
  var driver = Driver(slope())
  driver.press(end + each("K", "J", "c", "x"))
  expect driver.shows("stays at the bottom") and driver.app.design() == slope()
  driver.press(up)
  expect not driver.shows("stays at the bottom")
}

test "figures end in the same column as their heading" {
  rows = Driver(slope()).screen.lines().map(row => Text(row))
  expect rows[2].cut_text("Length").0.size == rows[4].cut_text(" 1.200").0.size
}

fn expected_joint_row(design: Design, at: Size) -> Text {
  tension = model.tension_below(design, at - 1)
  rest =
    model.pieces(design, at).first_where(piece => piece.first == at) else panic("it broke here")
  choice = match design.parts[at].choice {
    none => ""
    some(entry) => if model.entry_above(design, at) == entry { " chosen" } else { " choice unused" }
  }

  if model.is_open_above(design, at) { return "? no adapter listed 0.000{choice} {tension} !OPEN" }
  connector = model.connector_above(design, at)
    else return "│ joined directly 0.000{choice} {tension} rest {rest.fate.text}"

  note: Text = if tension > connector.strength { "!WEAK" } else { "rest {rest.fate.text}" }
  "o {connector.name} {connector.length}{choice} {tension} {note}"
}

fn expected_part_row(design: Design, at: Size) -> Text {
  part = design.parts[at]
  height = model.height(design, at)
  depth = design.water_depth - height
  below = model.tension_below(design, at)
  peak = max(below, below + model.part_weight(part))
  is_anchor = part.kind is :anchor
  marks: [(Str, Bool); 9] = [
    (" !SUNK", model.is_marked(design, at)),
    (" !WEAK", peak > part.strength),
    (" !SLACK", not is_anchor and below <= (model.connector_above(design, at + 1)?.weight else 0)),
    (" !DRY", depth < part.length),
    (" !LIFTS", is_anchor and below >= 0),
    (" !STUCK", is_anchor and design.parts.all(other => other.kind is not :release)),
    (" !OFF", model.is_off(design, at)),
    (" !UNUSED", part.choice is some(entry) and model.entry_above(design, at) != entry),
    (" variable", part.is_variable),
  ]
  due = marks.filter(mark => mark.1).map(mark => mark.0).join("")
  "{at + 1} {picture(part.kind).0.trim()} {part.name} {part.length} {depth} {height} {peak}{due}"
}

test "any line is drawn with the model's figures and marks" (sketch: Sketch) {
  design = sketch.design()
  rows = Driver(design, roomy).rows()[4..]
  for at in 0..design.parts.size {
    if at > 0 { expect rows[2 * at - 1] == expected_joint_row(design, at) }
    expect rows[2 * at] == expected_part_row(design, at)
  }
}

test "the summary and any part's details have the model's figures" (sketch: Sketch, presses: u8) {
  design = sketch.design()
  at = Int(presses) % design.parts.size
  var driver = Driver(design, roomy)
  driver.press_on(at, "")

  top = design.water_depth - model.height(design, 0) - design.parts[0].length
  on_seabed = -model.tension_below(design, design.parts.size - 1)
  expect driver.shows("Water {design.water_depth} m Top at {top} m {on_seabed} kg on the seabed")

  part = design.parts[at]
  depth = design.water_depth - model.height(design, at)
  below = model.tension_below(design, at)
  to_bottom = if part.kind is :anchor { "" } else { " to {below}" }
  expect driver.shows(
    "Depth {depth - part.length} to {depth} m, tension {below + model.part_weight(part)}{to_bottom} kg."
  )
  expect driver.shows("weighs {model.part_weight(part)} kg in water")
  expect driver.shows("quoted at") == (part.given_weight is :quoted(_))
  expect driver.shows("{part.name} stays sunk") == model.is_marked(design, at)
  expect driver.shows("for its target") == model.is_off(design, at)
  if part.choice is some(entry) {
    chosen = design.connectors[entry]
    is_used = model.entry_above(design, at) == entry
    expect driver.shows(
      "Its choice for the joint above: {chosen.name}, rated {chosen.strength} kg."
    ) == is_used
    expect driver.shows("#{at + 1} {part.name}'s choice of {chosen.name}") == not is_used
  } else {
    expect not driver.shows("Its choice") and not driver.shows("choice of")
  }

  if part.target is some(target) and model.too_deep_by(design, at) is some(distance) {
    side = if distance > 0 { "deep" } else { "shallow" }
    miss: Text = if distance == 0 { "exactly on target" } else { "{distance.abs()} m too {side}" }
    expect driver.shows(
      "{target.measure.name} {target.meters} ± {target.allowance} m. It's {miss}."
    )
  } else {
    expect not driver.shows("Target")
  }
}

test "a wire that's ten times as long weighs ten times as much, and sinks the line" {
  var driver = Driver(slope(), roomy)
  driver.press_on(trap_at, "Kw{clear_field}4250\r")
  driver.press_on(wire_at, "e\t{clear_field}3500\r")
  expect driver.shows("This rope weighs 455.00 kg in water")
  expect driver.shows("It's quoted at 45.5 kg per 350 m.")
  expect driver.shows("o Shackle 12 0.048 -181.85")
  expect driver.shows("10 warnings") and driver.screen.count("!SUNK") == 3

  driver.press("u")
  expect driver.shows("Wire rope 350.000") and driver.shows("This rope weighs 45.50 kg in water")
  expect driver.shows(" 0 warnings")
}

test "the profiler is marked once it's a millimeter beyond its allowance" {
  var driver = Driver(slope())
  driver.press_on(profiler_at, target_keys("131.148", "", "1"))
  expect driver.shows("Target depth 131.148 ± 1.000 m. It's 1.000 m too deep.")
  expect driver.shows("1 warning") and not driver.shows("!OFF")

  driver.press(target_keys("131.147", "", "1"))
  expect driver.shows("Current profiler 1.500 132.148 967.852 319.45 !OFF")
  expect driver.shows("Target depth 131.147 ± 1.000 m. It's 1.001 m too deep.")
  expect driver.shows("2 warnings")

  driver.press(target_keys("", "", ""))
  expect driver.app.design() == slope() and not driver.shows("!OFF")
}

test "v makes a rope variable, which is saved, and another v fixes it" {
  var driver = Driver(slope())
  driver.press_on(wire_at, "v")
  expect driver.shows("Wire rope 350.000 482.338 617.662 273.15 variable")
  expect driver.reopened().app.design().parts[wire_at].is_variable
  driver.press("v")
  expect driver.app.design() == slope() and not driver.shows("273.15 variable")
}

test "an old rope with no quote can't be variable" {
  var driver = Driver(Design.from_json(old_rope_json(0, 3)))
  driver.press("v")
  expect driver.shows("until it has a quote") and not driver.app.has_unsaved_work()
}
