import ./model
import ./parts { Quote, Weight }
import ./samples {
  at_depth, buoy, design_of, meter, old_rope_json, release, shackle, slope, swivel, wire,
}
import ./sketch { Sketch }

fn Design.names(self) -> Text { @parts.map(part => part.name).join(" ") }

test "parts can be added, moved, replaced and removed" {
  var design = design_of([buoy, release])
  design.insert_above(1, meter)
  expect design.names() == "Buoy Meter Release Anchor"
  design.move_up(1)
  expect design.names() == "Meter Buoy Release Anchor"
  design.move_down(1)
  expect design.names() == "Meter Release Buoy Anchor"
  design.replace_part(2, wire)
  design.remove_part(0)
  expect design.names() == "Release Wire Anchor"
}

test "an edit that would displace the anchor is refused, and changes nothing" {
  var design = design_of([buoy, release])
  anchor = design.parts[2]
  expect design.move_up(2) fails :anchor_stays
  expect design.move_down(each(1, 2)) fails :anchor_stays
  expect design.remove_part(2) fails :anchor_stays
  expect design.replace_part(2, wire) fails :anchor_stays
  expect design.replace_part(0, anchor) fails :anchor_stays
  expect design.insert_above(0, anchor) fails :anchor_stays
  expect design == design_of([buoy, release])
}

test "the top part can't go higher" {
  var design = design_of([buoy, release])
  expect design.move_up(0) fails :already_at_top
}

test "a design reads back as it was written" (drawn: List<Part>, connectors: List<Connector>) {
  above_anchor = drawn.filter(part => part.kind is not :anchor).map(part => {
    entry = part.choice else return part
    Part { ..part, choice: if connectors.is_empty() { none } else { entry % connectors.size } }
  })

  design = design_of(above_anchor, connectors)
  expect Design.from_json(design.to_json()) == design
}

test "the example can be read" { expect slope().parts.size == 10 }

test "a file that breaks a rule is refused" {
  (good, bad) = each(
    (`"anchor"`, `"rope"`),
    (`"float"`, `"anchor"`),
    ("1.200", "-1.2"),
    ("1.200", "1.2004"),
    ("1.200", "100001"),
    (`"weight": 1.00`, `"weight": -1`),
    (`"whole": -300.00`, `"quoted": {"kilograms": -300, "meters": 1.2}`),
    ("Buoy", `\u001b[2J`),
    (`"parts"`, `"ship": "Dana", "parts"`),
  )
  damaged = design_of([buoy, release], [shackle]).to_json().replace(good, bad)
  expect Design.from_json(damaged) fails json.Error { .. }
}

test "a rope from an old file weighs what it did, and is quoted for its own length" (
  length: Length,
  weight: Weight,
) {
  rope = Design.from_json(old_rope_json(length, weight)).parts[0]
  expect rope.length == length and rope.weight() == weight
  if length > 0 {
    expect rope.given_weight == :quoted(Quote { kilograms: weight, meters: length })
  }
}

const wire_weight = `"weight":{"quoted":{"kilograms":60.00,"meters":500.000}}`

test "a file is refused if a rope's weight is out of range, isn't quoted or is given twice" {
  bad = each(
    `"weight":{"quoted":{"kilograms":20000.01,"meters":1}}`,
    `"weight":{"quoted":{"kilograms":-20000.01,"meters":1}}`,
    `"weight":{"quoted":{"kilograms":60,"meters":0}}`,
    `"weight":{"whole":60}`,
    `"weight":{"whole":61,"quoted":{"kilograms":60,"meters":500}}`,
    `"weight":{"quoted":{"kilograms":60,"meters":500},"whole":61}`,
    `"weight":{"quoted":{"kilograms":60,"kilograms":61,"meters":500}}`,
    `"weight":61,` + wire_weight,
    `"weight":{"quoted":{"kilograms":61,"meters":500}},` + wire_weight,
  )
  damaged = json.encode(design_of([wire])).replace(wire_weight, bad)
  expect Design.from_json(damaged) fails json.Error { .. }
}

test "an old file that gives a rope two weights is refused too" {
  damaged = old_rope_json(500, 60).replace(`"weight": 60.00`, `"weight": 60, "weight": 61`)
  expect Design.from_json(damaged) fails json.Error { .. }
}

test "a rope's weight follows a length that's been changed in the file" {
  edited = design_of([wire]).to_json().replace(`"length": 500.000`, `"length": 5000`)
  expect Design.from_json(edited).parts[0].weight() == 600
}

test "a rope or an anchor is refused a target" {
  var design = design_of([wire])
  expect design.set_target(each(0, 1), at_depth(100, 1)) fails :takes_no_target
  expect design == design_of([wire])
}

test "a file is refused if a target is incomplete, out of range or on the wrong kind of part" {
  (kind, target) = each(
    ("rope", `{"measure":"depth","meters":100,"allowance":1}`),
    ("anchor", `{"measure":"depth","meters":100,"allowance":1}`),
    ("float", `{"measure":"depth","meters":100}`),
    ("float", `{"meters":100,"allowance":1}`),
    ("float", `{"measure":"depth","measure":"height","meters":100,"allowance":1}`),
    ("float", `{"measure":"depth","meters":100,"allowance":-1}`),
    ("float", `{"measure":"depth","meters":100000.001,"allowance":1}`),
  )
  saved = json.encode(design_of([buoy, wire]))
  good = saved.replace(`"float"`, `"float","target":{"measure":"depth","meters":100,"allowance":1}`)
  expect Design.from_json(good).parts[0].target == at_depth(100, 1)
  damaged = saved.replace("\"{kind}\"", "\"{kind}\",\"target\":{target}")
  expect Design.from_json(damaged) fails json.Error { .. }
}

test "a file is refused if a variable part isn't a quoted rope" {
  saved = json.encode(each(design_of([buoy]), Design.from_json(old_rope_json(0, 3))))
  (above, some(below)) = saved.cut_text(`"is_variable":false`) else panic("it's written")
  expect Design.from_json(above + `"is_variable":true` + below) fails json.Error { .. }
}

test "a file from before there were targets opens with none, and with every rope fixed" {
  saved = json.encode(slope()).replace(`,"is_variable":false`, "")
  expect saved.contains(`"stet_version":2`) and not saved.contains("variable")
  expect Design.from_json(saved) == slope()
  expect slope().parts.all(part => part.target is none and not part.is_variable)
}

test "a choice stays on its entry as others are removed, even identical ones, and goes with it" {
  chosen = [Part { ..meter, choice: 1 }, Part { ..release, choice: 2 }]
  var design = design_of([buoy] + chosen, [swivel, swivel, shackle])
  (removed, choices): (Size, List<Size?>) =
    each((0, [none, 0, 1, none]), (1, [none, none, 1, none]), (2, [none, 1, none, none]))
  design.remove_connector(removed)
  expect design.parts.map(part => part.choice) == choices
}

test "a file is refused if a choice isn't of a listed connector" {
  saved = json.encode(design_of([buoy, Part { ..release, choice: 1 }], [shackle, swivel]))
  expect Design.from_json(saved).parts[1].choice == 1
  damaged = saved.replace(`"choice":1`, `"choice":` + each("2", "-1", "0.5", `"Swivel"`))
  expect Design.from_json(damaged) fails json.Error { .. }
}

test "a file from before there were choices opens with none" {
  expect slope().parts.all(part => part.choice is none)
}

test "on any line, choosing goes once through the connectors that fit" (sketch: Sketch, drawn: u8) {
  var design = sketch.design()
  at = Int(drawn) % design.parts.size
  entries = model.entries_that_fit(design, at)

  // A choice that's unused is cleared first, even where nothing fits.
  if design.parts[at].choice is some(entry) and not entries.has(entry) {
    design.choose_next_connector(at)
    expect design.parts[at].choice is none
  }

  if entries.is_empty() {
    expect design.choose_next_connector(at) fails :no_joint_above | :nothing_fits
    return
  }

  present = entries.find_where(entry => design.parts[at].choice == entry)
  for entry in entries[(present else -1) + 1..] {
    design.choose_next_connector(at)
    expect design.parts[at].choice == entry
  }

  design.choose_next_connector(at)
  expect design.parts[at].choice is none
}
