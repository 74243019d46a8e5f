import ./design { Design }
import ./driver { Driver, target_keys }
import ./model
import ./parts { Connector, Part }
import ./samples {
  adapter, at_depth, at_height, buoy, design_of, drop_link_entry, meter, profiler_at, release,
  shackle, slope, squeezed, wire, wire_at,
}
import ./sketch { Sketch }

test "the sheet lists the warnings, each part and joint in order, and the connectors" {
  design = design_of([buoy, meter, Part { ..release, bottom: "pin" }], [adapter, shackle])
  expect deck_list(Survey(design)) == """
    DECK ASSEMBLY LIST
    Water depth 1000.000 m. Depths and heights are of each part's lower end.
    Beside each connector are the fittings that it joins, the upper one first.

    WARNINGS
    ! #2 Meter stays sunk after a break between #1 and #2.

    ASSEMBLY, TOP TO BOTTOM
         #  Item         Length m   Depth m  Height m
    [ ]  1  Buoy            1.200   997.050     2.950
    [ ]       + Shackle     0.100                      eye to eye
    [ ]  2  Meter           0.750   997.900     2.100  MAY STAY SUNK
    [ ]       + Shackle     0.100                      eye to eye
    [ ]  3  Release         0.900   998.900     1.100
    [ ]       + Adapter     0.100                      pin to eye
    [ ]  4  Anchor          1.000  1000.000     0.000

    CONNECTORS NEEDED
    2 x  Shackle  eye to eye  rated 2000.00 kg
    1 x  Adapter  eye to pin  rated 2000.00 kg

    """
}

test "the sheet ends with the targets and the ropes to cut" {
  design = design_of([
    Part { ..buoy, target: at_depth(100, 1) },
    Part { ..wire, is_variable: true },
    Part { ..release, target: at_height(1.25, 0.5) },
  ])
  expect deck_list(Survey(design)).ends_with("""
    CONNECTORS NEEDED
    None.

    TARGETS, TOP TO BOTTOM
    #  Item     Given as  Target m  Allowance m  Actual m
    1  Buoy     depth      100.000        1.000   498.100
    3  Release  height       1.250        0.500     1.000

    ROPES TO CUT, TOP TO BOTTOM
         #  Rope  Cut to m
    [ ]  2  Wire   500.000

    """)
}

test "a sound line that needs no connectors says so" {
  sheet = deck_list(Survey(design_of([buoy, release], [adapter])))
  expect sheet.contains("No warnings.") and sheet.count("+ join directly") == 2
  expect sheet.ends_with("CONNECTORS NEEDED\nNone.\n")
}

test "a line with an open joint gets no assembly steps" {
  design = design_of([buoy, Part { ..release, bottom: "pin" }], [shackle])
  expect deck_list(Survey(design)) == """
    NOT READY TO ASSEMBLE
    List an adapter for each open joint.

    WARNINGS
    ! No adapter is listed from pin to eye, above #3 Anchor.

    """
}

test "nor does it get the targets or the ropes to cut, but it has every warning" {
  var driver = Driver(slope())
  driver.press_on(profiler_at, target_keys("100", "", "1"))
  driver.press_on(wire_at, "v")
  driver.remove_connector(drop_link_entry)
  expect deck_list(driver.app.survey) == """
    NOT READY TO ASSEMBLE
    List an adapter for each open joint.

    WARNINGS
    ! #2 Current profiler is 32.398 m too deep for its target depth of 100.000 m.
    ! #7 Sediment trap stays sunk after a break between #6 and #7.
    ! No adapter is listed from hook to eye 16, above #9 Anchor chain.

    """
}

test "two connectors with one name can be told apart in the steps" {
  small = Connector { ..shackle, strength: 400, one_end: "small eye", other_end: "small eye" }
  design = design_of(
    [Part { ..buoy, bottom: "small eye" }, Part { ..release, top: "small eye" }],
    [shackle, small],
  )
  steps = deck_list(Survey(design)).lines().filter(row => row.contains("+ Shackle"))
  expect steps.size == 2 and steps[0] != steps[1]
}

test "two connectors with one name and the same fittings are told apart by their figures" {
  lighter = Connector { ..adapter, weight: 0.5, one_end: "pin", other_end: "eye" }
  design =
    design_of([buoy, Part { ..release, top: "pin", bottom: "pin", choice: 1 }], [adapter, lighter])
  rows = deck_list(Survey(design)).lines().map(row => squeezed(row))
  expect rows.filter(row => row.contains("Adapter")) == [
    "[ ] + Adapter 0.100 eye to pin, rated 2000.00 kg, 0.100 m long, weighs 0.50 kg",
    "[ ] + Adapter 0.100 pin to eye, rated 2000.00 kg, 0.100 m long, weighs 1.00 kg",
    "1 x Adapter pin to eye rated 2000.00 kg, 0.100 m long, weighs 0.50 kg",
    "1 x Adapter eye to pin rated 2000.00 kg, 0.100 m long, weighs 1.00 kg",
  ]
}

test "identical entries are one kind of connector, whichever is chosen" {
  chosen = design_of([buoy, Part { ..release, choice: 1 }], [shackle, shackle])
  expect deck_list(Survey(chosen)) == deck_list(Survey(design_of([buoy, release], [shackle])))
}

test "an adapter that's listed both ways round has the same step, and each entry is counted" {
  turned = Connector { ..adapter, one_end: "pin", other_end: "eye" }
  parts = [buoy, Part { ..meter, top: "pin" }, Part { ..release, top: "pin", choice: 1 }]
  rows = deck_list(Survey(design_of(parts, [adapter, turned]))).lines().map(row => squeezed(row))
  figures = "rated 2000.00 kg, 0.100 m long, weighs 1.00 kg"
  expect rows.filter(row => row.contains("Adapter")) == [
    "[ ] + Adapter 0.100 eye to pin, {figures}",
    "[ ] + Adapter 0.100 eye to pin, {figures}",
    "1 x Adapter eye to pin {figures}",
    "1 x Adapter pin to eye {figures}",
  ]
}

test "steps that read alike take the same connector, the same way up" (sketch: Sketch) {
  var design = Sketch { ..sketch, has_every_adapter: true }.design()
  for entry in 0..design.connectors.size {
    design.replace_connector(entry, Connector {
      ..design.connectors[entry],
      name: "Link",
      length: 1,
    })
  }

  steps = deck_list(Survey(design)).lines().filter(row => row.contains("+ Link"))
  fitted = model.positions(design).filter_map(at => {
    // Which of a connector's ends was typed first makes no difference to the hardware.
    connector = try model.connector_above(design, at)
    ends = [connector.one_end, connector.other_end].sorted()
    (Connector { ..connector, one_end: ends[0], other_end: ends[1] }, design.parts[at].top)
  })

  expect steps.size == fitted.size
  for at, step in steps {
    expect fitted[steps.find(step) else panic("it's there")] == fitted[at]
  }
}

// Another listed connector could be taken for this one. An adapter that the line uses from two
// entries, one each way round, has its figures too.
fn needs_figures(design: Design, connector: Connector) -> Bool {
  used = model.positions(design).filter_map(at => model.connector_above(design, at))
  design.connectors.any(other => {
    ends = (other.one_end, other.other_end)
    is_alike = other.name == connector.name
      and (ends == (connector.one_end, connector.other_end)
        or ends == (connector.other_end, connector.one_end))
    differs = other.length != connector.length
      or other.strength != connector.strength
      or other.weight != connector.weight
    is_alike and (differs or (other != connector and used.has(other)))
  })
}

fn expected_figures(connector: Connector) -> Text {
  "rated {connector.strength} kg, {connector.length} m long, weighs {connector.weight} kg"
}

fn expected_steps(design: Design) -> List<Text> {
  var rows: List<Text> = ["ASSEMBLY, TOP TO BOTTOM", "# Item Length m Depth m Height m"]
  for at, part in design.parts {
    if model.connector_above(design, at) is some(connector) {
      fittings = "{design.parts[at - 1].bottom} to {part.top}"
      figures: Text = if needs_figures(design, connector) {
        ", {expected_figures(connector)}"
      } else {
        ""
      }

      rows.push("[ ] + {connector.name} {connector.length} {fittings}{figures}")
    } else if at > 0 {
      rows.push("[ ] + join directly")
    }

    height = model.height(design, at)
    mark = if model.is_marked(design, at) { " MAY STAY SUNK" } else { "" }
    rows.push("[ ] {at + 1} {part.name} {part.length} {design.water_depth - height} {height}{mark}")
  }

  rows
}

fn expected_connectors(design: Design) -> List<Text> {
  used = model.positions(design).filter_map(at => model.connector_above(design, at))
  var rows: List<Text> = ["CONNECTORS NEEDED"]
  for connector in used {
    count = used.count(other => other == connector)
    ends = "{connector.one_end} to {connector.other_end}"
    figures = if needs_figures(design, connector) {
      expected_figures(connector)
    } else {
      "rated {connector.strength} kg"
    }

    rows.push_unique("{count} x {connector.name} {ends} {figures}")
  }

  if used.is_empty() { rows.push("None.") }
  rows
}

fn expected_targets(design: Design) -> List<Text> {
  var rows: List<Text> = ["TARGETS, TOP TO BOTTOM", "# Item Given as Target m Allowance m Actual m"]
  for at, part in design.parts {
    target = part.target else continue
    height = model.height(design, at)
    figures = "{target.meters} {target.allowance}"
    rows.push(match target.measure {
      :depth => "{at + 1} {part.name} depth {figures} {design.water_depth - height}"
      :height => "{at + 1} {part.name} height {figures} {height}"
    })
  }

  rows
}

fn expected_cuts(design: Design) -> List<Text> {
  var rows: List<Text> = ["ROPES TO CUT, TOP TO BOTTOM", "# Rope Cut to m"]
  for at in model.positions(design).filter(at => design.parts[at].is_variable) {
    rows.push("[ ] {at + 1} {design.parts[at].name} {design.parts[at].length}")
  }

  rows
}

fn check_sheet(design: Design) {
  survey = Survey(design)
  paragraphs =
    deck_list(survey).split_text("\n\n").map(text => text.lines().map(row => squeezed(row)))

  // Which warnings are due is proved. This checks that each is printed, in order.
  var warnings: List<Text> = ["WARNINGS"]
  for at, hazards in survey.hazards {
    for hazard in hazards { warnings.push("! {hazard.explain(survey.line, at)}") }
  }

  if warnings.size == 1 { warnings = ["No warnings."] }
  if model.positions(design).any(at => model.is_open_above(design, at)) {
    expect paragraphs
      == [["NOT READY TO ASSEMBLE", "List an adapter for each open joint."], warnings]
  } else {
    expect paragraphs[0][1].starts_with("Water depth {design.water_depth} m.")
    tables = [expected_targets(design), expected_cuts(design)].filter(rows => rows.size > 2)
    expect paragraphs[1..]
      == [warnings, expected_steps(design), expected_connectors(design)] + tables
  }
}

test "any line's sheet agrees with the model, row for row" (sketch: Sketch) {
  check_sheet(sketch.design())
}

// A second entry for a listed connector, which differs in one way at most.
type Difference = nothing | length | strength | weight | name | fitting
data Twin { of: u8, difference: Difference, is_turned: Bool }

fn with_twins(sketch: Sketch, twins: [Twin]) -> Design {
  var design = Sketch { ..sketch, has_every_adapter: true }.design()
  for twin in twins {
    var connector: Connector = design.connectors[twin.of % design.connectors.size]
    match twin.difference {
      :nothing => {}
      :length => connector.length += 0.001
      :strength => connector.strength += 0.01
      :weight => connector.weight += 0.01
      :name => connector.name = "{connector.name}b"
      :fitting => connector.other_end = "ring"
    }

    if twin.is_turned { swap(edit connector.one_end, edit connector.other_end) }
    design.add_connector(connector)
  }

  design
}

test "so does one whose connectors are listed more than once" (sketch: Sketch, twins: [Twin; 6]) {
  check_sheet(with_twins(sketch, twins))
}

test "choosing other hardware for a joint always changes its step" (
  sketch: Sketch,
  twins: [Twin; 6],
) {
  var design = with_twins(sketch, twins)
  for at in model.positions(design) {
    var figures_by_step = Map<Text, Text>()
    for entry in model.entries_that_fit(design, at) {
      design.replace_part(at, Part { ..design.parts[at], choice: entry })
      steps = deck_list(Survey(design)).lines().filter(row => row.contains("  + "))
      figures = expected_figures(design.connectors[entry])
      expect figures_by_step.get_or_insert(squeezed(steps[at - 1]), figures) == figures
    }
  }
}
