import ../driver { Driver, clear_field, delete, down, end, escape }
import ../model
import ../parts { Connector, Part }
import ../samples {
  adapter, buoy, design_of, drop_link_entry, profiler_at, release, shackle, slope, top_float_at,
}
import ../sketch { Sketch }

test "each connector shows how often it's used" {
  var driver = Driver(slope())
  driver.press("2")
  expect driver.shows("Shackle 16 eye 16 to eye 16 0.060 3250.00 0.55 4")
  expect driver.shows("Drop link hook to eye 16 0.250 5000.00 1.80 1")
}

test "a connector that's listed twice is counted once" {
  var driver = Driver(design_of([buoy, release], [shackle, shackle]))
  driver.press("2")
  expect driver.rows()[4..6]
    == ["Shackle eye to eye 0.100 2000.00 1.00 2", "Shackle eye to eye 0.100 2000.00 1.00 0"]
}

test "of two identical entries, the second is counted where it's chosen" {
  var driver = Driver(design_of([buoy, Part { ..release, choice: 1 }], [shackle, shackle]))
  driver.press("2")
  expect driver.rows()[4..6] == List.filled(2, Text("Shackle eye to eye 0.100 2000.00 1.00 1"))
}

test "any line's counts agree with the model" (sketch: Sketch) {
  design = sketch.design()
  for entry, count in times_used(Line(design)) {
    expect count == model.positions(design).count(at => model.entry_above(design, at) == entry)
  }
}

test "an adapter can be listed from the open joint that needs it" {
  var driver = Driver(design_of([buoy, Part { ..release, top: "pin" }]))
  driver.press("{down}aAdapter\t0.1\t2000\t1\r")
  expect driver.app.design().connectors == [adapter] and not driver.shows("!OPEN")
}

test "removing an adapter opens its joint" {
  var driver = Driver(slope())
  driver.remove_connector(drop_link_entry)
  driver.press(end)
  expect driver.screen.count("!OPEN") == 1
}

test "Delete removes a part or a connector, and Enter edits a connector" {
  var driver = Driver(slope())
  driver.press_on(profiler_at, delete)
  expect driver.shows("Top at 130.948 m 538.65 kg on the seabed")

  driver.press("u2\r")
  expect driver.shows("Edit a connector") and driver.shows("Name Shackle 12")
  driver.press(escape)
  driver.press_on(drop_link_entry, delete)
  expect driver.shows("Top at 129.638 m") and driver.shows("2 warnings")
  expect not driver.shows("choice")
}

test "a on the line offers the fittings of the joint above, and Esc is no step of undo" {
  var driver = Driver(slope())
  for (at, upper) in [(top_float_at, "│"), (profiler_at, "eye 16 │")] {
    driver.press_on(at, "a")
    expect driver.shows("List a connector")
    expect driver.shows("One end fits {upper}") and driver.shows("Other end fits eye 16 │")
    driver.press(escape)
    driver.press("u")
    expect driver.shows("There's nothing to undo.")
  }
}

test "a connector can be added and edited, but can't float" {
  var driver = Driver(design_of([], [shackle]))
  driver.press("2aAdapter\t0.1\t2000\t-1\teye\tpin\r")
  expect driver.shows(`Check "Weight in water, kg"`)
  driver.press("{down.repeat(4)}{clear_field}1\re II\r")
  expect driver.app.design().connectors == [shackle, Connector { ..adapter, name: "Adapter II" }]
}

test "with no connectors, there's nothing to edit or remove" {
  var driver = Driver(design_of([]))
  driver.press("2ex")
  expect driver.shows("None is listed") and driver.app.form is none
}

// Only a design file that was written by hand, or by another program, has spaces like these.
test "changing a connector's length leaves fittings that end in a space as they are" {
  padded = Connector { ..shackle, one_end: "eye ", other_end: "eye " }
  var driver =
    Driver(design_of([Part { ..buoy, bottom: "eye " }, Part { ..release, top: "eye " }], [padded]))
  driver.press("2e\t{clear_field}0.2\r1")
  expect driver.rows()[5].starts_with("o Shackle 0.200")
}

test "an adapter that's listed from an open joint fits it, even if a fitting ends in a space" {
  var driver = Driver(design_of([buoy, Part { ..release, top: "pin " }]))
  driver.press("{down}aAdapter\t0.1\t2000\t1\r")
  expect not driver.shows("!OPEN")
}
