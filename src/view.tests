import ./driver { Driver, escape }
import ./samples { buoy, design_of, meter, release, slope }

test "the summary gives the line's main figures" {
  expect Driver(slope())
    .shows("Water 1100.000 m Top at 129.388 m 584.20 kg on the seabed 1 warning")
}

test "edits can be undone and redone, until there's a new one" {
  var driver = Driver(design_of([buoy, meter, release]))
  driver.press("Jxuuu")
  expect driver.part_names() == "Buoy Meter Release Anchor" and driver.shows("nothing to undo")
  driver.press("U")
  expect driver.part_names() == "Meter Buoy Release Anchor"
  driver.press("cU")
  expect driver.part_names() == "Meter Buoy Buoy Release Anchor" and driver.shows("nothing to redo")
}

test "q asks first only if there's unsaved work" {
  var driver = Driver(slope())
  driver.press("Jq")
  expect driver.shows("Save before quitting?") and driver.shows("unsaved")
  driver.press(escape)
  expect not driver.shows("Save before quitting?") and not driver.session.has_quit()
  driver.press(each("uq", "sq"))
  expect driver.session.has_quit()
}
