import ./driver { Driver, down, end, escape, up }
import ./samples { buoy, design_of, meter, release, slope }

test "the summary gives the line's main figures" {
  expect Driver(slope())
    .shows("Water 1100.000 m Top at 129.388 m 584.20 kg on the seabed 1 warning")
}

test "edits can be undone and redone, until there's a new one" {
  var driver = Driver(design_of([buoy, meter, release]))
  driver.press("Jxuuu")
  expect driver.part_names() == "Buoy Meter Release Anchor" and driver.shows("nothing to undo")
  driver.press("U")
  expect driver.part_names() == "Meter Buoy Release Anchor"
  driver.press("cU")
  expect driver.part_names() == "Meter Buoy Buoy Release Anchor" and driver.shows("nothing to redo")
}

test "q asks first only if there's unsaved work" {
  var driver = Driver(slope())
  driver.press("Jq")
  expect driver.shows("Save before quitting?") and driver.shows("unsaved")
  driver.press(escape)
  expect not driver.shows("Save before quitting?") and not driver.session.has_quit()
  driver.press(each("uq", "sq"))
  expect driver.session.has_quit()
}

type Choices = List<u8> where it.size <= 40

test "whatever is pressed, undo leads back to the first design" (choices: Choices) {
  set_time_limit(120s)
  var driver = Driver(slope())
  for choice in choices {
    events = driver.session.active_events()
    driver.session.send_event(events[choice % events.size])
    driver.press("")
    if driver.session.has_quit() { break }
  }

  for _ in choices { driver.app.undo() }
  expect driver.app.design() == slope()
}

test "keys that arrive faster than the screen is drawn have the same effect" (choices: Choices) {
  set_time_limit(120s)
  keys = "1234JKcxuUeatvgo\r\t".char_list().map(key => "{key}") + [down, end]
  typed = choices.map(choice => keys[choice % keys.size])
  var slow = Driver(slope()), fast = Driver(slope())
  for key in typed { slow.press(key) }
  fast.press(typed.join(""))
  expect fast.app.design() == slow.app.design()
}

test "every screen can be drawn at any size" (columns: u8, rows: u8) {
  var driver = Driver(slope(), (Int(columns), Int(rows)))
  for key in ["2", "3", end, up.repeat(3), "4", "1", "e"] { driver.press(key) }
}
