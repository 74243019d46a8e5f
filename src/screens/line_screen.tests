import ../driver { Driver, down, end, up }
import ../parts { Part }
import ../samples { buoy, design_of, meter, release, shackle, slope, spheres, wire }

test "each part shows its figures, and each joint what a break would leave" {
  driver = Driver(design_of([buoy, spheres, meter, release], [shackle]))
  expect driver.shows("1 (O) Buoy 1.200 992.950 7.050 300.00")
  expect driver.shows("o Shackle 0.100 300.00 rest rises")
  expect driver.shows("o Shackle 0.100 419.00 rest sinks")
  expect driver.shows("3 [≡] Meter 0.750 997.900 2.100 418.00 !SUNK")
  expect driver.screen.count("!SUNK") == 1
}

test "unlike fittings are drawn apart" {
  driver = Driver(design_of([buoy, Part { ..release, top: "pin" }], [shackle]))
  expect driver.shows("? no adapter listed 0.000 300.00 !OPEN")
}

test "the list scrolls, and the details follow the selection" {
  var driver = Driver(slope())
  driver.press(down)
  expect driver.shows("This instrument weighs 45.00 kg in water, and is rated 3500.00 kg.")
  driver.press(end)
  expect driver.shows("10 ▟█▙ Railway wheels")
  driver.press(up.repeat(3))
  expect driver.shows("#7 Sediment trap stays sunk after a break between #6 and #7.")
}

test "a very wide figure is shown whole" {
  driver =
    Driver(design_of([Part { ..buoy, weight: -10_000_000 }, Part { ..wire, length: 100_000 }]))
  expect driver.shows("-99001.000 100001.000 10000000.00")
}

test "moving the trap above the backup floats clears its mark, and moving it back restores it" {
  var driver = Driver(slope())
  driver.press(down.repeat(6) + each("K", "\x1b[1;2A"))
  expect driver.shows("6 [≡] Sediment trap 1.640 1084.824 15.176 208.25")
  expect driver.shows("0 warnings") and not driver.shows("!SUNK")
  driver.press(each("J", "\x1b[1;2B"))
  expect driver.app.design() == slope() and driver.shows("!SUNK")
}

test "a part can be copied or removed" {
  var driver = Driver(design_of([buoy, meter, release]))
  driver.press("c{down}{down}x")
  expect driver.part_names() == "Buoy Buoy Release Anchor"
}

test "a refusal is explained until the next key" {
  var driver = Driver(slope())
  driver.press(end + each("K", "J", "c", "x"))
  expect driver.shows("stays at the bottom") and driver.app.design() == slope()
  driver.press(up)
  expect not driver.shows("stays at the bottom")
}

test "figures end in the same column as their heading" {
  rows = Driver(slope()).screen.lines().map(row => Text(row))
  expect rows[2].cut_text("Length").0.size == rows[4].cut_text(" 1.200").0.size
}
