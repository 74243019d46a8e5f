import ../driver { Driver, down, end, up }
import ../parts { Part }
import ../samples { buoy, design_of, meter, release, shackle, slope, spheres, wire }

test "each part shows its figures, and each joint what a break would leave" {
  driver = Driver(design_of([buoy, spheres, meter, release], [shackle]))
  expect driver.shows("1 (O) Buoy 1.200 992.950 7.050 300.00")
  expect driver.shows("o Shackle 0.100 300.00 rest rises")
  expect driver.shows("o Shackle 0.100 419.00 rest sinks")
  expect driver.shows("3 [≡] Meter 0.750 997.900 2.100 418.00 !SUNK")
  expect driver.screen.count("!SUNK") == 1
}

test "unlike fittings are drawn apart" {
  driver = Driver(design_of([buoy, Part { ..release, top: "pin" }], [shackle]))
  expect driver.shows("? no adapter listed 0.000 300.00 !OPEN")
}

test "the list scrolls, and the details follow the selection" {
  var driver = Driver(slope())
  driver.press(down)
  expect driver.shows("This instrument weighs 45.00 kg in water, and is rated 3500.00 kg.")
  driver.press(end)
  expect driver.shows("10 ▟█▙ Railway wheels")
  driver.press(up.repeat(3))
  expect driver.shows("#7 Sediment trap stays sunk after a break between #6 and #7.")
}

test "a very wide figure is shown whole" {
  driver =
    Driver(design_of([Part { ..buoy, weight: -10_000_000 }, Part { ..wire, length: 100_000 }]))
  expect driver.shows("-99001.000 100001.000 10000000.00")
}
