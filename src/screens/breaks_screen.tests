import ../driver { Driver, down }
import ../samples { buoy, design_of, meter, release, spheres }

test "each break shows the remainder's fate and lift, and the instruments lost" {
  var driver = Driver(design_of([buoy, spheres, meter, release]))
  driver.press("3")
  expect driver.shows("No break rises 370.00 0") and driver.shows("No instrument stays sunk.")
  expect driver.shows("Above #2 Spheres rises 70.00 0")
  expect driver.shows("Above #3 Meter sinks -50.00 1")
  expect driver.shows("Above #4 Release sinks -30.00 0")
}

test "the selected break shows every piece" {
  var driver = Driver(design_of([buoy, spheres, meter, release]))
  driver.press("3{down}{down}")
  expect driver.shows("#1 Buoy to #2 Spheres adrift 420.00")
  expect driver.shows("#3 Meter to #4 Release sinks -50.00")
  expect driver.shows("Stays sunk: #3 Meter")
}
