import ../driver { Driver, end }
import ../samples { slope }

test "the deck list can be read from its warnings to its connectors" {
  var driver = Driver(slope())
  driver.press("4")
  expect driver.shows("! #7 Sediment trap stays sunk")
  driver.press(end)
  expect driver.shows("4 x Shackle 16")
}
