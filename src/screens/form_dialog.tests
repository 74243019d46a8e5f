import ../driver { Driver, clear_field, down, escape, up }
import ../parts { Part }
import ../samples { buoy, design_of, meter, release, slope, wire }

test "a line can be built up from a bare anchor" {
  var driver = Driver(none)
  driver.press("lRelease\t0.9\t2000\t30\r")
  driver.press("rWire\t500\t2000\t60\t500\r")
  driver.press("iMeter\t.75\t2000\t20\r")
  driver.press("fBuoy\t1.2\t2000\t-300\r")
  expect driver.app.design() == design_of([buoy, meter, wire, release])
}

test "the arrows move between fields, and the selected part is the one that's changed" {
  var driver = Driver(design_of([buoy, wire]))
  driver.press("{down}\r{up}{clear_field}pin{down}{down}{clear_field}250\r")
  expect driver.app.design() == design_of([buoy, Part { ..wire, length: 250, bottom: "pin" }])
}

test "a bad entry keeps the form open, to be corrected" {
  var driver = Driver(slope())
  driver.press("wq\r")
  expect driver.shows(`Check "Water depth, m"`) and driver.app.design() == slope()
  driver.press("{clear_field}1200\r")
  expect driver.shows("Water 1200.000 m Top at 229.388 m")
}

test "Escape discards what was typed" {
  var driver = Driver(slope())
  driver.press("exJu")
  driver.press(escape)
  expect driver.app.form is none and driver.app.design() == slope()
}
