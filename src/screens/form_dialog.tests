import ../design { Design }
import ../driver { Driver, clear_field, down, escape, target_keys, up }
import ../parts { Part }
import ../samples {
  aramid_at, at_height, buoy, design_of, meter, old_rope_json, profiler_at, release, release_at,
  slope, top_float_at, wire, wire_at,
}

test "a line can be built up from a bare anchor" {
  var driver = Driver(design_of([]))
  driver.press("lRelease\t0.9\t2000\t30\r")
  driver.press("rWire\t500\t2000\t60\t500\r")
  driver.press("iMeter\t.75\t2000\t20\r")
  driver.press("fBuoy\t1.2\t2000\t-300\r")
  expect driver.app.design() == design_of([buoy, meter, wire, release])
}

test "the arrows move between fields, and the selected part is the one that's changed" {
  var driver = Driver(design_of([buoy, wire]))
  driver.press("{down}\r{up}{clear_field}pin{down}{down}{clear_field}250\r")
  expect driver.app.design() == design_of([buoy, Part { ..wire, length: 250, bottom: "pin" }])
}

test "a bad entry keeps the form open, to be corrected" {
  var driver = Driver(slope())
  driver.press("wq\r")
  expect driver.shows(`Check "Water depth, m"`) and driver.app.design() == slope()
  driver.press("{clear_field}1200\r")
  expect driver.shows("Water 1200.000 m Top at 229.388 m")
}

test "Escape discards what was typed" {
  var driver = Driver(slope())
  driver.press("exJu")
  driver.press(escape)
  expect driver.app.form is none and driver.app.design() == slope()
}

fn Driver.shows_rope(self, weight: Str, quote: Str) -> Bool {
  @shows("This rope weighs {weight} kg in water") and @shows("It's quoted at {quote}.")
}

test "an old design's rope is quoted for its own length, and that isn't unsaved work" {
  var driver = Driver(slope())
  driver.press_on(wire_at, "e")
  expect driver.shows("Weight in water, kg 45.5 ") and driver.shows("Per length, m 350 ")
  driver.press("\rq")
  expect driver.session.has_quit()
}

test "a rope that's cut short, saved and let out again has its old weight" {
  var driver = Driver(slope())
  driver.press_on(aramid_at, "e\t{clear_field}0.1\r")
  expect driver.shows_rope("0.01", "14.4 kg per 600 m")
  driver = driver.reopened()
  driver.press_on(aramid_at, "e\t{clear_field}600\r")
  expect driver.shows_rope("14.40", "14.4 kg per 600 m") and driver.app.design() == slope()
}

test "a rope is rounded to the heavier side, and its copy has a length of its own" {
  var driver = Driver(design_of([]))
  driver.press("rRope\t33.333\t2000\t-2.5\t100\r")
  expect driver.shows_rope("-0.83", "-2.5 kg per 100 m")
  driver.press("e\t\t\t{clear_field}2.5\r")
  expect driver.shows_rope("0.84", "2.5 kg per 100 m")
  driver.press("ce\t{clear_field}200\r")
  expect driver.shows_rope("5.00", "2.5 kg per 100 m")
  driver.press(down)
  expect driver.shows_rope("0.84", "2.5 kg per 100 m")
}

test "a rope may weigh ten million kilograms either way" {
  sign = each("", "-")
  var driver = Driver(design_of([]))
  driver.press("rRope\t1000\t2000\t{sign}10000\t1\r")
  expect driver.shows_rope("{sign}10000000.00", "{sign}10000 kg per 1 m")
}

test "a rope that's too heavy or badly quoted is refused, and its form stays open" {
  (length, kilograms, meters, reason): (Str, Str, Str, Str) = each(
    ("1000.001", "10000", "1", "The whole rope would weigh more"),
    ("1000.001", "-10000", "1", "The whole rope would weigh more"),
    ("100000", "10000000", "0.001", "The whole rope would weigh more"),
    ("1", "13", "0", `Check "Per length, m"`),
    ("1", "13", "", `Check "Per length, m"`),
    ("1", "13", "-100", `Check "Per length, m"`),
    ("1", "13", "0.0005", `Check "Per length, m"`),
    ("1", "13", "100000.001", `Check "Per length, m"`),
    ("1", "", "100", `Check "Weight in water, kg"`),
    ("1", "13.005", "100", `Check "Weight in water, kg"`),
    ("1", "10000000.01", "100", `Check "Weight in water, kg"`),
  )
  var driver = Driver(slope())
  driver.press("rRope\t{length}\t2000\t{kilograms}\t{meters}\r")
  expect driver.shows("Add rope above #1") and driver.shows(reason)
  expect driver.app.design() == slope()
}

test "an old rope of no length keeps its weight until its form is given the meters" {
  var driver = Driver(Design.from_json(old_rope_json(0, 3))).reopened()
  expect driver.shows("This rope weighs 3.00 kg in water")
  driver.press("e\t{clear_field}10\r")
  expect driver.shows(`Check "Per length, m"`) and not driver.app.has_unsaved_work()
  driver.press("\t\t\t2\r")
  expect driver.shows_rope("15.00", "3 kg per 2 m")
}

test "a target's form starts blank, and takes a target beyond the water, which is saved" {
  at = each(top_float_at, profiler_at, release_at)
  var driver = Driver(slope())
  driver.press_on(at, "t")
  expect ["Depth, m", "Or height, m", "Allowance, m"].all(label => driver.shows("│ {label} │"))
  driver.press("\t100000\t0\r")
  expect driver.reopened().app.design().parts[at].target == at_height(100_000, 0)
}

test "a target that's shown in its form can be blanked" {
  var driver = Driver(design_of([Part { ..buoy, target: at_height(10, 0.5) }]))
  driver.press("t")
  expect driver.shows("Or height, m 10 ") and driver.shows("Allowance, m 0.5 ")
  driver.press(escape)
  driver.press(target_keys(each("", " "), "", each("", " ")))
  expect driver.app.form is none and driver.app.design() == design_of([buoy])
}

test "a target that's incomplete or out of range is refused, and its form stays open" {
  (depth, height, allowance, reason): (Str, Str, Str, Str) = each(
    ("100", "10", "1", "not both"),
    ("100", "10", "", "not both"),
    ("100", "", "", `Check "Allowance, m"`),
    ("", "10", "", `Check "Allowance, m"`),
    ("", "", "1", "Give a depth or a height, or blank all three for no target."),
    ("-1", "", "1", `Check "Depth, m"`),
    ("100.0005", "", "1", `Check "Depth, m"`),
    ("", "100000.001", "1", `Check "Or height, m"`),
    ("", "ten", "1", `Check "Or height, m"`),
    ("100", "", "-1", `Check "Allowance, m"`),
    ("100", "", "0.0005", `Check "Allowance, m"`),
    ("100", "", "100000.001", `Check "Allowance, m"`),
  )
  var driver = Driver(slope())
  driver.press_on(profiler_at, target_keys(depth, height, allowance))
  expect driver.shows("Set the target of #2") and driver.shows(reason)
  expect driver.app.design() == slope()
}
