import ./driver { Driver, clear_field, end, target_keys }
import ./model
import ./parts { Measure, Quote, Target }
import ./samples {
  aramid_at, at_depth, at_height, buoy, chain_at, design_of, drop_link_entry, logger_at, meter,
  profiler_at, shackle, slope, top_float_at, trap_at, variable_wire, wire, wire_at,
}
import ./sketch { Sketch }

// The meter is 1 m above the seabed, plus the length of the rope.
fn meter_over(rope: Part, target: Target) -> Line {
  Line(design_of([Part { ..meter, target }, rope]))
}

test "a rope gets the nearest tenth of a meter, or the shorter of two as near" {
  (height, length): (Length, Length) =
    each((11, 10), (11.049, 10), (11.05, 10), (11.051, 10.1), (601.15, 600.1), (1.051, 0.1))
  expect fit(meter_over(variable_wire, at_height(height, 0.05))).parts[1].length == length
}

test "a part that's within its allowance leaves its rope alone, however that's cut" {
  line = meter_over(Part { ..variable_wire, length: 500.123 }, at_height(each(500.123, 502.123), 1))
  expect fit(line) == line.design
}

test "a rope can't be under 0.1 m" {
  (height, length): (Length, Meters) = each((1.05, 0), (0.95, -0.1), (0, -1))
  line = meter_over(variable_wire, at_height(height, 1))
  expect fit(line) fails :out_of_reach(0, :bad_cut(1, found, :too_short)) and found == length
}

// No target can ask for more, since neither a height nor the water can be over 100,000 m.
test "a rope can be 100,000 m" {
  var design = meter_over(variable_wire, at_depth(0, 1)).design
  design.replace_part(2, Part { ..design.parts[2], length: 0 })
  design.water_depth = 100_000
  expect fit(Line(design)).parts[1].length == 100_000
}

test "a rope can weigh ten million kilograms either way, but no more" {
  quote = Quote { kilograms: each(10_000, -10_000), meters: 1 }
  rope = Part { ..variable_wire, given_weight: :quoted(quote) }
  expect fit(meter_over(rope, at_height(1001.05, 1))).parts[1].weight().abs() == 10_000_000
  expect fit(meter_over(rope, at_height(1001.051, 1))) fails :out_of_reach(
    0,
    :bad_cut(1, _, :too_heavy),
  )
}

test "two parts with targets can't share a rope" {
  lower = Part { ..meter, target: at_height(501, 0) }
  line = Line(design_of([Part { ..buoy, target: at_height(600, 1) }, lower, variable_wire]))
  expect fit(line) fails :out_of_reach(0, :no_rope)
}

// A refusal blames the cuts below just if its part is within its allowance as the line stands.
fn check_explanation(unfit: Unfit, design: Design) {
  is_within_now = match unfit {
    :out_of_reach(at, _) => not model.is_off(design, at)
    :open_joint(_) | :no_targets => false
  }

  message = unfit.explain(Line(design))
  expect message.contains("the cuts below would take it off target") == is_within_now
  if is_within_now { expect not message.contains("is off target") }
}

fn check_against_model(design: Design) {
  outcome: model.Fit = (model.Fit.fitted(fit(Line(design)))) catch unfit {
    check_explanation(unfit, design)
    match unfit {
      :open_joint(_) => :open_joint
      :no_targets => :no_targets
      :out_of_reach(at, :no_rope) => :no_rope(at)
      :out_of_reach(at, :bad_cut(_, _, :too_short)) => :too_short(at)
      :out_of_reach(at, :bad_cut(_, _, :too_heavy)) => :too_heavy(at)
      :out_of_reach(at, :bad_cut(_, _, :still_off(_))) => :still_off(at)
    }
  }

  expect outcome == model.fit(design)
  if outcome is :fitted(fitted) {
    expect not model.positions(fitted).any(at => model.is_off(fitted, at))
    expect fit(Line(fitted)) == fitted
  }
}

test "any line is fitted or refused as the model says" (sketch: Sketch) {
  check_against_model(sketch.design())
}

// Few sketches can be fitted. These lines mostly can, since each target is near where its part
// would be if the ropes below had other lengths.
type Hundredths = Int where 0 <= it <= 500
type Slip = Int where -8 <= it <= 8
type Allowance = Int where 3 <= it <= 30

data Rope { length: Hundredths, is_variable: Bool }

data Span {
  measure: Measure?,  // With none, the part has no target.
  allowance: Allowance,
  slip: Slip,
  upper_rope: Rope,
  lower_rope: Rope,
  extra: Hundredths,
}

type Spans = List<Span> where it.size <= 6

fn Rope.part(self) -> Part {
  Part { ..wire, length: Meters(0.01) * @length, is_variable: @is_variable }
}

test "a line with several reachable targets is fitted as the model says" (spans: Spans) {
  var design = design_of([], [shackle]), extra = Meters(0)
  for span in spans {
    for part in [span.lower_rope.part(), span.upper_rope.part(), meter] {
      design.insert_above(0, part)
    }

    if span.lower_rope.is_variable or span.upper_rope.is_variable {
      extra += Meters(0.01) * span.extra
    }

    measure = span.measure else continue
    height = model.height(design, 0) + extra + Meters(0.01) * span.slip
    meters = if measure is :height { height } else { design.water_depth - height }
    design.set_target(0, Target { measure, meters, allowance: Meters(0.01) * span.allowance })
  }

  check_against_model(design)
}

// The upper part is on target or near it, and the cut for the lower one moves it. Its own rope is
// fixed, or is as short or as heavy as can be, or has room to be cut.
test "whatever a part is refused for, the message is true of where it is now" (
  slip: Slip,
  allowance: Hundredths,
  lower_slip: Slip,
) {
  heaviest = Quote { kilograms: 10_000_000, meters: 500 }
  rope = each(
    wire,
    Part { ..variable_wire, length: 0.1 },
    Part { ..variable_wire, given_weight: :quoted(heaviest) },
    variable_wire,
  )
  lower = Part { ..meter, target: at_height(501 + Meters(0.1) * lower_slip, 0) }
  var design = design_of([meter, rope, lower, variable_wire])
  height = model.height(design, 0) + Meters(0.01) * slip
  design.set_target(0, at_height(height, Meters(0.001) * allowance))
  check_against_model(design)
}

// The rest press the keys at 80 by 24, in the example.
fn Driver.set_water(edit self, depth: Str) { @press("w{clear_field}{depth}\r") }

fn Driver.rope(self, at: Size) -> Text {
  part = @app.design().parts[at]
  "{part.length} m, {part.weight()} kg"
}

// Presses g, and expects this reason and no change.
fn Driver.expect_refusal(edit self, reason: Str) {
  before: Design = @app.design()
  @press("g")
  expect @says("Not fitted. {reason}") and @app.design() == before
}

fn unfitted_example() -> Driver {
  var driver = Driver(slope())
  driver.press_on(profiler_at, target_keys("100", "", "1"))
  driver.press_on(logger_at, target_keys("500", "", "1"))
  driver.press_on(wire_at, "v")
  driver.press_on(aramid_at, "v")
  driver
}

fn fitted_example() -> Driver {
  var driver = unfitted_example()
  driver.press("g")
  driver
}

test "a fit is one step of undo, and a second changes nothing" {
  var driver = fitted_example()
  expect driver.shows("2 ropes changed. 3 warnings before, and 1 after.")
  expect driver.rope(aramid_at) == "582.900 m, 13.99 kg"
  expect driver.rope(wire_at) == "399.200 m, 51.90 kg"
  expect driver.shows("CTD logger 0.560 500.046") and driver.shows("profiler 1.500 100.048")
  expect driver.shows("590.19 kg on the seabed")

  driver.press("g")
  expect driver.shows("0 ropes changed. 1 warning before, and 1 after.")
  driver.press("u")
  expect driver.app.design() == unfitted_example().app.design()
  expect driver.shows("Wire rope 350.000") and driver.shows("Aramid rope 600.000")
}

test "the deck list has the targets and the lengths to cut" {
  var driver = fitted_example()
  driver.press("4" + end)
  expect driver.shows("2 Current profiler depth 100.000 1.000 100.048")
  expect driver.shows("4 CTD logger depth 500.000 1.000 500.046")
  expect driver.shows("[ ] 3 Wire rope 399.200") and driver.shows("[ ] 5 Aramid rope 582.900")
}

test "one variable rope is enough for one target, as README.md shows" {
  var driver = Driver(slope())
  driver.press_on(profiler_at, target_keys("100", "", "1"))
  driver.press_on(wire_at, "vg")
  expect driver.shows("Wire rope 382.100")
}

test "a fit that's refused or changes nothing keeps what can be redone" {
  var driver = if each(true, false) { fitted_example() } else { Driver(slope()) }
  driver.set_water("1200")
  driver.press("ugU")
  expect driver.shows("Water 1200.000 m")
}

test "new water moves the parts, and leaves the ropes until g" {
  var driver = fitted_example().reopened()
  fitted: List<Part> = driver.app.design().parts
  driver.set_water("1100.9")
  expect driver.marked("OFF") == []
  driver.press("g")
  expect driver.shows("0 ropes changed.") and driver.app.design().parts == fitted

  driver.set_water("1250")
  expect driver.marked("OFF") == [profiler_at, logger_at] and driver.app.design().parts == fitted
  driver.press("g")
  expect driver.shows("1 rope changed.") and driver.rope(aramid_at) == "732.900 m, 17.59 kg"
}

test "a height goes with the seabed, and a fit may bring other warnings" {
  var driver = fitted_example()
  driver.press_on(logger_at, target_keys("", "600", "1"))
  driver.set_water("1250")
  expect driver.marked("OFF") == [profiler_at]
  driver.press("g")
  expect driver.shows("1 rope changed. 2 warnings before, and 3 after.")
  expect driver.rope(wire_at) == "549.200 m, 71.40 kg"
  expect driver.marked("SUNK") == [profiler_at, logger_at, trap_at]
}

test "a part that's off needs a variable rope" {
  var driver = unfitted_example()
  driver.press_on(trap_at, target_keys("", "10", "0.5"))
  driver.expect_refusal("#7 Sediment trap is off target, and has no variable rope")
  driver.press_on(chain_at, "vg")
  expect [chain_at, aramid_at, wire_at].map(at => driver.app.design().parts[at].length)
    == [7.9, 580, 399.2]
  expect driver.app.survey.line.height(trap_at) == 10.016
}

test "a part that's on target now is refused for what the cuts below would do to it" {
  var driver = Driver(slope())
  driver.press_on(profiler_at, target_keys("132.148", "", "1"))
  driver.press_on(logger_at, target_keys("500", "", "0.1"))
  driver.press_on(aramid_at, "v")
  driver.expect_refusal(
    "#2 Current profiler is within its allowance now, but the cuts below would take it off target, and it has no variable rope of its own below it."
  )

  driver.press_on(wire_at, "ve\t\t\t{clear_field}10000000\r")
  driver.expect_refusal(
    "#2 Current profiler is within its allowance now, but the cuts below would take it off target. It would need 367.100 m of #3 Wire rope, which is too heavy. The most is ±10000000 kg."
  )

  driver.press("ug")
  expect [wire_at, aramid_at].map(at => driver.app.design().parts[at].length) == [367.1, 582.9]
  expect driver.app.survey.line.depth(profiler_at) == 132.148
}

test "only the lowest variable rope is cut, and no finer than a tenth" {
  var driver = Driver(slope())
  driver.press_on(wire_at, "v")
  driver.press_on(aramid_at, "v")
  driver.press_on(profiler_at, target_keys("100.098", "", "0.01"))
  driver.expect_refusal(
    "#2 Current profiler needs 632.000 m of #5 Aramid rope, to the nearest 0.1 m, and would still be 0.050 m too deep."
  )
  driver.press(target_keys("100.098", "", "1") + "g")
  expect driver.shows("Aramid rope 632.000") and driver.shows("Wire rope 350.000")
  expect driver.shows("profiler 1.500 100.148")
}

test "a fit is refused whole, for a rope that's too short or a joint that's open" {
  var driver = unfitted_example()
  driver.press_on(profiler_at, target_keys("505", "", "1"))
  driver.expect_refusal("#2 Current profiler needs -5.800 m of #3 Wire rope, which is too short.")
  expect driver.rope(aramid_at) == "600.000 m, 14.40 kg"

  driver.press(target_keys("100", "", "1"))
  driver.remove_connector(drop_link_entry)
  driver.expect_refusal("The joint above #9 Anchor chain is open.")
}

test "a fit is refused with no targets, or for a rope that's too heavy" {
  var driver = Driver(slope())
  driver.expect_refusal("No part has a target.")
  driver = unfitted_example()
  driver.press_on(wire_at, "e\t\t\t{clear_field}10000000\r")
  driver.expect_refusal("#2 Current profiler needs 399.200 m of #3 Wire rope, which is too heavy.")
}

test "a target stays with its part, and a copy has none and is fixed" {
  var driver = fitted_example()
  driver.press_on(logger_at, "e{clear_field}Renamed\rK")
  expect driver.shows("Target depth 500.000 ± 1.000 m.") and driver.marked("OFF") == [2]
  driver.press_on(3, "c")
  driver.press_on(2, "c")
  parts = driver.app.design().parts[2..6]
  expect parts.map(part => part.name) == ["Renamed", "Renamed", "Wire rope", "Wire rope"]
  expect parts.map(part => part.target) == [none, at_depth(500, 1), none, none]
  expect parts.map(part => part.is_variable) == [false, false, false, true]

  before: Design = driver.app.design()
  driver.press_on(4, "t")
  expect driver.shows("Only a float, an instrument or a release can have a target.")
  driver.press_on(top_float_at, "v")
  expect driver.shows("Only a rope can be variable.") and driver.app.design() == before
}
