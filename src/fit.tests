import ./model
import ./parts { Measure, Quote, Target }
import ./samples { at_depth, at_height, buoy, design_of, meter, shackle, wire }
import ./sketch { Sketch }

const variable_wire = Part { ..wire, is_variable: true }

// The meter is 1 m above the seabed, plus the length of the rope.
fn meter_over(rope: Part, target: Target) -> Line {
  Line(design_of([Part { ..meter, target }, rope]))
}

test "a rope gets the nearest tenth of a meter, or the shorter of two as near" {
  (height, length): (Length, Length) =
    each((11, 10), (11.049, 10), (11.05, 10), (11.051, 10.1), (601.15, 600.1), (1.051, 0.1))
  expect fit(meter_over(variable_wire, at_height(height, 0.05))).parts[1].length == length
}

test "a part that's within its allowance leaves its rope alone, however that's cut" {
  line = meter_over(Part { ..variable_wire, length: 500.123 }, at_height(each(500.123, 502.123), 1))
  expect fit(line) == line.design
}

test "a rope can't be under 0.1 m" {
  (height, length): (Length, Meters) = each((1.05, 0), (0.95, -0.1), (0, -1))
  line = meter_over(variable_wire, at_height(height, 1))
  expect fit(line) fails :bad_cut(0, 1, found, :too_short) and found == length
}

// No target can ask for more, since neither a height nor the water can be over 100,000 m.
test "a rope can be 100,000 m" {
  var design = meter_over(variable_wire, at_depth(0, 1)).design
  design.replace_part(2, Part { ..design.parts[2], length: 0 })
  design.water_depth = 100_000
  expect fit(Line(design)).parts[1].length == 100_000
}

test "a rope can weigh ten million kilograms either way, but no more" {
  quote = Quote { kilograms: each(10_000, -10_000), meters: 1 }
  rope = Part { ..variable_wire, given_weight: :quoted(quote) }
  expect fit(meter_over(rope, at_height(1001.05, 1))).parts[1].weight().abs() == 10_000_000
  expect fit(meter_over(rope, at_height(1001.051, 1))) fails :bad_cut(0, 1, _, :too_heavy)
}

test "two parts with targets can't share a rope" {
  lower = Part { ..meter, target: at_height(501, 0) }
  line = Line(design_of([Part { ..buoy, target: at_height(600, 1) }, lower, variable_wire]))
  expect fit(line) fails :no_rope(0)
}

fn check_against_model(design: Design) {
  outcome: model.Fit = (model.Fit.fitted(fit(Line(design)))) catch unfit {
    match unfit {
      :open_joint(_) => :open_joint
      :no_targets => :no_targets
      :no_rope(at) => :no_rope(at)
      :bad_cut(at, _, _, :too_short) => :too_short(at)
      :bad_cut(at, _, _, :too_long) => :too_long(at)
      :bad_cut(at, _, _, :too_heavy) => :too_heavy(at)
      :bad_cut(at, _, _, :still_off(_)) => :still_off(at)
    }
  }

  expect outcome == model.fit(design)
  if outcome is :fitted(fitted) {
    expect not model.positions(fitted).any(at => model.is_off(fitted, at))
    expect fit(Line(fitted)) == fitted
  }
}

test "any line is fitted or refused as the model says" (sketch: Sketch) {
  check_against_model(sketch.design())
}

// Few sketches can be fitted. These lines mostly can, since each target is near where its part
// would be if the ropes below had other lengths.
type Hundredths = Int where 0 <= it <= 500
type Slip = Int where -8 <= it <= 8
type Allowance = Int where 3 <= it <= 30

data Rope { length: Hundredths, is_variable: Bool }

data Span {
  measure: Measure?,  // With none, the part has no target.
  allowance: Allowance,
  slip: Slip,
  upper_rope: Rope,
  lower_rope: Rope,
  extra: Hundredths,
}

type Spans = List<Span> where it.size <= 6

fn Rope.part(self) -> Part {
  Part { ..wire, length: Meters(0.01) * @length, is_variable: @is_variable }
}

test "a line with several reachable targets is fitted as the model says" (spans: Spans) {
  var design = design_of([], [shackle]), extra = Meters(0)
  for span in spans {
    for part in [span.lower_rope.part(), span.upper_rope.part(), meter] {
      design.insert_above(0, part)
    }

    if span.lower_rope.is_variable or span.upper_rope.is_variable {
      extra += Meters(0.01) * span.extra
    }

    measure = span.measure else continue
    height = model.height(design, 0) + extra + Meters(0.01) * span.slip
    meters = if measure is :height { height } else { design.water_depth - height }
    design.set_target(0, Target { measure, meters, allowance: Meters(0.01) * span.allowance })
  }

  check_against_model(design)
}
