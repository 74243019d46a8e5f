// How far a part is from its target.
import ./parts { Length, Meters, Target }

// The rule: a part whose lower end is at this height is no farther off than its allowance.
pub spec fn is_within(target: Target, height: Meters, water_depth: Meters) -> Bool {
  actual = if target.measure is :depth { water_depth - height } else { height }
  target.meters - target.allowance <= actual <= target.meters + target.allowance
}

// How far below its target a part is. That's negative if it's too shallow.
pub fn excess_depth(target: Target, height: Meters, water_depth: Length) -> Meters {
  claim (result.abs() <= target.allowance) == is_within(target, height, water_depth)

  // Raising the part by that much would put it exactly on target.
  claim if target.measure is :depth { water_depth - (height + result) == target.meters }
  claim if target.measure is :height { height + result == target.meters }

  match target.measure {
    :depth => water_depth - height - target.meters
    :height => target.meters - height
  }
}

pub fn describe_excess(excess: Meters) -> Text {
  if excess == 0 { return "exactly on target" }
  if excess > 0 { "{excess} m too deep" } else { "{-excess} m too shallow" }
}
