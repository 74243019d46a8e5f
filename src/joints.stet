// Decides how two fittings are joined.
import ./parts { Connector, ConnectorWeight, Length }

pub type Joint =
  | direct
  | through(Connector)
  | open  // The fittings are unlike and no adapter is listed, so they aren't joined.

// Uses the strongest of the listed connectors that fit.
pub fn Joint.between(upper: Str, lower: Str, listed: [Connector]) -> Joint {
  claim is_right_joint(result, upper, lower, listed)
  claim if result is :through(chosen) {
    every other in listed {
      not has_ends(other, upper, lower) or other.strength <= chosen.strength
    }
  }

  candidates = listed.filter(connector => fits(connector, upper, lower))
  if candidates.max_by(connector => connector.strength) is some(strongest) {
    return :through(strongest)
  }

  if upper == lower { :direct } else { :open }
}

fn fits(connector: Connector, upper: Str, lower: Str) -> Bool {
  if connector.one_end == upper { return connector.other_end == lower }
  connector.one_end == lower and connector.other_end == upper
}

pub spec fn is_right_joint(joint: Joint, upper: Str, lower: Str, listed: [Connector]) -> Bool {
  match joint {
    :direct => upper == lower
    :through(connector) => listed.has(connector) and has_ends(connector, upper, lower)
    :open => upper != lower and every connector in listed { not has_ends(connector, upper, lower) }
  }
}

pub spec fn has_ends(connector: Connector, first: Str, second: Str) -> Bool {
  (connector.one_end == first and connector.other_end == second)
    or (connector.one_end == second and connector.other_end == first)
}

pub fn Joint.length(self) -> Length {
  if self is :through(connector) { connector.length } else { 0 }
}

pub fn Joint.weight(self) -> ConnectorWeight {
  if self is :through(connector) { connector.weight } else { 0 }
}
