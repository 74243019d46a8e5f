// Decides how two fittings are joined.
import ./parts { Connector, ConnectorWeight, Length }

pub type Joint =
  | direct
  | through(Connector, entry: Size)  // The entry is the connector's position among those listed.
  | open  // The fittings are unlike and no adapter is listed, so they aren't joined.

// Uses the chosen connector if it fits, or else the strongest of the listed ones that do.
pub fn Joint.between(upper: Str, lower: Str, listed: [Connector], choice: Size? = none) -> Joint {
  require is_listed(choice, listed)
  claim is_right_joint(result, upper, lower, listed, choice)

  // Unlike fittings are never joined, except by a listed adapter that has both of those ends.
  claim upper == lower
    or result is :open
    or (result is :through(adapter, _) and listed.has(adapter) and has_ends(adapter, upper, lower))

  // A choice that doesn't fit counts as none. That happens once a move or an edit changes a
  // fitting.
  if choice is some(entry) and fits(listed[entry], upper, lower) {
    return :through(listed[entry], entry)
  }

  if strongest_fitting(upper, lower, listed) is some(entry) {
    return :through(listed[entry], entry)
  }

  if upper == lower { :direct } else { :open }
}

pub fn is_listed(choice: Size?, listed: [Connector]) -> Bool {
  not (choice is some(entry) and entry >= listed.size)
}

// The strongest entry that fits, or the first of equals.
fn strongest_fitting(upper: Str, lower: Str, listed: [Connector]) -> Size? {
  claim match result {
    some(entry) => entry < listed.size and is_best(listed, entry, upper, lower)
    none => every connector in listed { not has_ends(connector, upper, lower) }
  }

  var strongest: Size? = none
  for entry, connector in listed {
    if not fits(connector, upper, lower) { continue }
    if strongest is some(best) and listed[best].strength >= connector.strength { continue }
    strongest = entry
  }

  strongest
}

// The first entry that fits, from `start` on.
pub fn first_fitting(upper: Str, lower: Str, listed: [Connector], start: Size) -> Size? {
  claim is_first_fitting(result, upper, lower, listed, start)

  for entry in start..listed.size {
    if fits(listed[entry], upper, lower) { return entry }
  }

  none
}

pub spec fn is_first_fitting(
  found: Size?,
  upper: Str,
  lower: Str,
  listed: [Connector],
  start: Int,
) -> Bool {
  require start >= 0

  entry = found
    else return every other in start..listed.size { not has_ends(listed[other], upper, lower) }
  start <= entry < listed.size
    and has_ends(listed[entry], upper, lower)
    and every other in start..entry { not has_ends(listed[other], upper, lower) }
}

pub fn fits(connector: Connector, upper: Str, lower: Str) -> Bool {
  if connector.one_end == upper { return connector.other_end == lower }
  connector.one_end == lower and connector.other_end == upper
}

// A connector is used whenever one fits, even between like fittings.
pub spec fn is_right_joint(
  joint: Joint,
  upper: Str,
  lower: Str,
  listed: [Connector],
  choice: Size?,
) -> Bool {
  if choice is some(entry) and entry < listed.size and has_ends(listed[entry], upper, lower) {
    return joint == :through(listed[entry], entry)
  }

  none_fits = every connector in listed { not has_ends(connector, upper, lower) }
  match joint {
    :direct => none_fits and upper == lower
    :open => none_fits and upper != lower
    :through(connector, entry) =>
      entry < listed.size and listed[entry] == connector and is_best(listed, entry, upper, lower)
  }
}

// This connector fits. Any other that does is weaker, or is as strong and listed later.
spec fn is_best(listed: [Connector], at: Int, upper: Str, lower: Str) -> Bool {
  require 0 <= at < listed.size

  has_ends(listed[at], upper, lower) and every other in 0..listed.size {
    not has_ends(listed[other], upper, lower)
      or listed[other].strength < listed[at].strength
      or (listed[other].strength == listed[at].strength and other >= at)
  }
}

pub proof fn only_one_joint_is_right(
  a: Joint,
  b: Joint,
  upper: Str,
  lower: Str,
  listed: [Connector],
  choice: Size?,
) {
  require is_right_joint(a, upper, lower, listed, choice)
  require is_right_joint(b, upper, lower, listed, choice)
  claim a == b
}

pub spec fn has_ends(connector: Connector, first: Str, second: Str) -> Bool {
  (connector.one_end == first and connector.other_end == second)
    or (connector.one_end == second and connector.other_end == first)
}

pub fn Joint.length(self) -> Length {
  if self is :through(connector, _) { connector.length } else { 0 }
}

pub fn Joint.weight(self) -> ConnectorWeight {
  if self is :through(connector, _) { connector.weight } else { 0 }
}
