// Works out the lengths of the variable ropes that put each part at its target.
import ./design { Design }
import ./joints { only_one_joint_is_right }
import ./line { Line, length_of }
import ./parts { Length, Meters, Part }
import ./survey { Hazard, Survey, part_label }
import ./targets { describe_excess, excess_depth, is_within }

// Nobody cuts finer than this on deck.
const cutting_step = Meters(0.1)

// Why a fit was refused. Each position is a part's.
pub type Unfit =
  | open_joint(above: Size)
  | no_targets
  | no_rope(at: Size)
  | bad_cut(at: Size, rope: Size, length: Meters, Flaw)

pub type Flaw = too_short | too_long | too_heavy | still_off(excess: Meters)

pub fn fit(line: Line) -> Design {
  claim if succeeds {
    every fitted: Line {
      if fitted.design == result { is_on_target(fitted) }
    }
  }

  claim if succeeds { differs_only_in_cuts(result, line.design) }

  // A line that needs no fitting is left as it is, and one that can't be measured is refused.
  spec can_try = (every section in line.sections { section.joint is not :open })
    and any part in line.design.parts { part.target is not none }
  claim if not can_try { fails } else if is_on_target(line) { succeeds and result == line.design }

  if line.sections.find_last_where(section => section.joint is :open) is some(above) {
    fail Unfit.open_joint(above)
  }

  parts = line.design.parts
  if parts.all(part => part.target is none) { fail Unfit.no_targets }

  var design: Design = line.design
  var gained = Meters(0)       // How much longer the ropes below this part have become.
  var next_rope: Size? = none  // The lowest variable rope above the last target.
  for at, part in reverse parts {
    invariant differs_only_in_cuts(design, line.design)
    invariant if is_on_target(line) { design == line.design }
    invariant every above in 0..at { design.parts[above] == parts[above] }
    invariant gained == gain_from(at, design.parts, parts)
    invariant are_settled_from(at, design.parts, line)
    invariant if next_rope is some(rope) {
      at <= rope < parts.size and parts[rope].is_variable and every between in at..rope + 1 {
        parts[between].target is none and design.parts[between] == parts[between]
      }
    }

    if part.is_variable and next_rope is none { next_rope = at }
    target = part.target else continue
    own_rope = next_rope.take()
    excess = excess_depth(target, line.height(at) + gained, design.water_depth)
    if excess.abs() <= target.allowance { continue }

    rope = own_rope else fail Unfit.no_rope(at)
    length = nearest_cut(parts[rope].length + excess)
    if flaw_of(parts[rope], length, excess, target.allowance) is some(flaw) {
      fail Unfit.bad_cut(at, rope, length, flaw)
    }

    spec uncut = design.parts
    design.set_length(rope, length)
    proof cut_raises_only_those_above(design.parts, uncut, rope)
    gained += length - parts[rope].length
  }

  prove every fitted: Line {
    if fitted.design == design { is_on_target(fitted) }
  } by {
    heights_follow_lengths(fitted, line)
  }

  design
}

// How much longer the parts from this one down have become.
spec fn gain_from(at: Int, after: [Part], before: [Part]) -> Meters {
  require 0 <= at <= before.size, after.size == before.size

  after[at..].sum(part => part.length) - before[at..].sum(part => part.length)
}

// With these lengths, the parts from `first` down are within their allowances.
spec fn are_settled_from(first: Int, parts: [Part], line: Line) -> Bool {
  require 0 <= first, parts.size == line.sections.size

  every at in first..parts.size {
    if line.design.parts[at].target is some(target) {
      height = length_of(line.sections[at + 1..]) + gain_from(at + 1, parts, line.design.parts)
      is_within(target, height, line.design.water_depth)
    }
  }
}

proof fn cut_raises_only_those_above(after: [Part], before: [Part], rope: Int) {
  require 0 <= rope < before.size, after.size == before.size
  require every other in 0..before.size { other == rope or after[other] == before[other] }
  claim every at in 0..before.size + 1 {
    gain_from(at, after, before)
      == if at <= rope { after[rope].length - before[rope].length } else { 0 }
  }
}

// Cutting ropes changes no joint, so each height changes by just what the ropes below have gained.
proof fn heights_follow_lengths(after: Line, before: Line) {
  require differs_only_in_cuts(after.design, before.design)
  claim every at in 0..before.sections.size + 1 {
    length_of(after.sections[at..])
      == length_of(before.sections[at..]) + gain_from(at, after.design.parts, before.design.parts)
  } by {
    height_follows_lengths(after, before, at)
  }
}

proof fn height_follows_lengths(after: Line, before: Line, at: Int) {
  require differs_only_in_cuts(after.design, before.design), 0 <= at <= before.sections.size
  claim length_of(after.sections[at..])
    == length_of(before.sections[at..]) + gain_from(at, after.design.parts, before.design.parts)
  decreases before.sections.size - at

  if at < before.sections.size {
    parts = before.design.parts
    if at > 0 {
      only_one_joint_is_right(
        after.sections[at].joint,
        before.sections[at].joint,
        parts[at - 1].bottom,
        parts[at].top,
        before.design.connectors,
        parts[at].choice,
      )
    }

    height_follows_lengths(after, before, at + 1)
  }
}

pub spec fn is_on_target(line: Line) -> Bool {
  every at in 0..line.sections.size {
    if line.sections[at].part.target is some(target) {
      is_within(target, length_of(line.sections[at + 1..]), line.design.water_depth)
    }
  }
}

// Nothing has changed but variable ropes, which have been cut to whole tenths of a meter.
pub spec fn differs_only_in_cuts(after: Design, before: Design) -> Bool {
  after.water_depth == before.water_depth
    and after.connectors == before.connectors
    and after.parts.size == before.parts.size
    and every at in 0..after.parts.size { is_same_or_cut(after.parts[at], before.parts[at]) }
}

spec fn is_same_or_cut(after: Part, before: Part) -> Bool {
  (after.kind, after.name, after.strength, after.given_weight)
      == (before.kind, before.name, before.strength, before.given_weight)
    and (after.top, after.bottom, after.target, after.is_variable, after.choice)
      == (before.top, before.bottom, before.target, before.is_variable, before.choice)
    and (after.length == before.length
      or (before.is_variable and after.length >= 0.1 and after.length.units % 100 == 0))
}

// The nearest tenth of a meter, or the shorter of two as near.
fn nearest_cut(exact: Meters) -> Meters {
  claim result.units % 100 == 0 and exact - 0.05 <= result < exact + 0.05

  cutting_step * (exact - cutting_step.div(2, :down)).units.ceil_div(cutting_step.units)
}

// Why a rope can't be cut to this length, for a part that's now too deep by `excess`.
fn flaw_of(rope: Part, length: Meters, excess: Meters, allowance: Length) -> Flaw? {
  :quoted(quote) = rope.given_weight else panic("a variable rope has a quote")
  if length < cutting_step { return :too_short }
  cut = Length.of(length) else return :too_long
  if quote.is_too_heavy_at(cut) { return :too_heavy }
  left = excess - (length - rope.length)
  if left.abs() > allowance { :still_off(left) } else { none }
}

pub fn describe_fit(before: Survey, after: Survey) -> Text {
  var changed = 0
  for at, part in before.line.design.parts {
    if after.line.design.parts[at] != part { changed += 1 }
  }

  ropes = changed.with_noun("rope", "ropes")
  warnings = before.warning_count().with_noun("warning", "warnings")
  "{ropes} changed. {warnings} before, and {after.warning_count()} after."
}

pub fn Unfit.explain(self, line: Line) -> Text {
  match self {
    :open_joint(above) => "The joint above {part_label(line, above)} is open. List an adapter."
    :no_targets => "No part has a target."
    :no_rope(at) => {
      problem: Text = if moved_by_cuts(line, at) is some(moved) {
        "{moved}, and it"
      } else {
        "{part_label(line, at)} is off target, and"
      }

      "{problem} has no variable rope of its own below it."
    }
    :bad_cut(at, rope, length, flaw) => {
      problem: Text = if moved_by_cuts(line, at) is some(moved) {
        "{moved}. It would need"
      } else {
        "{part_label(line, at)} needs"
      }

      needs = "{problem} {length} m of {part_label(line, rope)}"
      match flaw {
        :too_short => "{needs}, which is too short. The least is 0.1 m."
        :too_long => "{needs}, which is too long. The most is 100000 m."
        :too_heavy => "{needs}, which is too heavy. The most is ±10000000 kg."
        :still_off(excess) =>
          "{needs}, to the nearest 0.1 m, and would still be {describe_excess(excess)}."
      }
    }
  }
}

// A fit judges a part with the ropes below already cut, so one that it refuses may not be off yet.
fn moved_by_cuts(line: Line, at: Size) -> Text? {
  if Hazard.off_target.applies(line, at) { return none }
  "{part_label(line, at)} is within its allowance now, but the cuts below would take it off target"
}
