// Works out the lengths of the variable ropes that put each part at its target.
import ./design { Design }
import ./line { Line, length_of }
import ./parts { Length, Meters, Part, Weight }
import ./survey { Survey, part_label }
import ./targets { describe_excess, excess_depth, is_within }

// Nobody cuts finer than this on deck.
const cutting_step = Meters(0.1)

// Why a fit was refused. Each position is a part's.
pub type Unfit =
  | open_joint(above: Size)
  | no_targets
  | no_rope(at: Size)
  | bad_cut(at: Size, rope: Size, length: Meters, Flaw)

pub type Flaw = too_short | too_long | too_heavy | still_off(excess: Meters)

pub fn fit(line: Line) -> Design {
  claim if succeeds { is_on_target(Line(result)) }
  claim if succeeds { differs_only_in_cuts(result, line.design) }

  if line.sections.find_last_where(section => section.joint is :open) is some(above) {
    fail Unfit.open_joint(above)
  }

  parts = line.design.parts
  if parts.all(part => part.target is none) { fail Unfit.no_targets }

  var design: Design = line.design
  var gained = Meters(0)       // How much longer the ropes below this part have become.
  var next_rope: Size? = none  // The lowest variable rope above the last target.
  for at, part in reverse parts {
    if part.is_variable and next_rope is none { next_rope = at }
    target = part.target else continue
    own_rope = next_rope.take()
    excess = excess_depth(target, line.height(at) + gained, design.water_depth)
    if excess.abs() <= target.allowance { continue }

    rope = own_rope else fail Unfit.no_rope(at)
    length = nearest_cut(parts[rope].length + excess)
    if flaw_of(parts[rope], length, excess, target.allowance) is some(flaw) {
      fail Unfit.bad_cut(at, rope, length, flaw)
    }

    design.set_length(rope, length)
    gained += length - parts[rope].length
  }

  design
}

pub spec fn is_on_target(line: Line) -> Bool {
  every at in 0..line.sections.size {
    if line.sections[at].part.target is some(target) {
      is_within(target, length_of(line.sections[at + 1..]), line.design.water_depth)
    }
  }
}

// Nothing has changed but variable ropes, which have been cut to whole tenths of a meter.
pub spec fn differs_only_in_cuts(after: Design, before: Design) -> Bool {
  after.water_depth == before.water_depth
    and after.connectors == before.connectors
    and after.parts.size == before.parts.size
    and every at in 0..after.parts.size { is_same_or_cut(after.parts[at], before.parts[at]) }
}

spec fn is_same_or_cut(after: Part, before: Part) -> Bool {
  (after.kind, after.name, after.strength, after.given_weight)
      == (before.kind, before.name, before.strength, before.given_weight)
    and (after.top, after.bottom, after.target, after.is_variable)
      == (before.top, before.bottom, before.target, before.is_variable)
    and (after.length == before.length
      or (before.is_variable and after.length >= 0.1 and after.length.units % 100 == 0))
}

// The nearest tenth of a meter, or the shorter of two as near.
fn nearest_cut(exact: Meters) -> Meters {
  claim result.units % 100 == 0 and exact - 0.05 <= result < exact + 0.05

  cutting_step * (exact - cutting_step.div(2, :down)).units.ceil_div(cutting_step.units)
}

// Why a rope can't be cut to this length, for a part that's now too deep by `excess`.
fn flaw_of(rope: Part, length: Meters, excess: Meters, allowance: Length) -> Flaw? {
  :quoted(quote) = rope.given_weight else panic("a variable rope has a quote")
  if length < cutting_step { return :too_short }
  cut = Length.of(length) else return :too_long
  if Weight.of(quote.weight_at(cut)) is none { return :too_heavy }
  left = excess - (length - rope.length)
  if left.abs() > allowance { :still_off(left) } else { none }
}

pub fn describe_fit(before: Survey, after: Survey) -> Text {
  var changed = 0
  for at, part in before.line.design.parts {
    if after.line.design.parts[at] != part { changed += 1 }
  }

  ropes = changed.with_noun("rope", "ropes")
  warnings = before.warning_count().with_noun("warning", "warnings")
  "{ropes} changed. {warnings} before, and {after.warning_count()} after."
}

pub fn Unfit.explain(self, line: Line) -> Text {
  match self {
    :open_joint(above) => "The joint above {part_label(line, above)} is open. List an adapter."
    :no_targets => "No part has a target."
    :no_rope(at) =>
      "{part_label(line, at)} is off target, and has no variable rope of its own below it."
    :bad_cut(at, rope, length, flaw) => {
      needs = "{part_label(line, at)} needs {length} m of {part_label(line, rope)}"
      match flaw {
        :too_short => "{needs}, which is too short. The least is 0.1 m."
        :too_long => "{needs}, which is too long. The most is 100000 m."
        :too_heavy => "{needs}, which is too heavy. The most is ±10000000 kg."
        :still_off(excess) =>
          "{needs}, to the nearest 0.1 m, and would still be {describe_excess(excess)}."
      }
    }
  }
}
