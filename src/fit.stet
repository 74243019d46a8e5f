// Works out the lengths of the variable ropes that put each part at its target.
part fit_proof, fit_wording

import ./design { Design }
import ./joints { only_one_joint_is_right }
import ./line { Line, length_of }
import ./parts { Length, Meters, Part }
import ./survey { Hazard, Survey, part_label }
import ./targets { describe_excess, excess_depth, is_within }

// Nobody cuts finer than this on deck.
const cutting_step = Meters(0.1)

// Why a fit was refused. Each position is a part's.
pub type Unfit = open_joint(above: Size) | no_targets | out_of_reach(at: Size, Obstacle)

// What keeps a part from its target.
pub type Obstacle = no_rope | bad_cut(rope: Size, length: Meters, Flaw)

pub type Flaw = too_short | too_heavy | still_off(excess: Meters)

pub fn fit(line: Line) -> Design {
  claim if succeeds {
    every fitted: Line {
      if fitted.design == result { is_on_target(fitted) }
    }
  }

  claim if succeeds { differs_only_in_cuts(result, line.design) }

  // A line that needs no fitting is left as it is, and one that can't be measured is refused.
  spec can_try = (every section in line.sections { section.joint is not :open })
    and any part in line.design.parts { part.target is not none }
  claim if not can_try { fails } else if is_on_target(line) { succeeds and result == line.design }

  if line.sections.find_last_where(section => section.joint is :open) is some(above) {
    fail Unfit.open_joint(above)
  }

  parts = line.design.parts
  if parts.all(part => part.target is none) { fail Unfit.no_targets }

  var design: Design = line.design
  var gained = Meters(0)       // How much longer the ropes below this part have become.
  var next_rope: Size? = none  // The lowest variable rope above the last target.
  for at, part in reverse parts {
    invariant differs_only_in_cuts(design, line.design)
    invariant if is_on_target(line) { design == line.design }
    invariant every above in 0..at { design.parts[above] == parts[above] }
    invariant gained == gain_from(at, design.parts, parts)
    invariant are_settled_from(at, design.parts, line)
    invariant if next_rope is some(rope) {
      at <= rope < parts.size and parts[rope].is_variable and every between in at..rope + 1 {
        parts[between].target is none and design.parts[between] == parts[between]
      }
    }

    // The line below is at least as long as the rope in it that's to be cut next.
    invariant length_of(line.sections[at..]) + gained
      >= if next_rope is some(rope) { parts[rope].length } else { 0 }

    if part.is_variable and next_rope is none { next_rope = at }
    target = part.target else continue
    own_rope = next_rope.take()
    excess = excess_depth(target, line.height(at) + gained, design.water_depth)
    if excess.abs() <= target.allowance { continue }

    rope = own_rope else fail Unfit.out_of_reach(at, :no_rope)
    length = nearest_cut(parts[rope].length + excess)
    if flaw_of(parts[rope], length, excess, target.allowance) is some(flaw) {
      fail Unfit.out_of_reach(at, :bad_cut(rope, length, flaw))
    }

    spec uncut = design.parts
    design.set_length(rope, length)
    proof cut_raises_only_those_above(design.parts, uncut, rope)
    gained += length - parts[rope].length
  }

  prove every fitted: Line {
    if fitted.design == design { is_on_target(fitted) }
  } by {
    heights_follow_lengths(fitted, line)
  }

  design
}

// The nearest tenth of a meter, or the shorter of two as near.
fn nearest_cut(exact: Meters) -> Meters {
  claim result.units % 100 == 0 and exact - 0.05 <= result < exact + 0.05

  cutting_step * (exact - cutting_step.div(2, :down)).units.ceil_div(cutting_step.units)
}

// Why a rope can't be cut to this length, for a part that's now too deep by `excess`.
fn flaw_of(rope: Part, length: Meters, excess: Meters, allowance: Length) -> Flaw? {
  // No cut is too long. A rope is below its part, which no target puts over 100,000 m high.
  proved require length <= 100_000

  :quoted(quote) = rope.given_weight else panic("a variable rope has a quote")
  if length < cutting_step { return :too_short }
  if quote.is_too_heavy_at(length) { return :too_heavy }
  left = excess - (length - rope.length)
  if left.abs() > allowance { :still_off(left) } else { none }
}
