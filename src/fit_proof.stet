// The terms that a fit's claims use, and the lemmas that prove them. None of this runs.
part of fit

pub spec fn is_on_target(line: Line) -> Bool {
  every at in 0..line.sections.size {
    if line.sections[at].part.target is some(target) {
      is_within(target, length_of(line.sections[at + 1..]), line.design.water_depth)
    }
  }
}

// Nothing has changed but variable ropes, which have been cut to whole tenths of a meter.
pub spec fn differs_only_in_cuts(after: Design, before: Design) -> Bool {
  after.water_depth == before.water_depth
    and after.connectors == before.connectors
    and after.parts.size == before.parts.size
    and every at in 0..after.parts.size { is_same_or_cut(after.parts[at], before.parts[at]) }
}

spec fn is_same_or_cut(after: Part, before: Part) -> Bool {
  (after.kind, after.name, after.strength, after.given_weight)
      == (before.kind, before.name, before.strength, before.given_weight)
    and (after.top, after.bottom, after.target, after.is_variable, after.choice)
      == (before.top, before.bottom, before.target, before.is_variable, before.choice)
    and (after.length == before.length
      or (before.is_variable and after.length >= 0.1 and after.length.units % 100 == 0))
}

// How much longer the parts from this one down have become.
spec fn gain_from(at: Int, after: [Part], before: [Part]) -> Meters {
  require 0 <= at <= before.size, after.size == before.size

  after[at..].sum(part => part.length) - before[at..].sum(part => part.length)
}

// With these lengths, the parts from `first` down are within their allowances.
spec fn are_settled_from(first: Int, parts: [Part], line: Line) -> Bool {
  require 0 <= first, parts.size == line.sections.size

  every at in first..parts.size {
    if line.design.parts[at].target is some(target) {
      height = length_of(line.sections[at + 1..]) + gain_from(at + 1, parts, line.design.parts)
      is_within(target, height, line.design.water_depth)
    }
  }
}

proof fn cut_raises_only_those_above(after: [Part], before: [Part], rope: Int) {
  require 0 <= rope < before.size, after.size == before.size
  require every other in 0..before.size { other == rope or after[other] == before[other] }
  claim every at in 0..before.size + 1 {
    gain_from(at, after, before)
      == if at <= rope { after[rope].length - before[rope].length } else { 0 }
  }
}

// Cutting ropes changes no joint, so each height changes by just what the ropes below have gained.
proof fn heights_follow_lengths(after: Line, before: Line) {
  require differs_only_in_cuts(after.design, before.design)
  claim every at in 0..before.sections.size + 1 {
    length_of(after.sections[at..])
      == length_of(before.sections[at..]) + gain_from(at, after.design.parts, before.design.parts)
  } by {
    height_follows_lengths(after, before, at)
  }
}

proof fn height_follows_lengths(after: Line, before: Line, at: Int) {
  require differs_only_in_cuts(after.design, before.design), 0 <= at <= before.sections.size
  claim length_of(after.sections[at..])
    == length_of(before.sections[at..]) + gain_from(at, after.design.parts, before.design.parts)
  decreases before.sections.size - at

  if at < before.sections.size {
    parts = before.design.parts
    if at > 0 {
      only_one_joint_is_right(
        after.sections[at].joint,
        before.sections[at].joint,
        parts[at - 1].bottom,
        parts[at].top,
        before.design.connectors,
        parts[at].choice,
      )
    }

    height_follows_lengths(after, before, at + 1)
  }
}
