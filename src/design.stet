// What the technician enters: the water's depth, the parts in order, and the connectors on hand.
import json { Json }
import ./joints { first_fitting, fits, has_ends, is_first_fitting, is_listed }
import ./parts { Connector, Length, Part, Target }

pub type Design {
  pub water_depth: Length,
  pub readonly parts: List<Part>,  // From top to bottom.
  pub readonly connectors: List<Connector>,
}
  // This only words a file's refusal. A message on the claims would stop `stet check` from
  // comparing the saved types, now that Part has an upgrade.
  where parts.size > 0
      and every at in 0..parts.size { (parts[at].kind is :anchor) == (at == parts.size - 1) },
    "the parts must end in an anchor, and have no other",
    every at in 0..parts.size {
      not (parts[at].choice is some(entry) and entry >= connectors.size)
    }, "a part's choice must be one of the listed connectors, counting from 0"
  claim @parts.size > 0
  claim every at in 0..@parts.size { (@parts[at].kind is :anchor) == (at == @parts.size - 1) }
  claim every at in 0..@parts.size {
    not (@parts[at].choice is some(entry) and entry >= @connectors.size)
  }

pub Design is Json { is_saved = true }

pub table Refusal | message: Str {
  anchor_stays    | "The line has one anchor, which stays at the bottom."
  already_at_top  | "That part is already at the top."
  takes_no_target | "Only a float, an instrument or a release can have a target."
  not_a_rope      | "Only a rope can be variable."
  has_no_quote    | "This rope can't be variable until it has a quote. Edit it to give one."
  no_joint_above  | "The top part has no joint above it."
  nothing_fits    | "No listed connector fits the joint above this part."
}

// A bare anchor.
pub fn Design.new(water_depth: Length, anchor: Part) -> Design {
  require anchor.kind is :anchor, anchor.choice is none
  claim result.water_depth == water_depth and result.parts == [anchor] and result.connectors == []

  Design { water_depth, parts: [anchor], connectors: [] }
}

// A choice is used if there's a joint above its part, and its entry fits that joint.
pub type Choice = absent | used(entry: Size) | unused

pub fn Design.choice_at(self, at: Size) -> Choice {
  require at < @parts.size
  spec part = @parts[at]
  claim result == match part.choice {
    none => Choice.absent
    some(chosen) if at > 0 and has_ends(@connectors[chosen], @parts[at - 1].bottom, part.top) =>
      Choice.used(chosen)
    some(_) => Choice.unused
  }

  entry = @parts[at].choice else return :absent
  is_used = at > 0 and fits(@connectors[entry], @parts[at - 1].bottom, @parts[at].top)
  if is_used { :used(entry) } else { :unused }
}

pub fn Design.to_json(self) -> Text {
  claim json.means_as_saved(result, self)

  json.pretty(json.encode(self)) + "\n"
}

// An unknown field is refused, because the next save would drop it.
pub fn Design.from_json(contents: [u8]) -> Design { json.decode_saved<Design>(contents) }

// No design can be saved that would then be refused, or come back changed.
pub proof fn reads_back(design: Design) {
  claim (Design.from_json(design.to_json()) catch _ { none }) == design
}

// The water and the connectors are as they were.
spec fn differs_only_in_parts(after: Design, before: Design) -> Bool {
  after.water_depth == before.water_depth and after.connectors == before.connectors
}

// The part at `upper` has changed places with the one below it, and nothing else has changed.
pub spec fn is_swapped(after: Design, before: Design, upper: Int) -> Bool {
  0 <= upper < before.parts.size - 1
    and after.parts.size == before.parts.size
    and after.parts[upper] == before.parts[upper + 1]
    and after.parts[upper + 1] == before.parts[upper]
    and differs_only_in_parts(after, before)
    and every at in 0..after.parts.size {
      at == upper or at == upper + 1 or after.parts[at] == before.parts[at]
    }
}

pub fn Design.insert_above(edit self, at: Size, take part: Part) {
  require at < @parts.size, is_listed(part.choice, @connectors)
  claim fails == (part.kind is :anchor)
  claim if succeeds { @parts == (old @parts)[..at] + [part] + (old @parts)[at..] }
  claim if fails { self == old self } else { differs_only_in_parts(self, old self) }

  if part.kind is :anchor { fail Refusal.anchor_stays }
  @parts.insert(at, part)
}

// The copy goes above the original, and is fixed and has no target or choice.
pub fn Design.copy_part(edit self, at: Size) {
  require at < @parts.size
  spec before = old @parts
  claim fails == (at == before.size - 1)
  claim if succeeds {
    @parts
      == before[..at]
        + [Part { ..before[at], target: none, is_variable: false, choice: none }]
        + before[at..]
  }

  claim if fails { self == old self } else { differs_only_in_parts(self, old self) }

  @insert_above(at, Part { ..@parts[at], target: none, is_variable: false, choice: none })
}

pub fn Design.replace_part(edit self, at: Size, take part: Part) {
  require at < @parts.size, is_listed(part.choice, @connectors)
  claim succeeds == ((part.kind is :anchor) == (at == (old @parts).size - 1))
  claim if succeeds {
    @parts == (old @parts)[..at] + [part] + (old @parts)[at + 1..]
  }

  claim if fails { self == old self } else { differs_only_in_parts(self, old self) }

  if (part.kind is :anchor) != (@parts[at].kind is :anchor) { fail Refusal.anchor_stays }
  @parts[at] = part
}

pub fn Design.set_target(edit self, at: Size, target: Target?) {
  require at < @parts.size
  spec before = old @parts
  claim fails == (before[at].kind is :rope | :anchor)
  claim if succeeds {
    @parts == before[..at] + [Part { ..before[at], target }] + before[at + 1..]
  }

  claim if fails { self == old self } else { differs_only_in_parts(self, old self) }

  if not @parts[at].kind.takes_target() { fail Refusal.takes_no_target }
  @parts[at].target = target
}

pub fn Design.toggle_variable(edit self, at: Size) {
  require at < @parts.size
  spec before = old @parts
  claim succeeds == (before[at].kind is :rope and before[at].given_weight is :quoted(_))
  claim if succeeds {
    @parts
      == before[..at]
        + [Part { ..before[at], is_variable: not before[at].is_variable }]
        + before[at + 1..]
  }

  claim if fails { self == old self } else { differs_only_in_parts(self, old self) }

  if @parts[at].kind is not :rope { fail Refusal.not_a_rope }
  if @parts[at].given_weight is :whole(_) { fail Refusal.has_no_quote }
  @parts[at].is_variable = not @parts[at].is_variable
}

// Chooses the next listed connector that fits the joint above a part, or none after the last. A
// choice that's unused is just cleared.
pub fn Design.choose_next_connector(edit self, at: Size) {
  require at < @parts.size
  spec before = old @parts
  claim succeeds
    == (before[at].choice is not none
      or (at > 0 and any connector in @connectors {
        has_ends(connector, before[at - 1].bottom, before[at].top)
      }))

  claim if succeeds { differs_only_in_choice(self, old self, at) } else { self == old self }
  claim if succeeds { is_next_choice(@parts[at].choice, old self, at) }

  start = match @choice_at(at) {
    :absent => 0
    :used(entry) => entry + 1
    :unused => {
      @parts[at].choice = none
      return
    }
  }

  if at == 0 { fail Refusal.no_joint_above }
  next = first_fitting(@parts[at - 1].bottom, @parts[at].top, @connectors, start)
  if next is none and start == 0 { fail Refusal.nothing_fits }
  @parts[at].choice = next
}

pub spec fn differs_only_in_choice(after: Design, before: Design, at: Int) -> Bool {
  0 <= at < before.parts.size
    and after.parts.size == before.parts.size
    and after.parts[at] == Part { ..before.parts[at], choice: after.parts[at].choice }
    and differs_only_in_parts(after, before)
    and every other in 0..after.parts.size {
      other == at or after.parts[other] == before.parts[other]
    }
}

spec fn is_next_choice(next: Size?, before: Design, at: Int) -> Bool {
  require 0 <= at < before.parts.size

  if at == 0 { return next is none }
  (upper, lower) = (before.parts[at - 1].bottom, before.parts[at].top)
  start = match before.parts[at].choice {
    some(entry) if has_ends(before.connectors[entry], upper, lower) => entry + 1
    some(_) => return next is none
    none => 0
  }

  is_first_fitting(next, upper, lower, before.connectors, start)
}

// The caller has to know that the rope wouldn't be too heavy.
pub fn Design.set_length(edit self, at: Size, length: Length) {
  require at < @parts.size
  spec before = old @parts
  claim @parts == before[..at] + [Part { ..before[at], length }] + before[at + 1..]
  claim differs_only_in_parts(self, old self)

  @parts[at].length = length
}

pub fn Design.remove_part(edit self, at: Size) {
  require at < @parts.size
  claim fails == (at == (old @parts).size - 1)
  claim if succeeds { @parts == (old @parts)[..at] + (old @parts)[at + 1..] }
  claim if fails { self == old self } else { differs_only_in_parts(self, old self) }

  if @parts[at].kind is :anchor { fail Refusal.anchor_stays }
  @parts.remove(at)
}

// Swaps a part with the one above it.
pub fn Design.move_up(edit self, at: Size) {
  require at < @parts.size
  claim succeeds == (0 < at < (old @parts).size - 1)
  claim is_permutation(@parts, old @parts)
  claim if fails { self == old self } else { is_swapped(self, old self, at - 1) }

  if @parts[at].kind is :anchor { fail Refusal.anchor_stays }
  if at == 0 { fail Refusal.already_at_top }
  @parts.swap(at - 1, at)
}

// Swaps a part with the one below it.
pub fn Design.move_down(edit self, at: Size) {
  require at < @parts.size
  claim succeeds == (at < (old @parts).size - 2)
  claim is_permutation(@parts, old @parts)
  claim if fails { self == old self } else { is_swapped(self, old self, at) }

  if @parts[at].kind is :anchor { fail Refusal.anchor_stays }
  @move_up(at + 1)
}

pub fn Design.add_connector(edit self, take connector: Connector) {
  claim @connectors == old @connectors + [connector]
  claim @parts == old @parts and @water_depth == old @water_depth

  @connectors.push(connector)
}

pub fn Design.replace_connector(edit self, entry: Size, take connector: Connector) {
  require entry < @connectors.size
  spec before = old @connectors
  claim @connectors == before[..entry] + [connector] + before[entry + 1..]
  claim @parts == old @parts and @water_depth == old @water_depth

  @connectors[entry] = connector
}

// A choice of this entry goes with it, and those of later ones move up with theirs.
pub fn Design.remove_connector(edit self, entry: Size) {
  require entry < @connectors.size
  spec before = old self
  claim @connectors == before.connectors[..entry] + before.connectors[entry + 1..]
  claim @parts.size == before.parts.size and @water_depth == before.water_depth
  claim every at in 0..@parts.size {
    @parts[at] == Part { ..before.parts[at], choice: @parts[at].choice }
      and choice_is_kept(@parts[at].choice, before.parts[at].choice, entry)
  }

  for edit part in @parts {
    if part.choice is some(chosen) and chosen >= entry {
      part.choice = if chosen == entry { none } else { chosen - 1 }
    }
  }

  @connectors.remove(entry)
}

// Putting the removed entry back would give the choice that there was, unless it was of that entry.
spec fn choice_is_kept(after: Size?, before: Size?, removed: Int) -> Bool {
  now = after else return before is none or before == removed
  before is some(earlier) and earlier == if now < removed { now } else { now + 1 }
}
