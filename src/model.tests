// A slow model of a mooring, for tests to compare with. It's written from README.md and NOTES.md,
// reads only the design, and mustn't call the code that it checks.
import ./design { Design }
import ./parts { Connector, Kilograms, Meters, Part }
import ./recovery { Fate, Piece }

// The lightest whole number of hundredths that's no less than the rope's exact weight.
pub fn rope_weight(kilograms: Kilograms, per: Meters, length: Meters) -> Kilograms {
  scaled = kilograms.units * length.units
  var hundredths = scaled / per.units - 1
  while hundredths * per.units < scaled { hundredths += 1 }
  Kilograms.units(hundredths)
}

pub fn part_weight(part: Part) -> Kilograms {
  match part.given_weight {
    :whole(kilograms) => kilograms
    :quoted(quote) => rope_weight(quote.kilograms, quote.meters, part.length)
  }
}

// The positions of the listed connectors that fit the joint above a part.
pub fn entries_that_fit(design: Design, at: Int) -> List<Size> {
  if not 0 < at < design.parts.size { return [] }
  ends = (design.parts[at - 1].bottom, design.parts[at].top)
  var entries = List<Size>()
  for entry, listed in design.connectors {
    fits = ends == (listed.one_end, listed.other_end) or ends == (listed.other_end, listed.one_end)
    if fits { entries.push(entry) }
  }

  entries
}

pub fn entry_above(design: Design, at: Int) -> Size? {
  var best: Size? = none, best_strength = Kilograms(0)
  for entry in entries_that_fit(design, at) {
    if design.parts[at].choice == entry { return entry }
    strength = design.connectors[entry].strength
    if strength > best_strength { (best, best_strength) = (entry, strength) }
  }

  best
}

pub fn connector_above(design: Design, at: Int) -> Connector? {
  design.connectors[try entry_above(design, at)]
}

pub fn is_open_above(design: Design, at: Int) -> Bool {
  at > 0
    and design.parts[at - 1].bottom != design.parts[at].top
    and connector_above(design, at) is none
}

pub fn height(design: Design, at: Int) -> Meters {
  var total = Meters(0)
  for below in at + 1..design.parts.size {
    total += design.parts[below].length + (connector_above(design, below)?.length else 0)
  }

  total
}

// The depth that a part should be at, whichever way its target was given.
pub fn wanted_depth(design: Design, at: Int) -> Meters? {
  target = try design.parts[at].target
  if target.measure is :depth { target.meters } else { design.water_depth - target.meters }
}

pub fn too_deep_by(design: Design, at: Int) -> Meters? {
  design.water_depth - height(design, at) - (try wanted_depth(design, at))
}

pub fn is_off(design: Design, at: Int) -> Bool {
  too_deep_by(design, at) is some(distance)
    and design.parts[at].target is some(target)
    and (distance > target.allowance or -distance > target.allowance)
}

// The tension just below a part.
pub fn tension_below(design: Design, at: Int) -> Kilograms {
  var total = Kilograms(0)
  for above in 0..=at {
    total -= part_weight(design.parts[above]) + (connector_above(design, above)?.weight else 0)
  }

  total
}

// Walks down the line, and weighs what it has passed each time that it comes to a loose end.
fn walk(design: Design, broken: Int, is_released: Bool) -> List<Piece> {
  var found = List<Piece>(), first: Size = 0, weight = Kilograms(0)
  for at, part in design.parts {
    connector = connector_above(design, at + 1)?.weight else 0
    lets_go = is_released
      and part.kind is :release
      and design.parts[at + 1..].all(low => low.kind is not :release)
    weight += part_weight(part)
    if not lets_go { weight += connector }
    if lets_go or broken == at + 1 or part.kind is :anchor {
      fate: Fate = if part.kind is :anchor {
        :anchored
      } else if weight < 0 {
        :recovered
      } else {
        :sunk
      }

      found.push(Piece { first, end: at + 1, lift: -weight, fate })
      (first, weight) = (at + 1, connector)
    }
  }

  found
}

// Whatever comes up before the release has opened is adrift.
pub fn pieces(design: Design, broken: Int) -> List<Piece> {
  top = walk(design, broken, is_released: false)[0]
  walk(design, broken, is_released: true).map(piece => {
    has_left = top.fate is :recovered and piece.end <= top.end
    if piece.fate is :recovered and has_left { Piece { ..piece, fate: :adrift } } else { piece }
  })
}

pub fn surfaces(design: Design, at: Int, broken: Int) -> Bool {
  pieces(design, broken)
    .any(piece => piece.first <= at < piece.end and piece.fate is :recovered | :adrift)
}

pub fn positions(design: Design) -> List<Size> { List.filled_by(design.parts.size, at => at) }

pub fn lost_instruments(design: Design, broken: Int) -> List<Size> {
  positions(design)
    .filter(at => design.parts[at].kind is :instrument and not surfaces(design, at, broken))
}

pub fn is_marked(design: Design, at: Size) -> Bool {
  positions(design).any(broken => lost_instruments(design, broken).has(at))
}

pub type Fit =
  | fitted(Design)
  | open_joint
  | no_targets
  | no_rope(Size)
  | too_short(Size)
  | too_long(Size)
  | too_heavy(Size)
  | still_off(Size)

fn rope_of(design: Design, at: Int) -> Size? {
  var lowest: Size? = none
  for below in positions(design)[at + 1..] {
    if design.parts[below].target is not none { break }
    if design.parts[below].is_variable { lowest = below }
  }

  lowest
}

// Measures the whole line again for each target.
pub fn fit(take design: Design) -> Fit {
  if positions(design).any(at => is_open_above(design, at)) { return :open_joint }
  if not design.parts.any(part => part.target is not none) { return :no_targets }
  for at in positions(design).reversed() {
    if not is_off(design, at) { continue }
    rope = rope_of(design, at) else return :no_rope(at)
    exact = design.parts[rope].length + (too_deep_by(design, at) else panic("it has a target"))
    shorter = Meters.units(exact.units - exact.units.floor_mod(100))
    length = if exact - shorter <= shorter + 0.1 - exact { shorter } else { shorter + 0.1 }
    if length < 0.1 { return :too_short(at) }
    if length > 100_000 { return :too_long(at) }
    :quoted(quote) = design.parts[rope].given_weight else panic("it's variable")
    if rope_weight(quote.kilograms, quote.meters, length).abs() > 10_000_000 {
      return :too_heavy(at)
    }

    design.replace_part(rope, Part { ..design.parts[rope], length }) catch _ {
      panic("it's a rope")
    }

    if is_off(design, at) { return :still_off(at) }
  }

  :fitted(design)
}
