// What would come back up if one joint broke and the release was then opened.
//
// Joint n is the one above part n. So a cut at joint 0 separates nothing, and stands for no cut.
import ./line { Line, Section, weight_of }
import ./parts { Kilograms }

pub const no_cut = 0

// One break and one release make three pieces at most.
pub const max_pieces = 3

pub table Fate | is_lost: Bool | text: Str {
  recovered    | false         | "rises"
  adrift       | false         | "adrift"  // It floats off at the break, with no ship waiting.
  sunk         | true          | "sinks"
  anchored     | true          | "anchored"
}

// The parts from `first` up to `end`, which are still joined to each other.
pub data Piece { first: Size, end: Size, lift: Kilograms, fate: Fate }

// The joint below the lowest release.
pub fn released_joint(line: Line) -> Size {
  claim result < line.sections.size
  claim result == no_cut or line.sections[result - 1].part.kind is :release
  claim every at in result..line.sections.size { line.sections[at].part.kind is not :release }

  lowest = line.sections.find_last_where(section => section.part.kind is :release)
  if lowest is some(at) { at + 1 } else { no_cut }
}

// The rule: a part stays sunk if it's still joined to the anchor, or its piece has no lift. Nobody
// can say which side keeps a broken joint's connector, so it weighs on both. The release lets go of
// the connector below it.
pub spec fn stays_sunk(sections: [Section], at: Int, broken: Int, released: Int) -> Bool {
  require 0 <= at < sections.size, 0 <= broken < sections.size, 0 <= released < sections.size

  (upper, lower) = (min(broken, released), max(broken, released))
  if at >= lower { return true }
  (first, end) = if at < upper { (0, upper) } else { (upper, lower) }
  dangling: Kilograms = match sections[end].joint {
    :through(connector, _) if end != released => connector.weight
    else => 0
  }

  weight_of(sections[first..end]) + dangling >= 0
}

pub spec fn survives_every_break(line: Line, at: Int) -> Bool {
  require 0 <= at < line.sections.size

  every broken in 0..line.sections.size {
    not stays_sunk(line.sections, at, broken, released_joint(line))
  }
}

// What's shown of a piece: where it ends, its lift and what becomes of it.
spec fn is_right_piece(piece: Piece, sections: [Section], broken: Int, released: Int) -> Bool {
  require 0 <= broken < sections.size, 0 <= released < sections.size

  (first, end) = (piece.first, piece.end)
  if not first < end <= sections.size { return false }
  is_between_cuts = [0, broken, released].has(first) and [sections.size, broken, released].has(end)
  is_whole = not first < broken < end and not first < released < end
  dangling: Kilograms = if end == broken and end != released {
    connector_weight(sections[end])
  } else {
    0
  }

  // Until the release opens, all that's above the break is in one piece.
  floats_off =
    end <= broken and weight_of(sections[..broken]) + connector_weight(sections[broken]) < 0
  is_right_fate = match piece.fate {
    :anchored => end == sections.size
    :sunk => end < sections.size and piece.lift <= 0
    :adrift => end < sections.size and piece.lift > 0 and floats_off
    :recovered => end < sections.size and piece.lift > 0 and not floats_off
  }

  is_between_cuts
    and is_whole
    and is_right_fate
    and piece.lift == -(weight_of(sections[first..end]) + dangling)
}

spec fn connector_weight(section: Section) -> Kilograms {
  if section.joint is :through(connector, _) { connector.weight } else { 0 }
}

// The piece that a part ends up in.
fn piece_with(line: Line, at: Size, broken: Size, released: Size) -> Piece {
  require at < line.sections.size, broken < line.sections.size, released < line.sections.size
  claim result.first <= at < result.end <= line.sections.size
  claim is_right_piece(result, line.sections, broken, released)
  claim result.fate.is_lost == stays_sunk(line.sections, at, broken, released)

  // Nobody is told to expect a piece that has the anchor in it, or is too heavy to rise.
  claim if not result.fate.is_lost {
    weight_of(line.sections[result.first..result.end]) < 0
      and every each in result.first..result.end { line.sections[each].part.kind is not :anchor }
  }

  var first: Size = 0, end = line.sections.size
  for cut in [broken, released] {
    if cut <= at { first = max(first, cut) } else { end = min(end, cut) }
  }

  var lift = lift_between(line, first, end)
  if end == broken and end != released { lift -= line.sections[broken].joint.weight() }

  fate: Fate = if end == line.sections.size {
    :anchored
  } else if lift <= 0 {
    :sunk
  } else if at < broken and line.top_tension(broken) > 0 {
    :adrift
  } else {
    :recovered
  }

  Piece { first, end, lift, fate }
}

fn lift_between(line: Line, first: Size, end: Size) -> Kilograms {
  require first <= end <= line.sections.size
  claim result == -weight_of(line.sections[first..end])

  line.lift_above(end) - line.lift_above(first)
}

// All the pieces after this break and the release, from top to bottom.
pub fn pieces(line: Line, broken: Size) -> List<Piece> {
  require broken < line.sections.size
  claim 0 < result.size <= max_pieces
  claim every piece in result {
    is_right_piece(piece, line.sections, broken, released_joint(line))
  }

  claim every piece in result {
    every at in piece.first..piece.end {
      piece.fate.is_lost == stays_sunk(line.sections, at, broken, released_joint(line))
    }
  }

  // Each part is in exactly one of them.
  claim result[0].first == 0 and result[result.size - 1].end == line.sections.size
  claim every next in 1..result.size { result[next].first == result[next - 1].end }

  released = released_joint(line)
  var found = List<Piece>(), at: Size = 0
  while at < line.sections.size {
    piece = piece_with(line, at, broken, released)
    found.push(piece)
    at = piece.end
  }

  found
}

// The piece just below a break, once the release has opened.
pub fn remainder(line: Line, broken: Size) -> Piece {
  require broken < line.sections.size
  claim result.first == broken
    and is_right_piece(result, line.sections, broken, released_joint(line))

  piece_with(line, broken, broken, released_joint(line))
}

// The instruments that this break and the release leave sunk, from top to bottom.
pub fn lost_instruments(line: Line, broken: Size) -> List<Size> {
  require broken < line.sections.size
  claim are_lost_above(result, line, broken, line.sections.size)

  found = pieces(line, broken)
  var lost = List<Size>()
  for done, piece in found {
    invariant are_lost_above(lost, line, broken, if done == 0 { 0 } else { found[done - 1].end })

    if not piece.fate.is_lost { continue }
    for at in piece.first..piece.end {
      invariant are_lost_above(lost, line, broken, at)

      if line.sections[at].part.kind is :instrument { lost.push(at) }
    }
  }

  lost
}

// The list has each instrument above `end` that stays sunk, once and in order, and nothing else.
spec fn are_lost_above(lost: [Size], line: Line, broken: Int, end: Int) -> Bool {
  require 0 <= broken < line.sections.size, 0 <= end <= line.sections.size

  (every at in lost { at < end })
    and (every next in 1..lost.size { lost[next - 1] < lost[next] })
    and every at in 0..end {
      lost.has(at)
        == (line.sections[at].part.kind is :instrument
          and stays_sunk(line.sections, at, broken, released_joint(line)))
    }
}

// The highest break that would leave a part sunk, which is `no_cut` if it's lost even without one.
pub fn sinking_break(line: Line, at: Size) -> Size? {
  require at < line.sections.size
  claim (result is none) == survives_every_break(line, at)
  claim if result is some(broken) {
    broken < line.sections.size and stays_sunk(line.sections, at, broken, released_joint(line))
  }

  claim if result is some(broken) {
    every higher in 0..broken {
      not stays_sunk(line.sections, at, higher, released_joint(line))
    }
  }

  released = released_joint(line)
  for broken in 0..line.sections.size {
    if piece_with(line, at, broken, released).fate.is_lost { return broken }
  }

  none
}
