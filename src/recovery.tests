import ./parts { Connector, Kind, Part, Weight }
import ./samples { buoy, design_of, meter, release, sample_part, shackle, spheres, wire }

fn fates(above_anchor: [Part], broken: Size) -> List<Fate> {
  pieces(Line(design_of(above_anchor)), broken).map(piece => piece.fate)
}

test "with only a top float, a break below it sinks the rest" {
  line = Line(design_of([buoy, meter, wire, release], [shackle]))
  expect pieces(line, 1) == [
    Piece { first: 0, end: 1, lift: 299, fate: :adrift },
    Piece { first: 1, end: 4, lift: -113, fate: :sunk },
    Piece { first: 4, end: 5, lift: -1001, fate: :anchored },
  ]
  expect sinking_break(line, 1) == 1
}

test "backup floats bring the remainder up" {
  line = Line(design_of([buoy, meter, wire, spheres, release], [shackle]))
  expect remainder(line, 1) == Piece { first: 1, end: 5, lift: 6, fate: :recovered }
  expect sinking_break(line, 1) is none
}

test "a piece that's exactly neutral stays sunk" {
  expect fates([buoy, meter, Part { ..spheres, weight: -50 }, release], 1)[1] == :sunk
  expect fates([buoy, meter, Part { ..spheres, weight: -50.01 }, release], 1)[1] == :recovered
}

test "the piece above a break can sink too" {
  expect fates([meter, buoy, release], 1) == [:sunk, :recovered, :anchored]
}

test "an instrument with no release below it is lost even without a break" {
  expect sinking_break(Line(design_of([buoy, release, spheres, meter])), 3) == no_cut
  expect sinking_break(Line(design_of([Part { ..meter, weight: -50 }])), 0) == no_cut
}

test "of two releases, the lower opens" {
  expect released_joint(Line(design_of([buoy, release, meter, release, wire]))) == 4
}

test "a break below the release sets the whole line adrift" {
  expect fates([buoy, meter, release, wire], 3) == [:adrift, :anchored]
  expect fates([buoy, meter, release, wire], 4) == [:adrift, :sunk, :anchored]
}

test "a heavy chain holds a broken line down until the release opens" {
  chain = Part { ..wire, weight: 400 }
  expect fates([buoy, meter, release, chain], 4) == [:recovered, :sunk, :anchored]
}

// A slow model of a line with a shackle at every joint. It walks down the line, and weighs what it
// has passed each time that it comes to a loose end.
fn model_surfacing(above_anchor: [Part], broken: Int) -> List<Int> {
  var surfacing = List<Int>(), in_hand = List<Int>(), weight = Kilograms(0)
  for at, part in above_anchor {
    in_hand.push(at)
    weight += part.weight
    lets_go = part.kind is :release and above_anchor[at + 1..].all(low => low.kind is not :release)
    if not lets_go { weight += shackle.weight }
    if lets_go or broken == at + 1 {
      if weight < 0 { surfacing.extend(in_hand) }
      in_hand.clear()
      weight = shackle.weight
    }
  }

  surfacing
}

// Small weights make exact ties common.
type SmallWeight = Int where -8 <= it <= 3
type LineKind = Kind where it is not :anchor

test "every break of any line agrees with the model" (drawn: List<(LineKind, SmallWeight)>) {
  above_anchor = drawn.map(((kind, weight)) => sample_part(kind, "Part", 1, Weight(weight)))
  line = Line(design_of(above_anchor, [shackle]))
  surfacing = List.filled_by(line.sections.size, broken => model_surfacing(above_anchor, broken))
  for broken, expected in surfacing {
    afloat = pieces(line, broken).filter(piece => not piece.fate.is_lost)
    expect afloat.flat_map(piece => List.filled_by(piece.end - piece.first, n => piece.first + n))
      == expected
  }

  for at in 0..line.sections.size {
    expect sinking_break(line, at) == surfacing.find_where(risen => not risen.has(at))
  }
}
