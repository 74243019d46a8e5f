import ./design { Design }
import ./model
import ./parts { Connector, Part, Weight }
import ./samples { buoy, design_of, meter, release, sample_part, shackle, spheres, wire }
import ./sketch { LineKind, Sketch }

fn fates(above_anchor: [Part], broken: Size) -> List<Fate> {
  pieces(Line(design_of(above_anchor)), broken).map(piece => piece.fate)
}

test "with only a top float, a break below it sinks the rest" {
  line = Line(design_of([buoy, meter, wire, release], [shackle]))
  expect pieces(line, 1) == [
    Piece { first: 0, end: 1, lift: 299, fate: :adrift },
    Piece { first: 1, end: 4, lift: -113, fate: :sunk },
    Piece { first: 4, end: 5, lift: -1001, fate: :anchored },
  ]
  expect sinking_break(line, 1) == 1
}

test "backup floats bring the remainder up" {
  line = Line(design_of([buoy, meter, wire, spheres, release], [shackle]))
  expect remainder(line, 1) == Piece { first: 1, end: 5, lift: 6, fate: :recovered }
  expect sinking_break(line, 1) is none
}

test "a piece that's exactly neutral stays sunk" {
  expect fates([buoy, meter, Part { ..spheres, given_weight: :whole(-50) }, release], 1)[1] == :sunk
  expect fates([buoy, meter, Part { ..spheres, given_weight: :whole(-50.01) }, release], 1)[1]
    == :recovered
}

test "the piece above a break can sink too" {
  expect fates([meter, buoy, release], 1) == [:sunk, :recovered, :anchored]
}

test "an instrument with no release below it is lost even without a break" {
  expect sinking_break(Line(design_of([buoy, release, spheres, meter])), 3) == no_cut
  expect sinking_break(Line(design_of([Part { ..meter, given_weight: :whole(-50) }])), 0) == no_cut
}

test "of two releases, the lower opens" {
  expect released_joint(Line(design_of([buoy, release, meter, release, wire]))) == 4
}

test "a break below the release sets the whole line adrift" {
  expect fates([buoy, meter, release, wire], 3) == [:adrift, :anchored]
  expect fates([buoy, meter, release, wire], 4) == [:adrift, :sunk, :anchored]
}

test "a heavy chain holds a broken line down until the release opens" {
  chain = sample_part(:rope, "Chain", 500, 400)
  expect fates([buoy, meter, release, chain], 4) == [:recovered, :sunk, :anchored]
}

fn check_every_break(design: Design) {
  line = Line(design)
  breaks = model.positions(design)
  for broken in breaks {
    expected = model.pieces(design, broken)
    expect pieces(line, broken) == expected
    expect remainder(line, broken) == expected.first_where(piece => piece.first == broken)
    expect lost_instruments(line, broken) == model.lost_instruments(design, broken)
  }

  for at in 0..line.sections.size {
    expect sinking_break(line, at)
      == breaks.find_where(broken => not model.surfaces(design, at, broken))
  }
}

// Small weights make exact ties common.
type SmallWeight = Int where -8 <= it <= 3

test "every break of a shackled line agrees with the model" (drawn: List<(LineKind, SmallWeight)>) {
  above_anchor = drawn.map(((kind, weight)) => sample_part(kind, "Part", 1, Weight(weight)))
  check_every_break(design_of(above_anchor, [shackle]))
}

test "every break agrees with the model, whatever the joints are" (sketch: Sketch) {
  check_every_break(sketch.design())
}
