import ./parts { Connector, Part, Target }
import ./samples { at_depth, at_height, buoy, design_of, meter, release, shackle, spheres, wire }

fn warnings_of(above_anchor: [Part], connectors: [Connector] = []) -> List<Text> {
  Survey(design_of(above_anchor, connectors)).warnings()
}

test "a sound line has no warnings" {
  expect warnings_of([buoy, meter, wire, spheres, release], [shackle]) == []
}

test "only the instrument below the backup floats is marked" {
  expect warnings_of([buoy, meter, spheres, meter, release])
    == ["#4 Meter stays sunk after a break between #3 and #4."]
}

test "a line with no release loses its instruments" {
  expect warnings_of([buoy, meter]) == [
    "#2 Meter stays sunk even if nothing breaks.",
    "There's no release to free the line from #3 Anchor.",
  ]
}

test "an open joint names both fittings" {
  expect warnings_of([buoy, Part { ..release, top: "pin" }])
    == ["No adapter is listed from eye to pin, above #2 Release."]
}

test "a part or a connector may bear its strength, but no more" {
  expect warnings_of([buoy, Part { ..release, strength: 300 }]) == []
  expect warnings_of([buoy, Part { ..release, strength: 299.99 }])
    == ["#2 Release bears 300.00 kg, but is rated 299.99 kg."]
  expect warnings_of([buoy, release], [Connector { ..shackle, strength: 300 }]) == []
  expect warnings_of([buoy, release], [Connector { ..shackle, strength: 299.99 }])
    == ["The connector above #2 Release is too weak for 300.00 kg."]
}

test "a rope above the top float can't stand" {
  expect warnings_of([wire, buoy, release])
    == ["The line goes slack below #1 Wire, for lack of lift."]
}

test "a line may reach the surface, but not pass it" {
  expect warnings_of([buoy, Part { ..wire, length: 996.9 }, release]) == []
  expect warnings_of([buoy, Part { ..wire, length: 996.901 }, release])
    == ["#1 Buoy reaches 0.001 m above the surface."]
}

test "the anchor has to outweigh the lift" {
  expect warnings_of([Part { ..buoy, given_weight: :whole(-1029.99) }, release]) == []
  expect warnings_of([Part { ..buoy, given_weight: :whole(-1030) }, release])
    == ["#3 Anchor weighs 1000.00 kg, and can't hold 1000.00 kg."]
}

test "a part may be as far from its target as its allowance, either way, but no farther" {
  (target, miss): (Target, Str) = each(
    (at_depth(999, 0), ""),
    (at_depth(998.5, 0.5), ""),
    (at_depth(999.5, 0.5), ""),
    (at_height(1.5, 0.5), ""),
    (at_height(0.5, 0.5), ""),
    (at_depth(998.499, 0.5), "0.501 m too deep for its target depth of 998.499 m"),
    (at_depth(1200, 0.5), "201.000 m too shallow for its target depth of 1200.000 m"),
    (at_height(1.501, 0.5), "0.501 m too deep for its target height of 1.501 m"),
    (at_height(0.499, 0.5), "0.501 m too shallow for its target height of 0.499 m"),
  )
  expected: List<Text> = if miss.is_empty() { [] } else { ["#2 Release is {miss}."] }
  expect warnings_of([buoy, Part { ..release, target }]) == expected
}
