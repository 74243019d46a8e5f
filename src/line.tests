import ./samples { adapter, buoy, design_of, meter, release, sample_part, shackle, wire }

test "heights and depths count every part and connector below" {
  line = Line(design_of([buoy, meter, wire, release], [shackle]))
  expect List.filled_by(5, at => line.height(at)) == [503.05, 502.2, 2.1, 1.1, 0]
  expect line.depth(0) == 496.95 and line.top_depth(0) == 495.75
  expect line.depth(4) == 1000
}

test "tension is the lift of everything above" {
  line = Line(design_of([buoy, meter, wire, release], [shackle]))
  expect List.filled_by(5, at => line.top_tension(at)) == [0, 299, 278, 217, 186]
  expect List.filled_by(5, at => line.peak_tension(at)) == [300, 299, 278, 217, 186]
  expect line.bottom_tension(2) == 218
  expect line.weight_on_seabed() == 814
}

test "a thousand tenths of a meter make exactly a hundred" {
  line = Line(design_of([buoy] + List.filled(1000, sample_part(:rope, "Link", 0.1, 0))))
  expect line.height(0) == 101
}

test "a joint is between the bottom of one part and the top of the next" {
  pinned = Part { ..meter, top: "pin", bottom: "hook" }
  line = Line(design_of([buoy, pinned, release], [shackle, adapter]))
  expect line.sections.map(section => section.joint)
    == [:direct, :through(adapter, 1), :open, :through(shackle, 0)]
}
