import ./parts { Part }
import ./samples { adapter, buoy, design_of, meter, release, shackle }

test "the sheet lists the warnings, each part and joint in order, and the connectors" {
  design = design_of([buoy, meter, Part { ..release, bottom: "pin" }], [adapter, shackle])
  expect deck_list(Survey(design)) == """
    DECK ASSEMBLY LIST
    Water depth 1000.000 m. Depths and heights are of each part's lower end.

    WARNINGS
    ! #2 Meter stays sunk after a break between #1 and #2.

    ASSEMBLY, TOP TO BOTTOM
         #  Item         Length m   Depth m  Height m
    [ ]  1  Buoy            1.200   997.050     2.950
    [ ]       + Shackle     0.100
    [ ]  2  Meter           0.750   997.900     2.100  MAY STAY SUNK
    [ ]       + Shackle     0.100
    [ ]  3  Release         0.900   998.900     1.100
    [ ]       + Adapter     0.100
    [ ]  4  Anchor          1.000  1000.000     0.000

    CONNECTORS NEEDED
    2 x  Shackle  eye to eye  rated 2000.00 kg
    1 x  Adapter  eye to pin  rated 2000.00 kg

    """
}

test "a sound line that needs no connectors says so" {
  sheet = deck_list(Survey(design_of([buoy, release], [adapter])))
  expect sheet.contains("No warnings.") and sheet.count("+ join directly") == 2
  expect sheet.ends_with("CONNECTORS NEEDED\nNone.\n")
}

test "a line with an open joint gets no assembly steps" {
  design = design_of([buoy, Part { ..release, bottom: "pin" }], [shackle])
  expect deck_list(Survey(design)) == """
    NOT READY TO ASSEMBLE
    List an adapter for each open joint.

    WARNINGS
    ! No adapter is listed from pin to eye, above #3 Anchor.

    """
}
