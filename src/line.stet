// A design put together and stood upright in still water. Nothing stretches or leans.
import ./design { Design, differs_only_in_choice }
import ./joints { Joint, is_right_joint }
import ./parts { Kilograms, Meters, Part }

// A part, and the joint above it. The top part has none, which counts as a direct one.
pub data Section { joint: Joint, part: Part }

pub fn Section.length(self) -> Meters { @joint.length() + @part.length }
pub fn Section.weight(self) -> Kilograms { @joint.weight() + @part.weight() }

// A Line can't be edited, so its figures are always those of its design.
pub type Line {
  pub readonly design: Design,
  pub readonly sections: List<Section>,
  heights: List<Meters>,
  lifts: List<Kilograms>,
}
  claim is_assembly_of(@sections, @design)
  claim are_heights_of(@heights, @sections)
  claim are_lifts_of(@lifts, @sections)

spec fn is_assembly_of(sections: [Section], design: Design) -> Bool {
  sections.size == design.parts.size and every at in 0..sections.size {
    sections[at].part == design.parts[at] and is_right_joint_above(sections[at].joint, design, at)
  }
}

spec fn is_right_joint_above(joint: Joint, design: Design, at: Int) -> Bool {
  require 0 <= at < design.parts.size

  if at == 0 { return joint is :direct }
  part = design.parts[at]
  is_right_joint(joint, design.parts[at - 1].bottom, part.top, design.connectors, part.choice)
}

spec fn are_heights_of(heights: [Meters], sections: [Section]) -> Bool {
  heights.size == sections.size
    and every at in 0..heights.size { heights[at] == length_of(sections[at + 1..]) }
}

spec fn are_lifts_of(lifts: [Kilograms], sections: [Section]) -> Bool {
  lifts.size == sections.size + 1
    and every at in 0..lifts.size { lifts[at] == -weight_of(sections[..at]) }
}

pub spec fn length_of(sections: [Section]) -> Meters {
  sections.sum(section => {
    section.part.length + if section.joint is :through(connector, _) { connector.length } else { 0 }
  })
}

pub spec fn weight_of(sections: [Section]) -> Kilograms {
  sections.sum(section => {
    section.part.weight()
      + if section.joint is :through(connector, _) { connector.weight } else { 0 }
  })
}

pub fn Line.new(take design: Design) -> Line {
  claim result.design == old design

  sections = assemble(design)
  Line { design, heights: heights_of(sections), lifts: lifts_of(sections), sections }
}

fn assemble(design: Design) -> List<Section> {
  claim is_assembly_of(result, design)

  List.filled_by(design.parts.size, at => {
    Section { joint: joint_above(design, at), part: design.parts[at] }
  })
}

fn joint_above(design: Design, at: Size) -> Joint {
  require at < design.parts.size
  claim is_right_joint_above(result, design, at)

  if at == 0 { return :direct }
  part = design.parts[at]
  Joint.between(design.parts[at - 1].bottom, part.top, design.connectors, part.choice)
}

fn heights_of(sections: [Section]) -> List<Meters> {
  claim are_heights_of(result, sections)

  var heights = List.filled(sections.size, Meters(0)), height = Meters(0)
  for at, section in reverse sections {
    invariant height == length_of(sections[at..])

    heights[at] = height
    height += section.length()
  }

  heights
}

fn lifts_of(sections: [Section]) -> List<Kilograms> {
  claim are_lifts_of(result, sections)

  var lifts: List<Kilograms> = [0]
  for at, section in sections { lifts.push(lifts[at] - section.weight()) }

  lifts
}

// How far a part's lower end is above the seabed.
pub fn Line.height(self, at: Size) -> Meters {
  require at < @sections.size
  claim result == length_of(@sections[at + 1..])

  @heights[at]
}

// How far a part's lower end is below the surface.
pub fn Line.depth(self, at: Size) -> Meters {
  require at < @sections.size
  claim result + length_of(@sections[at + 1..]) == @design.water_depth

  @design.water_depth - @height(at)
}

// How far a part's upper end is below the surface.
pub fn Line.top_depth(self, at: Size) -> Meters {
  require at < @sections.size
  claim result + @sections[at].part.length + length_of(@sections[at + 1..]) == @design.water_depth

  @depth(at) - @sections[at].part.length
}

// The net lift of the sections above this one, which is the tension on its joint.
pub fn Line.lift_above(self, at: Size) -> Kilograms {
  require at <= @sections.size
  claim result == -weight_of(@sections[..at])

  @lifts[at]
}

// The tension at a part's upper end. A negative one means that the line can't stand.
pub fn Line.top_tension(self, at: Size) -> Kilograms {
  require at < @sections.size
  claim result == @sections[at].part.weight() - weight_of(@sections[..at + 1])

  @lift_above(at) - @sections[at].joint.weight()
}

pub fn Line.bottom_tension(self, at: Size) -> Kilograms {
  require at < @sections.size
  claim result == -weight_of(@sections[..at + 1])

  @lift_above(at + 1)
}

// The most that a part has to bear. That's at its lower end if it floats, or else at its upper end.
pub fn Line.peak_tension(self, at: Size) -> Kilograms {
  require at < @sections.size
  claim result == -weight_of(@sections[..at + 1]) + max(@sections[at].part.weight(), 0)

  max(@top_tension(at), @bottom_tension(at))
}

// What's left of the anchor's weight once the line has pulled on it.
pub fn Line.weight_on_seabed(self) -> Kilograms {
  claim result == weight_of(@sections)

  -@lift_above(@sections.size)
}

// The anchor is on the seabed, and nothing pulls on the top of the line.
pub proof fn ends_are_in_place(line: Line) {
  claim line.height(line.sections.size - 1) == 0
  claim line.depth(line.sections.size - 1) == line.design.water_depth
  claim line.top_tension(0) == 0
}

// Two neighbors never overlap, and only their connector is between them.
pub proof fn neighbors_meet(line: Line, lower: Size) {
  require 0 < lower < line.sections.size

  spec joint = line.sections[lower].joint
  claim line.top_depth(lower) - line.depth(lower - 1) == joint.length()
  claim line.bottom_tension(lower - 1) - line.top_tension(lower) == joint.weight()
}

// Choosing for one joint changes no other joint, and no part's length, weight or fittings.
pub proof fn choosing_changes_one_joint(after: Line, before: Line, chosen: Size, at: Size) {
  require differs_only_in_choice(after.design, before.design, chosen), at < before.sections.size

  spec now = after.sections[at]
  spec earlier = before.sections[at]
  claim at == chosen or now.joint == earlier.joint
  claim now.part.length == earlier.part.length and now.part.weight() == earlier.part.weight()
  claim now.part.top == earlier.part.top and now.part.bottom == earlier.part.bottom
}
