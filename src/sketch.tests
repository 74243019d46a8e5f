// Generated designs, with every sort of joint. The figures are small, so that ties are common.
import ./design { Design }
import ./model
import ./parts { Connector, GivenWeight, Kilograms, Kind, Measure, Meters, Part, Quote, Target }
import ./samples { design_of, shackle }

type End = eye | pin | hook
pub type LineKind = Kind where it is not :anchor
type Steps = Int where 0 <= it <= 4
type Rating = Int where 1 <= it <= 12
type PartWeight = Int where -12 <= it <= 4
type AnchorWeight = Int where 0 <= it <= 20
type WaterDepth = Int where 0 <= it <= 30

data TargetSketch { measure: Measure, meters: WaterDepth, allowance: Steps }

// Few choices would be used if all were drawn from the whole list.
type ChoiceSketch = among_all(u8) | among_fitting(u8)

data PartSketch {
  kind: LineKind,
  length: Steps,
  strength: Rating,
  weight: PartWeight,
  quoted_length: Steps,  // For a rope. With 0, it's quoted for its own length.
  top: End,
  bottom: End,
  target: TargetSketch?,  // For any part but a rope.
  is_variable: Bool,      // For a quoted rope.
  choice: ChoiceSketch?,
}

data ConnectorSketch { length: Steps, strength: Rating, weight: Steps, ends: (End, End) }

type PartSketches = List<PartSketch> where it.size <= 12
type ConnectorSketches = List<ConnectorSketch> where it.size <= 6

pub data Sketch {
  water_depth: WaterDepth,
  parts: PartSketches,
  release_at: Size?,  // Few drawn lines would be recovered unless one were given a low release.
  anchor_weight: AnchorWeight,
  anchor_choice: ChoiceSketch?,
  connectors: ConnectorSketches,
  has_every_adapter: Bool,  // Otherwise most long lines would have an open joint.
}

// These steps use every decimal place.
fn meters(steps: Int) -> Meters { Meters(1.001) * steps }
fn kilograms(steps: Int) -> Kilograms { Kilograms(1.01) * steps }

fn PartSketch.given_weight(self, kind: Kind) -> GivenWeight {
  per = if @quoted_length > 0 { @quoted_length } else { @length }
  if kind is not :rope or per == 0 { return :whole(kilograms(@weight)) }
  :quoted(Quote { kilograms: kilograms(@weight), meters: meters(per) })
}

fn TargetSketch.target(self) -> Target {
  Target { measure: @measure, meters: meters(@meters), allowance: meters(@allowance) }
}

fn ChoiceSketch.entry(self, design: Design, at: Size) -> Size? {
  (entries, number): (List<Size>, u8) = match self {
    :among_all(drawn) => (List.filled_by(design.connectors.size, entry => entry), drawn)
    :among_fitting(drawn) => (model.entries_that_fit(design, at), drawn)
  }

  if entries.is_empty() { none } else { entries[number % entries.size] }
}

// Each part and connector has a name of its own, which is one word.
pub fn Sketch.design(self) -> Design {
  var above_anchor = List<Part>()
  for at, part in @parts {
    is_low_release = @release_at is some(low) and at == @parts.size - 1 - low % 3
    kind: Kind = if is_low_release { :release } else { part.kind }
    above_anchor.push(Part {
      kind,
      name: "P{at + 1}",
      length: meters(part.length),
      strength: kilograms(part.strength),
      given_weight: part.given_weight(kind),
      top: part.top.name,
      bottom: part.bottom.name,
      target: if kind is :rope { none } else { part.target?.target() },
      is_variable: part.is_variable and part.given_weight(kind) is :quoted(_),
    })
  }

  var design = design_of(above_anchor, @listed())
  last = above_anchor.size
  anchor = Part { ..design.parts[last], given_weight: :whole(kilograms(@anchor_weight)) }
  design.replace_part(last, anchor) catch _ { panic("it's still an anchor") }
  design.water_depth = meters(@water_depth)
  for at, drawn in @parts.map(part => part.choice) + [@anchor_choice] {
    chosen = Part { ..design.parts[at], choice: drawn?.entry(design, at) }
    design.replace_part(at, chosen) catch _ { panic("it's of the same kind") }
  }

  design
}

fn Sketch.listed(self) -> List<Connector> {
  var listed = List<Connector>()
  for at, connector in @connectors {
    listed.push(Connector {
      name: "C{at + 1}",
      length: meters(connector.length),
      strength: kilograms(connector.strength),
      weight: kilograms(connector.weight),
      one_end: connector.ends.0.name,
      other_end: connector.ends.1.name,
    })
  }

  if @has_every_adapter {
    for (one_end, other_end) in [("eye", "pin"), ("pin", "hook"), ("hook", "eye")] {
      name = "{one_end}-{other_end}"
      listed.push(Connector {
        ..shackle,
        name,
        strength: kilograms(6),
        weight: kilograms(1),
        one_end,
        other_end,
      })
    }
  }

  listed
}
