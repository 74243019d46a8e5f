// Hardware that several modules' tests share.
import system { FakeDisk }
import ./design { Design }
import ./parts { Connector, GivenWeight, Kind, Length, Part, Quote, Target, Weight }

pub const shackle = Connector {
  name: "Shackle",
  length: 0.1,
  strength: 2000,
  weight: 1,
  one_end: "eye",
  other_end: "eye",
}

pub const adapter = Connector { ..shackle, name: "Adapter", other_end: "pin" }
pub const swivel = Connector { ..shackle, name: "Swivel", length: 0.2, strength: 1500, weight: 2 }

// A rope is quoted at this weight for its own length.
pub fn sample_part(kind: Kind, name: Str, length: Length, weight: Weight) -> Part {
  given_weight: GivenWeight = if kind is :rope {
    :quoted(Quote { kilograms: weight, meters: length })
  } else {
    :whole(weight)
  }

  Part { kind, name, length, strength: 2000, given_weight, top: "eye", bottom: "eye" }
}

pub const buoy = sample_part(:float, "Buoy", 1.2, -300)
pub const meter = sample_part(:instrument, "Meter", 0.75, 20)
pub const wire = sample_part(:rope, "Wire", 500, 60)
pub const variable_wire = Part { ..wire, is_variable: true }
pub const spheres = sample_part(:float, "Spheres", 4, -120)
pub const release = sample_part(:release, "Release", 0.9, 30)

pub fn at_depth(meters: Length, allowance: Length) -> Target {
  Target { measure: :depth, meters, allowance }
}

pub fn at_height(meters: Length, allowance: Length) -> Target {
  Target { measure: :height, meters, allowance }
}

// Puts these parts above an anchor that's 1 m long and weighs 1000 kg, in 1000 m of water.
pub fn design_of(above_anchor: [Part], connectors: [Connector] = []) -> Design {
  anchor = Part { ..sample_part(:anchor, "Anchor", 1, 1000), strength: 5000, bottom: "seabed" }
  var design = Design(1000, anchor)
  for connector in connectors { design.add_connector(connector) }
  for at, part in above_anchor {
    design.insert_above(at, part) catch _ { panic("a sample has a second anchor") }
  }

  design
}

// A rope above a 1000 kg anchor, as it was saved before ropes were quoted by their length.
pub fn old_rope_json(length: Length, weight: Weight) -> Text {
  rest = `"strength": 2000, "top": "eye", "bottom": "eye"`
  rope = `{"kind": "rope", "name": "Wire", ` + "\"length\": {length}, \"weight\": {weight}, {rest}}"
  anchor = `{"kind": "anchor", "name": "Anchor", "length": 1, "weight": 1000, ` + "{rest}}"
  `{"water_depth": 1000, "connectors": [], "parts": [` + "{rope}, {anchor}]}"
}

pub const slope_json: [u8] = embed "../examples/slope/design.json"

// The example's sediment trap hangs below its backup floats.
pub fn slope() -> Design {
  Design.from_json(slope_json) catch _ { panic("the example is valid") }
}

// The example is in the folder m.
pub fn disk_with_example() -> FakeDisk {
  var disk = FakeDisk.new()
  disk.files["m/design.json"] = copy slope_json
  disk
}

// Where the example's parts are, from the top.
pub const top_float_at = 0
pub const profiler_at = 1
pub const wire_at = 2
pub const logger_at = 3
pub const aramid_at = 4
pub const trap_at = 6
pub const release_at = 7
pub const chain_at = 8

// Where two of its connectors are listed.
pub const shackle_12_entry = 0
pub const drop_link_entry = 3

// A row of a table or a screen, with one space between its words.
pub fn squeezed(row: Str) -> Text { row.words().list().join(" ") }
