// The hardware that a line is made of. Figures are exact decimals, so sums are never rounded.
import json { Json }

pub type Meters = Decimal(3)

// Weights, lifts, tensions and strengths are all in kilograms of force.
pub type Kilograms = Decimal(2)

// A figure as someone would type it, such as 45.5 for 45.50.
pub fn as_typed<Figure: Shown>(figure: Figure) -> Text { "{figure}".without_trailing_zeros() }

// These ranges are far beyond any real mooring, and keep a whole line's sums from overflowing.
pub type Length = Meters where 0 <= it <= 100_000
pub type QuotedLength = Meters where 0 < it <= 100_000
pub type Strength = Kilograms where 0 < it <= 10_000_000

// A weight in water. It's negative for something that floats.
pub type Weight = Kilograms where -10_000_000 <= it <= 10_000_000

// A connector can't float, so that no recovery depends on which side of a break it stays.
pub type ConnectorWeight = Kilograms where 0 <= it <= 10_000_000

pub type Name = Text where is_name(it), "must be one line of printable text"

// The kind and size of a part's end, such as "eye 16". Two are alike only if they're spelled alike.
pub type Fitting = Name

fn is_name(text: Str) -> Bool {
  not text.is_blank() and not text.chars.any(char => char.is_unsafe_to_print() or char < ' ')
}

pub type Kind = float | rope | instrument | release | anchor

pub fn Kind.takes_target(self) -> Bool { self is :float | :instrument | :release }

// A depth is measured down from the surface, and a height up from the seabed.
pub type Measure = depth | height

// Where a part's lower end should be, and how far from there it may be either way.
pub data Target { measure: Measure, meters: Length, allowance: Length }

// A rope's weight as its maker gives it: so many kilograms per so many meters.
pub data Quote { kilograms: Weight, meters: QuotedLength }

// What this much of the rope weighs, rounded to the heavier side even if it floats.
pub fn Quote.weight_at(self, length: Length) -> Kilograms {
  spec exact = @kilograms.units * length.units
  claim (result.units - 1) * @meters.units < exact <= result.units * @meters.units

  Kilograms.units((@kilograms.units * length.units).ceil_div(@meters.units))
}

pub fn Quote.is_too_heavy_at(self, length: Length) -> Bool { Weight.of(@weight_at(length)) is none }

pub type GivenWeight = whole(Weight) | quoted(Quote)

// A rope's own weight isn't kept, here or in a file, so it can't fall behind its length.
pub data Part {
  kind: Kind,
  name: Name,
  length: Length,
  strength: Strength,
  given_weight: GivenWeight,
  top: Fitting,
  bottom: Fitting,
  target: Target? = none,
  is_variable: Bool = false,  // A fit may change this rope's length.
  // The entry among the design's connectors that's chosen for the joint above.
  choice: Size? = none,
}
  where suits(given_weight, kind, length),
    "a rope's weight must be quoted, and come to 10000000 kg at most, and any other's must be whole",
    target is none or kind.takes_target(), "a rope or an anchor can't have a target",
    not is_variable or given_weight is :quoted(_), "only a quoted rope can be variable"

// A rope of no length may have a whole weight, since there's no quote to upgrade one to.
fn suits(given: GivenWeight, kind: Kind, length: Length) -> Bool {
  match given {
    :whole(_) => kind is not :rope or length == 0
    :quoted(quote) => kind is :rope and not quote.is_too_heavy_at(length)
  }
}

// The weight in water of the whole part, at its present length.
pub fn Part.weight(self) -> Weight {
  claim if @given_weight is :quoted(quote) { result == quote.weight_at(@length) }
  claim if @given_weight is :whole(weight) { result == weight }

  match @given_weight {
    :whole(weight) => weight
    :quoted(quote) => quote.weight_at(@length)
  }
}

// A part as it was saved when a rope had a whole weight too.
data PartV1 {
  kind: Kind,
  name: Name,
  length: Length,
  strength: Strength,
  weight: Weight,
  top: Fitting,
  bottom: Fitting,
}

// It can be used either way up. One whose ends differ is an adapter.
pub data Connector {
  name: Name,
  length: Length,
  strength: Strength,
  weight: ConnectorWeight,
  one_end: Fitting,
  other_end: Fitting,
}

pub Part is Json {
  version = 2
  given_weight as "weight"

  fn upgrade(take saved: PartV1) -> Part {
    claim result.weight() == old saved.weight and result.length == old saved.length

    given_weight: GivenWeight = if saved.kind is :rope and saved.length > 0 {
      :quoted(Quote { kilograms: saved.weight, meters: saved.length })
    } else {
      :whole(saved.weight)
    }

    Part {
      kind: saved.kind,
      name: saved.name,
      length: saved.length,
      strength: saved.strength,
      given_weight,
      top: saved.top,
      bottom: saved.bottom,
    }
  }
}

pub PartV1 is Json
pub Connector is Json

expect is_name("Strömungsmesser 3")
expect not is_name(each("", "  ", "two\nlines", "a\tb", "\x1b[2J"))
