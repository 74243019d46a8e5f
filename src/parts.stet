// The hardware that a line is made of. Figures are exact decimals, so sums are never rounded.
import json { Json }

pub type Meters = Decimal(3)

// Weights, lifts, tensions and strengths are all in kilograms of force.
pub type Kilograms = Decimal(2)

// These ranges are far beyond any real mooring, and keep a whole line's sums from overflowing.
pub type Length = Meters where 0 <= it <= 100_000
pub type Strength = Kilograms where 0 < it <= 10_000_000

// The weight in water of a whole part. It's negative if the part floats.
pub type Weight = Kilograms where -10_000_000 <= it <= 10_000_000

// A connector can't float, so that no recovery depends on which side of a break it stays.
pub type ConnectorWeight = Kilograms where 0 <= it <= 10_000_000

pub type Name = Text where is_name(it), "must be one line of printable text"

// The kind and size of a part's end, such as "eye 16". Two are alike only if they're spelled alike.
pub type Fitting = Name

fn is_name(text: Str) -> Bool {
  not text.is_blank() and not text.chars.any(char => char.is_unsafe_to_print() or char < ' ')
}

pub type Kind = float | rope | instrument | release | anchor

pub data Part {
  kind: Kind,
  name: Name,
  length: Length,
  strength: Strength,
  weight: Weight,
  top: Fitting,
  bottom: Fitting,
}

// It can be used either way up. One whose ends differ is an adapter.
pub data Connector {
  name: Name,
  length: Length,
  strength: Strength,
  weight: ConnectorWeight,
  one_end: Fitting,
  other_end: Fitting,
}

pub Part is Json
pub Connector is Json

expect is_name("Strömungsmesser 3")
expect not is_name(each("", "  ", "two\nlines", "a\tb", "\x1b[2J"))
