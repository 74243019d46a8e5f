// Hardware that several modules' tests share.
import ./parts { Connector }

pub const shackle = Connector {
  name: "Shackle",
  length: 0.1,
  strength: 2000,
  weight: 1,
  one_end: "eye",
  other_end: "eye",
}

pub const adapter = Connector { ..shackle, name: "Adapter", other_end: "pin" }
