// The text fields in which hardware is entered, and how they're read.
import unicode
import ./parts {
  Connector, ConnectorWeight, Kilograms, Kind, Length, Meters, Name, Part, Quote, QuotedLength,
  Strength, Target, Weight, as_typed,
}

// What a form is for. A position is that of the row that was selected.
pub type Subject =
  | new_part(Kind, above: Size)
  | part(Kind, at: Size)
  | target(at: Size)
  | new_connector
  | connector(at: Size)
  | water

pub table Field    | label: Str            | hint: Str {
  name             | "Name"                | "one line of text"
  length           | "Length, m"           | "0 to 100000, to 3 decimals"
  strength         | "Strength, kg"        | "0.01 to 10000000, to 2 decimals"
  weight           | "Weight in water, kg" | weight_hint
  quoted_kilograms | "Weight in water, kg" | quoted_kilograms_hint
  quoted_meters    | "Per length, m"       | quoted_meters_hint
  top              | "Top fitting"         | fitting_hint
  bottom           | "Bottom fitting"      | fitting_hint
  connector_weight | "Weight in water, kg" | "0 to 10000000, to 2 decimals"
  one_end          | "One end fits"        | fitting_hint
  other_end        | "Other end fits"      | fitting_hint
  water_depth      | "Water depth, m"      | "0 to 100000, to 3 decimals"
  target_depth     | "Depth, m"            | "of its lower end; 0 to 100000, to 3 decimals"
  target_height    | "Or height, m"        | height_hint
  allowance        | "Allowance, m"        | "how far off it may be; 0 to 100000, to 3 decimals"
}

const weight_hint = "the whole part's, and negative if it floats; ±10000000, to 2 decimals"
const quoted_kilograms_hint = "as quoted, and negative if it floats; ±10000000, to 2 decimals"
const quoted_meters_hint = "the length that weighs that much; 0.001 to 100000, to 3 decimals"
const height_hint = "of its lower end above the seabed; 0 to 100000, to 3 decimals"
const fitting_hint = "a kind and size, such as eye 16"

// A form's fields, in the order that they're shown.
fn Subject.fields(self) -> List<Field> {
  match self {
    :new_part(kind, _) | :part(kind, _) => {
      weight: List<Field> = if kind is :rope {
        [:quoted_kilograms, :quoted_meters]
      } else {
        [:weight]
      }

      [Field.name, :length, :strength] + weight + [:top, :bottom]
    }
    :target(_) => [:target_depth, :target_height, :allowance]
    :new_connector | :connector(_) => [
      :name,
      :length,
      :strength,
      :connector_weight,
      :one_end,
      :other_end,
    ]
    :water => [:water_depth]
  }
}

pub data Form {
  subject: Subject,
  texts: Map<Field, Text>,
  offered: Map<Field, Text>,  // The texts as they were when the form opened.
  invalid: Invalid? = none,
}

pub type Problem = bad_entry | rope_too_heavy | depth_and_height | no_depth_or_height

pub data Invalid { field: Field, problem: Problem = :bad_entry }

pub fn Invalid.message(self) -> Text {
  match @problem {
    :bad_entry => "Check \"{@field.label}\": {@field.hint}."
    :rope_too_heavy => "The whole rope would weigh more than ±10000000 kg."
    :depth_and_height => "Give a depth or a height, but not both."
    :no_depth_or_height => "Give a depth or a height, or blank all three for no target."
  }
}

// A field starts blank unless it's filled in here, so that a made-up figure can't get into a design
// unnoticed.
fn Form.new(subject: Subject, filled: [(Field, Text)] = []) -> Form {
  var texts = Map.of(subject.fields(), field => (field, Text()))
  for (field, text) in filled { texts[field] = text }
  Form { subject, texts, offered: texts }
}

pub fn Form.title(self) -> Text {
  match @subject {
    :new_part(kind, above) => "Add {kind.name} above #{above + 1}"
    :part(kind, at) => "Edit {kind.name} #{at + 1}"
    :target(at) => "Set the target of #{at + 1}"
    :new_connector => "List a connector"
    :connector(_) => "Edit a connector"
    :water => "Set the water depth"
  }
}

pub fn Form.for_new_part(kind: Kind, above: Size, fitting: Str) -> Form {
  Form(:new_part(kind, above), [(:top, fitting), (:bottom, fitting)])
}

pub fn Form.for_new_anchor() -> Form {
  Form(:part(:anchor, 0), [(:name, "Anchor"), (:top, "eye"), (:bottom, "seabed")])
}

pub fn Form.for_part(part: Part, at: Size) -> Form {
  Form(
    :part(part.kind, at),
    weight_texts(part) + [
      (:name, part.name),
      (:length, as_typed(part.length)),
      (:strength, as_typed(part.strength)),
      (:top, part.top),
      (:bottom, part.bottom),
    ],
  )
}

fn weight_texts(part: Part) -> List<(Field, Text)> {
  match part.given_weight {
    :quoted(quote) => [
      (:quoted_kilograms, as_typed(quote.kilograms)),
      (:quoted_meters, as_typed(quote.meters)),
    ]
    :whole(weight) if part.kind is :rope => [(:quoted_kilograms, as_typed(weight))]
    :whole(weight) => [(:weight, as_typed(weight))]
  }
}

pub fn Form.for_target(present: Target?, at: Size) -> Form {
  target = present else return Form(:target(at))
  field: Field = if target.measure is :depth { :target_depth } else { :target_height }
  Form(:target(at), [(field, as_typed(target.meters)), (:allowance, as_typed(target.allowance))])
}

pub fn Form.for_new_connector(one_end: Str, other_end: Str) -> Form {
  Form(:new_connector, [(:one_end, one_end), (:other_end, other_end)])
}

pub fn Form.for_connector(connector: Connector, at: Size) -> Form {
  Form(:connector(at), [
    (:name, connector.name),
    (:length, as_typed(connector.length)),
    (:strength, as_typed(connector.strength)),
    (:connector_weight, as_typed(connector.weight)),
    (:one_end, connector.one_end),
    (:other_end, connector.other_end),
  ])
}

pub fn Form.for_new_water() -> Form { Form(:water) }

pub fn Form.for_water(depth: Length) -> Form { Form(:water, [(:water_depth, as_typed(depth))]) }

pub fn Form.read_part(self, kind: Kind) -> Part {
  name = @read_name(:name)
  length = @read_length(:length)
  Part {
    kind,
    name,
    length,
    strength: @read_strength(),
    given_weight: if kind is :rope {
      :quoted(@read_quote(length))
    } else {
      :whole(@read_weight(:weight))
    },
    top: @read_name(:top),
    bottom: @read_name(:bottom),
  }
}

// A part keeps what its form has no field for.
pub fn Form.read_edit_of(self, part: Part) -> Part {
  claim if succeeds {
    result.target == part.target
      and result.is_variable == part.is_variable
      and result.choice == part.choice
  }

  Part {
    ..@read_part(part.kind),
    target: part.target,
    is_variable: part.is_variable,
    choice: part.choice,
  }
}

// Returns none if all three fields are blank.
pub fn Form.read_target(self) -> Target? {
  (has_depth, has_height) = (@is_filled(:target_depth), @is_filled(:target_height))
  if has_depth and has_height {
    fail Invalid { field: :target_height, problem: :depth_and_height }
  }

  if not has_depth and not has_height {
    if @is_filled(:allowance) {
      fail Invalid { field: :target_depth, problem: :no_depth_or_height }
    }

    return none
  }

  Target {
    measure: if has_depth { :depth } else { :height },
    meters: @read_length(if has_depth { :target_depth } else { :target_height }),
    allowance: @read_length(:allowance),
  }
}

fn Form.is_filled(self, field: Field) -> Bool { not unicode.trim(@texts[field]).is_empty() }

pub fn Form.read_connector(self) -> Connector {
  Connector {
    name: @read_name(:name),
    length: @read_length(:length),
    strength: @read_strength(),
    weight: ConnectorWeight.of(@read_kilograms(:connector_weight))
      else fail Invalid { field: :connector_weight },
    one_end: @read_name(:one_end),
    other_end: @read_name(:other_end),
  }
}

pub fn Form.read_length(self, field: Field) -> Length {
  meters = Meters.read(unicode.trim(@texts[field])) else fail Invalid { field }
  Length.of(meters) else fail Invalid { field }
}

// Only what's been typed is trimmed, since a fitting from a file has to keep its exact spelling.
fn Form.read_name(self, field: Field) -> Name {
  text = @texts[field]
  Name.of(if text == @offered[field] { text } else { unicode.trim(text) })
    else fail Invalid { field }
}

fn Form.read_strength(self) -> Strength {
  Strength.of(@read_kilograms(:strength)) else fail Invalid { field: :strength }
}

fn Form.read_quote(self, length: Length) -> Quote {
  quote = Quote {
    kilograms: @read_weight(:quoted_kilograms),
    meters: QuotedLength.of(@read_length(:quoted_meters))
      else fail Invalid { field: :quoted_meters },
  }

  if quote.is_too_heavy_at(length) {
    fail Invalid { field: :quoted_kilograms, problem: :rope_too_heavy }
  }

  quote
}

fn Form.read_weight(self, field: Field) -> Weight {
  Weight.of(@read_kilograms(field)) else fail Invalid { field }
}

fn Form.read_kilograms(self, field: Field) -> Kilograms {
  Kilograms.read(unicode.trim(@texts[field])) else fail Invalid { field }
}
