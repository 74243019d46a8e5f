import ./samples { buoy }

test "any part comes back from its form unchanged, unless it's a rope with no quote" (part: Part) {
  form = Form.for_part(part, 0)
  if part.kind is :rope and part.given_weight is :whole(_) {
    expect form.read_edit_of(part) fails Invalid { field: :quoted_meters, .. }
  } else {
    expect form.read_edit_of(part) == part
  }
}

test "any target, or none, comes back from its form unchanged" (target: Target?) {
  expect Form.for_target(target, 0).read_target() == target
}

test "any connector and water depth come back from their forms unchanged" (
  connector: Connector,
  depth: Length,
) {
  expect Form.for_connector(connector, 0).read_connector() == connector
  expect Form.for_water(depth).read_length(:water_depth) == depth
}

test "a new part or connector gets just the fittings that its form offered" (
  upper: Name,
  lower: Name,
) {
  var part_form = Form.for_new_part(:rope, 0, lower)
  for field in [Field.name, :length, :strength, :quoted_kilograms, :quoted_meters] {
    part_form.texts[field] = "1"
  }

  part = part_form.read_part(:rope)
  expect part.top == lower and part.bottom == lower

  var form = Form.for_new_connector(upper, lower)
  for field in [Field.name, :length, :strength, :connector_weight] { form.texts[field] = "1" }
  connector = form.read_connector()
  expect connector.one_end == upper and connector.other_end == lower
}

test "spaces around an entry are dropped" {
  var form = Form.for_part(buoy, 0)
  field = each(form.texts.keys())
  form.texts[field] = " {form.texts[field]} "
  expect form.read_part(:float) == buoy
}

test "a bad entry is refused, and never rounded" {
  (field, text): (Field, Str) = each(
    (:name, " "),
    (:length, "-1"),
    (:length, "1.0005"),
    (:length, "100000.001"),
    (:strength, "0"),
    (:weight, ""),
    (:weight, "1,5"),
    (:weight, "-10000000.01"),
    (:bottom, ""),
  )
  var form = Form.for_part(buoy, 0)
  form.texts[field] = text
  _ = form.read_part(:float) catch invalid {
    expect invalid.field == field
    return
  }

  panic("{text} was accepted")
}
