import ./samples { adapter, buoy }

test "a part's figures come back from its form unchanged" (
  length: Length,
  strength: Strength,
  weight: Weight,
) {
  part = Part { ..buoy, length, strength, weight, bottom: "pin" }
  expect Form.for_part(part, 0).read_part(:float) == part
}

test "a connector and the water depth come back from their forms unchanged" (
  length: Length,
  strength: Strength,
  weight: ConnectorWeight,
) {
  connector = Connector { ..adapter, length, strength, weight }
  expect Form.for_connector(connector, 0).read_connector() == connector
  expect Form.for_water(length).read_length(:water_depth) == length
}

test "spaces around an entry are dropped" {
  var form = Form.for_part(buoy, 0)
  field = each(form.texts.keys())
  form.texts[field] = " {form.texts[field]} "
  expect form.read_part(:float) == buoy
}

test "a bad entry is refused, and never rounded" {
  (field, text): (Field, Str) = each(
    (:name, " "),
    (:length, "-1"),
    (:length, "1.0005"),
    (:length, "100000.001"),
    (:strength, "0"),
    (:weight, ""),
    (:weight, "1,5"),
    (:weight, "-10000000.01"),
    (:bottom, ""),
  )
  var form = Form.for_part(buoy, 0)
  form.texts[field] = text
  _ = form.read_part(:float) catch invalid {
    expect invalid.field == field
    return
  }

  panic("{text} was accepted")
}
