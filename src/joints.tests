import ./samples { adapter, shackle, swivel }

test "like fittings use a connector if one is listed, and otherwise join directly" {
  expect Joint.between("eye", "eye", [adapter, shackle]) == :through(shackle, 1)
  expect Joint.between("eye", "eye", [adapter]) == :direct
}

test "an adapter works either way up" {
  expect Joint.between("eye", "pin", [shackle, adapter]) == :through(adapter, 1)
  expect Joint.between("pin", "eye", [shackle, adapter]) == :through(adapter, 1)
}

test "unlike fittings stay open unless one adapter fits them both" {
  expect Joint.between("eye", each("hook", "Eye"), [shackle, adapter]) == :open
  expect Joint.between("eye", "pin", []) == :open
}

test "the strongest connector is used, or the first of equals" {
  stronger = Connector { ..shackle, strength: 3000 }
  twin = Connector { ..stronger, name: "Twin" }
  expect Joint.between("eye", "eye", [shackle, stronger, twin]) == :through(stronger, 1)
}

test "a chosen connector is used, even if another is stronger" {
  expect Joint.between("eye", "eye", [shackle, swivel], choice: 1) == :through(swivel, 1)
}

test "a chosen connector that doesn't fit is never used" {
  expect Joint.between("pin", "eye", [swivel, adapter], choice: 0) == :through(adapter, 1)
  expect Joint.between("pin", "pin", [swivel, adapter], choice: 0) == :direct
  expect Joint.between("hook", "eye", [swivel, adapter], choice: 0) == :open
}
