import ../driver { Driver, down, roomy }
import ../model
import ../samples { buoy, design_of, meter, release, spheres }
import ../sketch { Sketch }

test "each break shows the remainder's fate and lift, and the instruments lost" {
  var driver = Driver(design_of([buoy, spheres, meter, release]))
  driver.press("3")
  expect driver.shows("No break rises 370.00 0") and driver.shows("No instrument stays sunk.")
  expect driver.shows("Above #2 Spheres rises 70.00 0")
  expect driver.shows("Above #3 Meter sinks -50.00 1")
  expect driver.shows("Above #4 Release sinks -30.00 0")
}

test "the selected break shows every piece" {
  var driver = Driver(design_of([buoy, spheres, meter, release]))
  driver.press("3{down}{down}")
  expect driver.shows("#1 Buoy to #2 Spheres adrift 420.00")
  expect driver.shows("#3 Meter to #4 Release sinks -50.00")
  expect driver.shows("Stays sunk: #3 Meter")
}

test "a list of lost instruments that doesn't fit shows that it goes on" {
  var driver = Driver(design_of([buoy] + List.filled(20, meter) + [release]))
  driver.press("3{down}")
  expect driver.shows("Above #2 Meter sinks -430.00 20")
  expect driver.shows("Stays sunk: #2 Meter, #3 Meter,")
  expect driver.rows().any(row => row.contains("#12 Meter,") and row.ends_with("…"))
}

test "any line's breaks are shown as the model has them" (sketch: Sketch, presses: u8) {
  design = sketch.design()
  labels = model.positions(design).map(at => "#{at + 1} {design.parts[at].name}")
  selected = Int(presses) % labels.size
  var driver = Driver(design, roomy)
  driver.press("3" + down.repeat(selected))
  rows = driver.rows()
  for broken, label in labels {
    place: Text = if broken == 0 { "No break" } else { "Above {label}" }
    rest = model.pieces(design, broken).first_where(piece => piece.first == broken)
      else panic("it broke here")
    count = model.lost_instruments(design, broken).size
    expect rows[4 + broken] == "{place} {rest.fate.text} {rest.lift} {count}"
  }

  for piece in model.pieces(design, selected) {
    to_last = if piece.end > piece.first + 1 { " to {labels[piece.end - 1]}" } else { "" }
    expect rows.has("{labels[piece.first]}{to_last} {piece.fate.text} {piece.lift}")
  }

  lost = model.lost_instruments(design, selected).map(at => labels[at]).join(", ")
  expect driver.says(
    if lost.is_empty() { "No instrument stays sunk." } else { "Stays sunk: {lost} ↑↓" }
  )
}
