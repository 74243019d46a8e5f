// Chooses connectors by the keys, at 80 by 24, in the example with a swivel listed last.
import ./deck_list { deck_list }
import ./design { Design }
import ./driver { Driver, clear_field, down, end, target_keys }
import ./model
import ./samples {
  aramid_at, logger_at, profiler_at, release_at, shackle_12_entry, slope, squeezed, top_float_at,
  trap_at,
}
import ./sketch { Sketch }
import ./survey { Survey }

const swivel_entry = 4

fn example() -> Driver {
  var driver = Driver(slope())
  driver.press("2aSwivel 16\t0.21\t2500\t2.4\teye 16\teye 16\r1")
  driver
}

fn example_with_swivel() -> Driver {
  var driver = example()
  driver.press_on(profiler_at, "oo")
  driver
}

// Types into the form of the last connector, and goes back to the line.
fn Driver.edit_swivel(edit self, keys: Str) { @press("2{end}e{keys}\r1") }

// The row above the part that has this number on the screen, without the scrollbar.
fn Driver.joint_above(self, number: Int) -> Text {
  rows = @rows()
  at = rows[4..].find_where(row => row.starts_with("{number} ")) else panic("it's in sight")
  rows[at + 3].trim_suffix(" ┃")
}

test "o takes each connector that fits in turn, and then none" {
  var driver = example()
  driver.press_on(profiler_at, "o")
  expect driver.joint_above(2).starts_with("o Shackle 16 0.060 chosen 320.00")
  expect driver.shows("Top at 129.388 m")

  driver.press("o")
  expect driver.joint_above(2).starts_with("o Swivel 16 0.210 chosen 320.00")
  expect driver.shows("Top at 129.238 m 586.05 kg on the seabed")
  expect driver.shows("Current profiler 1.500 132.148")

  driver.press("o")
  expect driver.joint_above(2).starts_with("o Shackle 16 0.060 320.00")
  driver.press("u")
  expect driver.joint_above(2).starts_with("o Swivel 16 0.210 chosen")
}

test "a choice stays on its connector when that's edited, or another is removed" {
  var driver = example_with_swivel()
  driver.edit_swivel("{clear_field}Small swivel\t{clear_field}0.3\t{clear_field}300")
  expect driver.joint_above(2) == "o Small swivel 0.300 chosen 320.00 !WEAK"
  expect driver.shows("Top at 129.148 m")

  driver.remove_connector(shackle_12_entry)
  expect driver.joint_above(2) == "o Small swivel 0.300 chosen 320.00 !WEAK"
  expect driver.shows("Top at 129.244 m")
}

test "a choice doesn't pass to a connector of the same name" {
  var driver = example_with_swivel()
  driver.press("2aSwivel 16\t0.5\t9000\t2.4\teye 16\teye 16\r1")
  expect driver.joint_above(2).starts_with("o Swivel 16 0.210 chosen")
  driver.press("o")
  expect driver.joint_above(2).starts_with("o Swivel 16 0.500 chosen")
  driver.remove_connector(swivel_entry)
  expect driver.joint_above(2).starts_with("o Swivel 16 0.500 chosen")
}

test "the deck list says which of two swivels to take, though the line uses just one" {
  var driver = example()
  driver.press("2aSwivel 16\t0.21\t2500\t12\teye 16\teye 16\r1")
  expect deck_list(driver.app.survey) == deck_list(Survey(slope()))

  (presses, weight): (Str, Str) = each(("oo", "2.40"), ("ooo", "12.00"))
  driver.press_on(profiler_at, presses)
  figures = "rated 2500.00 kg, 0.210 m long, weighs {weight} kg"
  step = "+ Swivel 16 0.210 eye 16 to eye 16, {figures}"
  needed = "1 x Swivel 16 eye 16 to eye 16 {figures}"
  sheet = squeezed(deck_list(driver.app.survey))
  expect sheet.contains(step) and sheet.contains(needed)

  // Long rows wrap on the screen.
  driver.press("4")
  expect driver.says(step)
  driver.press(end)
  expect driver.says(needed)
}

test "removing a chosen connector removes the choice, and one undo brings back both" {
  var driver = example_with_swivel()
  driver.remove_connector(swivel_entry)
  expect driver.app.design() == slope()
  driver.press("u")
  expect driver.joint_above(2).starts_with("o Swivel 16 0.210 chosen")
}

test "a chosen connector's weight can sink instruments" {
  var driver = example_with_swivel()
  driver.edit_swivel("\t\t\t{clear_field}14.69")
  expect driver.marked("SUNK") == [trap_at]
  driver.edit_swivel("\t\t\t{clear_field}14.7")
  expect driver.marked("SUNK") == [profiler_at, logger_at, trap_at]
}

test "a copy has no choice, and the original's moves with it" {
  var driver = example_with_swivel()
  driver.press("c")
  expect driver.joint_above(2).starts_with("o Shackle 16 0.060 320.00")
  expect driver.joint_above(3).starts_with("o Swivel 16 0.210 chosen")

  driver.press(down + "K")
  expect driver.joint_above(2).starts_with("o Swivel 16 0.210 chosen")
  expect driver.joint_above(3).starts_with("o Shackle 16 0.060 272.60")
}

test "a choice that stops fitting is unused until it fits again" {
  var driver = example_with_swivel()
  driver.press("J")
  expect driver.joint_above(3).starts_with("o Ring set 12 to 16 0.190 choice unused")
  expect driver.shows("choice of Swivel 16 doesn't fit the joint above it.")
  driver.press("KK")
  expect driver.shows("Top at 129.388 m") and driver.shows("Swivel 16 has no joint to go in.")
  driver = driver.reopened()
  driver.press("J")
  expect driver.app.design() == example_with_swivel().app.design()

  driver.edit_swivel("\t\t\t\t{clear_field}hook")
  expect driver.joint_above(2).starts_with("o Shackle 16 0.060 choice unused")
  driver.press("o")
  expect driver.joint_above(2).starts_with("o Shackle 16 0.060 320.00")
  driver.press("o")
  expect driver.joint_above(2).starts_with("o Shackle 16 0.060 chosen")
}

// The trap is above the backup floats, so nothing else is wrong with this line.
fn sound_example_with_swivel() -> Driver {
  var driver = example()
  driver.press_on(trap_at, "K")
  driver.press_on(profiler_at, "oo")
  driver
}

test "an unused choice is a warning, on the line and on a deck list that keeps its steps" {
  var driver = sound_example_with_swivel()
  expect driver.shows("0 warnings")

  driver.press("J")
  expect driver.shows("1 warning") and driver.shows("Top at 129.116 m")
  expect driver.rows().any(row => row.starts_with("3 [≡] Current") and row.contains("!UNUSED"))
  warning = "#3 Current profiler's choice of Swivel 16 doesn't fit the joint above it."
  expect driver.shows(warning)
  expect squeezed(deck_list(driver.app.survey)).contains("WARNINGS ! {warning} ASSEMBLY")

  driver.press("K")
  expect driver.joint_above(2).starts_with("o Swivel 16 0.210 chosen")
  expect driver.shows("0 warnings") and driver.shows("Top at 129.238 m")
}

test "o clears the top part's choice, as one step of undo, and is then refused" {
  var driver = sound_example_with_swivel()
  driver.press("JKK")
  expect driver.rows()[4].starts_with("1 [≡] Cur")
  expect driver.rows()[4].contains("!SUNK !SLACK !UNUSED") and driver.shows("3 warnings")

  driver.press("o")
  expect driver.shows("2 warnings") and not driver.shows("!UNUSED")
  driver.press("o")
  expect driver.shows("The top part has no joint above it.")
  driver.press("u")
  expect driver.shows("3 warnings") and driver.shows("choice of Swivel 16 has no joint to go in.")
}

test "o clears an unused choice where no connector fits, and is then refused" {
  var driver = example_with_swivel()
  driver.press("e\t\t\t\t{clear_field}pin\r")
  expect driver.marked("OPEN") == [profiler_at] and driver.marked("UNUSED") == [profiler_at]
  driver.press("o")
  expect driver.marked("OPEN") == [profiler_at] and driver.marked("UNUSED") == []
  driver.press("o")
  expect driver.shows("No listed connector fits the joint above this part.")
}

test "removing a connector says how many choices went with it" {
  var driver = example_with_swivel()
  driver.press_on(release_at, "oo")
  expect driver.shows("Top at 129.088 m")
  chosen = driver.app.survey

  driver.press("2{end}x")
  expect driver.shows("Removed Swivel 16. 2 choices went with it.")
  expect driver.marked("UNUSED") == [] and driver.shows("Top at 129.388 m")
  driver.press("u")
  expect driver.app.design() == chosen.line.design
}

test "an unused choice goes with its connector too, and one undo brings back its warning" {
  var driver = example_with_swivel()
  driver.press("J2{end}x")
  expect driver.shows("Removed Swivel 16. 1 choice went with it.")
  expect driver.shows("1 warning") and driver.shows("Top at 129.116 m")

  driver.press("u1")
  expect driver.rows().any(row => row.starts_with("3 [≡] Current") and row.contains("!UNUSED"))
  expect driver.shows("2 warnings") and driver.shows("Top at 129.116 m")
}

test "choosing doesn't fit the ropes, but the next fit counts the connector" {
  var driver = example()
  driver.press_on(logger_at, target_keys("500", "", "0.1"))
  driver.press_on(aramid_at, "vg")
  expect driver.shows("Aramid rope 582.900")

  driver.press_on(release_at, "oo")
  driver.press_on(logger_at, "")
  expect driver.shows("Aramid rope 582.900") and driver.shows("CTD logger 0.560 499.896")
  expect driver.marked("OFF") == [logger_at]

  driver.press("g")
  expect driver.shows("Aramid rope 582.800") and driver.shows("CTD logger 0.560 499.996")
}

test "choosing for one joint leaves the strongest connector in the others" {
  var driver = example()
  driver.edit_swivel("\t\t{clear_field}5000")
  expect driver.shows("Top at 128.788 m")
  driver.press("2")
  expect driver.shows("Swivel 16 eye 16 to eye 16 0.210 5000.00 2.40 4")

  driver.press("1{down}o")
  expect driver.joint_above(2).starts_with("o Shackle 16 0.060 chosen")
  expect driver.shows("Top at 128.938 m")
  driver.press("2")
  expect driver.shows("Swivel 16 eye 16 to eye 16 0.210 5000.00 2.40 3")
}

test "o is refused on the top part and where nothing fits, and that's no step of undo" {
  var driver = example()
  driver.press_on(top_float_at, "o")
  expect driver.shows("The top part has no joint above it.")

  driver.remove_connector(shackle_12_entry)
  driver.press_on(logger_at, "o")
  expect driver.shows("No listed connector fits the joint above this part.")
  driver.press_on(top_float_at, "ou")
  expect driver.app.design() == example().app.design()
}

test "a long name doesn't hide that a connector was chosen, and the key is in the help" {
  var driver = example_with_swivel()
  driver.edit_swivel(", titanium, with a pressure-compensated thrust bearing")
  expect driver.joint_above(2).contains("0.210 chosen") and driver.shows("o choose connector")
}

test "on any line, the deck list warns of just the choices that aren't used" (sketch: Sketch) {
  design = sketch.design()
  warnings = deck_list(Survey(design)).lines().filter(row => row.starts_with("! "))
  for at, part in design.parts {
    entry = part.choice else continue
    is_warned_of = warnings.any(warning => {
      warning.contains("#{at + 1} {part.name}") and warning.contains(design.connectors[entry].name)
    })

    expect is_warned_of == (model.entry_above(design, at) != entry)
  }
}

fn choice_count(design: Design) -> Int { design.parts.count(part => part.choice is not none) }

test "whichever connector is removed, the screen counts the choices that are lost" (
  sketch: Sketch,
  presses: u8,
) {
  design = sketch.design()
  var driver = Driver(design)
  driver.press("2{down.repeat(presses % 9)}x")
  lost = choice_count(design) - choice_count(driver.app.design())
  expect driver.shows("went with it") == (lost > 0)
  if lost > 0 { expect driver.shows(". {lost} choice") }
}
