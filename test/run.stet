// Types into the built program, PROGRAM, on a terminal of its own, and checks what it draws and
// saves.
import exec
import io
import net
import settings
import tasks
import extra/tui

// Plays the program's output on `screen`, which is a terminal emulator, until that shows `text`.
fn wait_for(terminal: net.Conn, edit screen: tui.Pane, text: Str) {
  while not screen.frame(0).text().contains(text) {
    output = tasks.limit_waits(30s, () => terminal.next()) catch _ { none }
    _ = screen.push(output else panic("it didn't show {text}, but {screen.frame(0).text()}"))
  }
}

// Runs the program on the folder "mooring", and waits for the text that it should open with. Each
// step has keys, and the text that they should bring.
fn run(opening: Str, steps: [(Str, Str)]) {
  program = settings.program("PROGRAM") else panic("PROGRAM isn't set")
  options = exec.Start {
    input: :terminal,
    output: :terminal,
    rows: 24,
    columns: 80,
    input_permit: exec.any_input(),
  }

  :started(child) = exec.start("{program} mooring", options) else panic("it didn't start")
  terminal = Exec.stream(child, :input) else panic("it has no terminal")
  var screen = tui.Pane.new(80, 24, 0)
  wait_for(terminal, edit screen, opening)
  for (keys, expected) in steps {
    terminal.add(keys.bytes)
    wait_for(terminal, edit screen, expected)
  }

  terminal.add("q".bytes)

  // Read to the end, since it can't end while the terminal's buffer is full.
  while tasks.limit_waits(30s, () => terminal.next()) is not none {}
  if not exec.wait_for_end(child) is :exited(0) { panic("it didn't end cleanly") }
}

fn check_deck_list(text: Str) {
  if not io.read_text("mooring/deck-list.txt").contains(text) { panic("the list lacks {text}") }
}

fn build_and_reopen() {
  run("Set the water depth", [
    ("1000\r", "Edit anchor"),
    ("\t1\t5000\t1000\r", "1000.00 kg on the seabed"),
    ("lRelease\t0.9\t2000\t30\r", "!SLACK"),
    ("iMeter\t0.75\t2000\t20\r", "!SUNK"),
    ("fBuoy\t1.2\t2000\t-300\r", "Top at 996.150 m"),
    ("2aShackle\t0.1\t2000\t1\teye\teye\r", "Top at 995.850 m"),
    ("s", "Saved"),
  ])
  check_deck_list("3 x  Shackle")
  check_deck_list("MAY STAY SUNK")

  run("q quit", [("cJJ", "0 warnings"), ("s", "Saved")])
  check_deck_list("No warnings.")
}

fn part_json(kind: Str, weight: Int) -> Text {
  figures = `"length":0.05,"strength":50000,"top":"eye","bottom":"eye"`
  "\{\"kind\":\"{kind}\",\"name\":\"{kind}\",\"weight\":{weight},{figures}}"
}

// This is the slowest kind of line: no instrument is marked, so every break is tried for each.
fn ten_thousand_instruments() {
  parts = List.filled(10_000, part_json("instrument", -2))
    + [part_json("release", 1), part_json("anchor", 30_000)]
  io.save(
    "mooring/design.json",
    `{"water_depth":1000,"connectors":[],"parts":[` + parts.join(",") + "]}",
  )
  run("q quit", [
    ("c", "Top at 499.850 m"),
    ("3", "No break"),
    ("4", "No warnings."),
    ("s", "Saved"),
  ])
  check_deck_list("10003  anchor")
}

// Each instrument should be 0.5 m above the last, and its rope is 0.05 m until it's fitted.
fn ten_thousand_targets() {
  ends = `"stet_version":2,"length":0.05,"strength":50000,"top":"eye","bottom":"eye"`
  rope = `{"kind":"rope","name":"rope","weight":{"quoted":{"kilograms":1,"meters":100}},`
    + "\"is_variable\":true,{ends}}"
  var parts = List<Text>()
  for step in reverse 1..=10_000 {
    target = `"target":{"measure":"height","allowance":0.05,"meters":` + "{F64(step) / 2.0}}"
    parts.push(`{"kind":"instrument","name":"meter","weight":{"whole":-2},` + "{target},{ends}}")
    parts.push(rope)
  }

  parts.extend([part_json("release", 1), part_json("anchor", 30_000)])
  io.save(
    "mooring/design.json",
    `{"water_depth":6000,"connectors":[],"parts":[` + parts.join(",") + "]}",
  )
  run("!OFF", [("g", "10,000 ropes changed. 10,000 warnings before, and 0 after."), ("s", "Saved")])
  check_deck_list("ROPES TO CUT")
}

// Every joint has the swivel, which is listed last, so each choice moves up when the first entry
// goes.
fn ten_thousand_choices() {
  ends = `"strength":50000,"one_end":"eye","other_end":"eye"`
  connectors = ["Spare", "Shackle", "Swivel"].map(name => {
    "\{\"name\":\"{name}\",\"length\":0.01,\"weight\":0,{ends}}"
  })

  float = `{"kind":"float","name":"float","stet_version":2,"length":0.05,"strength":50000,`
    + `"weight":{"whole":-2},"top":"eye","bottom":"eye","choice":2}`
  parts = List.filled(10_000, float) + [part_json("release", 1), part_json("anchor", 30_000)]
  io.save(
    "mooring/design.json",
    `{"water_depth":1000,"connectors":[`
      + connectors.join(",")
      + `],"parts":[`
      + parts.join(",")
      + "]}",
  )
  run("chosen", [("2x1\x1b[Boo", "joint above: Shackle"), ("s", "Saved")])
  check_deck_list("9998 x  Swivel")
  check_deck_list("3 x  Shackle")
}

// This goes on from those choices. The swivel stops fitting, and is then removed.
fn ten_thousand_unused_choices() {
  io.append_lines("mooring/deck-list.txt", "Serial 1234\n")
  run("may be for another line", [("2\x1b[Fe\t\t\t\t\x15hook\r", "9,999 warnings"), ("s", "Saved")])
  check_deck_list("#10000 float's choice of Swivel doesn't fit")
  run("!UNUSED", [("2\x1b[Fx", "9,999 choices went with it."), ("s", "Saved")])
  check_deck_list("No warnings.")
}

fn ten_thousand_set_aside() {
  for number in 1..=10_000 { io.save("mooring/unsaved-{number}.json", "", durable: false) }
  run("The highest-numbered is unsaved-10000.json.", [])
}

fn main() {
  build_and_reopen()
  ten_thousand_instruments()
  ten_thousand_targets()
  ten_thousand_choices()
  ten_thousand_unused_choices()
  ten_thousand_set_aside()
}
