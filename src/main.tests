// These tests run the real main on a fake terminal. Time is simulated, so waiting takes no time.
import file_details
import sockets { FakeSignals }
import system { FakeEnv, FakeLog, FakeStdin, FakeStdout }
import unix { FakeTerminal }
import ./deck_list { deck_list }
import ./design { Design }
import ./driver { bare_anchor_keys, down, escape, screen_of }
import ./parts { Length, Strength, Weight }
import ./samples { design_of, disk_with_example, slope, slope_json, squeezed }
import ./sketch { Sketch }
import ./survey { Survey }

with Env = FakeEnv { vars: Map(), arguments: ["m"] },
  Fs, Disk, FileInfo, FileControl = disk_with_example(),
  Log = FakeLog.new(),
  Signals = FakeSignals.new(),
  Stdin = FakeStdin { input: [], stays_open: true },
  Stdout, Console = FakeStdout.new(),
  Terminal = FakeTerminal.new()

test "q quits, and the terminal is put back" {
  // If the q were lost, the program would rightly keep running.
  run_as_written()
  Stdin.after(2s, "q")
  expect main() == 0 and Terminal.mode is :normal
  expect Stdout.out.contains("Top float")
}

test "Ctrl-C isn't a success" {
  run_as_written()
  Stdin.after(1s, "\x03")
  expect main() == 130
}

test "the terminal is put back after SIGTERM" {
  run_as_written()  // If the signal were lost, the program would rightly keep running.
  Signals.after(1s, :term)
  _ = main()
  expect Terminal.mode is :normal and Signals.exit_signal == :term
}

test "it says so if there's no terminal" {
  Terminal.attached = false
  expect main() == 1 and Log.lines.any(line => line.contains("can't use the terminal"))
}

test "a file that isn't a design is reported and left alone" {
  io.save("m/design.json", "shopping list")
  expect main() == 1 and Log.lines.any(line => line.contains("can't read the design"))
  expect Fs.files["m/design.json"] == "shopping list"
}

// Runs the program with these keys, and returns its exit code.
fn run_with(keys: Str) -> u8 {
  run_as_written()  // If a key were lost, the program would rightly keep running.
  Stdin.after(1s, keys)
  main()
}

test "saving writes the design and its deck list" {
  expect run_with(each("csq", "cqy")) == 0
  expect storage.load("m")?.parts.size == 11
  expect io.read_text("m/deck-list.txt").count("Top float") == 2
}

test "a part that's off its target is a warning on the saved deck list, which keeps its steps" {
  expect run_with("{down}t131.147\t\t1\rsq") == 0
  list = squeezed(io.read_text("m/deck-list.txt"))
  expect list.contains(
    "! #2 Current profiler is 1.001 m too deep for its target depth of 131.147 m."
  )
  expect list.contains("[ ] 2 Current profiler 1.500 132.148 967.852")
  expect list.ends_with("Actual m 2 Current profiler depth 131.147 1.000 132.148")
}

test "work that's discarded isn't written" {
  expect run_with("cqn") == 0
  expect storage.load("m") == slope() and Fs.files.size == 1
}

test "Ctrl-C sets unsaved work aside, and leaves the design alone" {
  expect run_with("c\x03") == 130
  expect storage.load("m") == slope()
  expect Design.from_json(Fs.files["m/unsaved-1.json"]).parts.size == 11
}

// The last screen that these keys bring up, with one space between its words.
fn screen_after(keys: Str) -> Text {
  Stdin.after(2s, "\x03")
  _ = run_with(keys)
  (drawn, _) = Stdout.out.cut_bytes("\x1b[?1049l")  // This puts the shell's screen back.
  screen_of(drawn)
}

fn doubts_list_after(keys: Str) -> Bool {
  screen = screen_after(keys)
  expect screen.contains("q quit")
  screen.contains("deck-list.txt may be for another line")
}

test "a deck list that's left over from the old design is pointed out" {
  var app = App(slope())
  expect app.saving.save("m", app.survey, saving.Request {}) is :saved(_)
  app.remove_part()
  name = storage.set_aside("m", app.design())
  io.rename("m/{name}", "m/design.json")
  expect doubts_list_after("")
}

test "a chosen connector is on the saved deck list, and is still chosen on reopening" {
  expect run_with("2aSwivel 16\t0.21\t2500\t2.4\teye 16\teye 16\r1{down}oosq") == 0
  list = squeezed(io.read_text("m/deck-list.txt"))
  expect list.contains("969.562 [ ] + Swivel 16 0.210 eye 16 to eye 16 [ ] 2 Current profiler")
  expect list.contains("1 x Swivel 16") and list.contains("3 x Shackle 16")

  Stdout.out.clear()
  screen = screen_after("")
  expect screen.contains("Swivel 16 0.210 chosen") and screen.ends_with("q quit")
  expect not screen.contains("may be for another line")
}

type ListOnDisk = missing | its_own | another_lines | cut_short | unreadable

test "any deck list but the design's own is doubted, on every screen, until a save" (
  opened: Sketch,
  other: Sketch,
  on_disk: ListOnDisk,
  has_design: Bool,
  saves: Bool,
  screen: app.Screen,
) {
  design = if has_design { opened.design() } else { design_of([]) }
  if has_design { io.save("m/design.json", design.to_json()) } else { io.remove("m/design.json") }

  own = deck_list(Survey(design))
  list: Text = match on_disk {
    :another_lines => deck_list(Survey(other.design()))
    :cut_short => own.first_bytes(own.size / 2)
    else => own
  }

  if on_disk is not :missing { io.save("m/deck-list.txt", list) }
  if on_disk is :unreadable { file_details.chmod("m/deck-list.txt", 0o200) }

  is_doubtful = list != own or on_disk is :unreadable
  first_forms: Str = if has_design { "" } else { bare_anchor_keys }
  keys = "{first_forms}{screen.key}{if saves { "s" } else { "" }}"
  expect doubts_list_after(keys) == (is_doubtful and not saves)
}

test "a save that fails leaves the old deck list in doubt" {
  io.save("m/deck-list.txt", "another line's list")
  Fs.free_bytes = 0
  expect doubts_list_after("s")
}

test "a signal sets unsaved work aside too" {
  Signals.after(2s, each(:term, :hup))
  _ = run_with("c")
  expect storage.load("m") == slope()
  expect Design.from_json(Fs.files["m/unsaved-1.json"]).parts.size == 11
}

test "a folder that can't be listed still opens, and says that it couldn't look for work" {
  file_details.chmod("m", 0o300)
  screen = screen_after("")
  expect screen.contains("Top float") and screen.contains("Can't look for work that was set aside")
}

test "a save that fails says so, and doesn't quit" {
  Fs.free_bytes = 0
  Stdin.after(2s, "\x03")
  expect run_with("cqy") == 130
  expect Stdout.out.contains("Not saved") and storage.load("m") == slope()
}

test "a design with no anchor is refused, with the reason" {
  io.save("m/design.json", slope_json.replace(`"anchor"`, `"rope"`))
  expect main() == 1 and Log.lines.any(line => line.contains("must end in an anchor"))
}

test "a new folder can't be saved before its water and anchor are given" {
  io.remove_tree("m")
  _ = run_with("s\x03")
  expect not io.exists("m")
}

test "whatever is pressed in a new folder, nothing is written unless a figure is typed" (
  choices: [u8; 12],
) {
  io.remove_tree("m")
  keys = "sqynuUewcxfrila.-\r\t\x15".char_list()
  _ = run_with(choices.map(choice => "{keys[choice % keys.size]}").join("") + "s\x03")
  expect not io.exists("m")
}

test "a new design has just the figures that were typed, however far it's undone" (
  depth: Length,
  length: Length,
  strength: Strength,
  weight: Weight,
) {
  io.remove_tree("m")
  Stdin.after(2s, "\x03")  // This ends a run in which the q was taken for something else.
  expect run_with("{depth}\r\t{length}\t{strength}\t{weight}\ruuusq") == 0
  design = storage.load("m") else panic("it was saved")
  [anchor] = design.parts else panic("there's just an anchor")
  expect design.water_depth == depth and design.connectors.is_empty()
  expect (anchor.length, anchor.strength, anchor.weight()) == (length, strength, weight)
}

test "a new folder asks for its water and then its anchor, with every figure blank" {
  io.remove_tree("m")
  (keys, expected): (Str, Str) = each(
    ("", "│ Water depth, m │"),
    ("\r", `Check "Water depth, m"`),
    ("250\r", "Name Anchor │ │ Length, m │ │ Strength, kg │ │ Weight in water, kg │"),
    ("250\r\r", `Check "Length, m"`),
    ("250\r\t0.5\t4000\r", `Check "Weight in water, kg"`),
  )
  expect screen_after(keys).contains(expected)
}

test "once both forms are accepted, that's an unsaved design, and undo goes back no further" {
  io.remove_tree("m")
  screen = screen_after("\r250\r\t0.5\t4000\t600\r" + each("", "u"))
  expect screen.contains("Water 250.000 m Top at 249.500 m 600.00 kg on the seabed")
  expect screen.contains("q quit unsaved")
}

test "Esc or an interrupt in either form ends the program, and writes nothing" {
  io.remove_tree("m")
  typed = each("", "250", "250\r", "250\r\t0.5\t4000\t600")
  match each("Esc", "Ctrl-C", "SIGTERM") {
    "Esc" => {
      Stdin.after(2s, escape)
      expect run_with(typed) == 0
    }
    "Ctrl-C" => expect run_with(typed + "\x03") == 130
    else => {
      Signals.after(2s, :term)
      _ = run_with(typed)
      expect Signals.exit_signal == :term
    }
  }

  expect not io.exists("m") and Terminal.mode is :normal
}

test "a new design that's interrupted is set aside, even with no edits" {
  io.remove_tree("m")
  expect run_with(bare_anchor_keys + "\x03") == 130
  expect Design.from_json(Fs.files["m/unsaved-1.json"]) == design_of([])
}
