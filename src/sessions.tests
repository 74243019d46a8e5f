// Whole sessions on a simulated machine, whose files change while the program is open.
import file_details
import io
import sim
import server/scenarios {
  HostProcess, main_host, read_file, remove_file, start_command, wait, write_file,
}
import ./deck_list { deck_list }
import ./design { Design }
import ./driver { bare_anchor_keys, down, escape, screen_of }
import ./main
import ./samples { design_of, slope_json, squeezed }
import ./survey { Survey }

fn with_example(user: fn() fails io.Error) {
  scenarios.run(main.main, autostart: false, () => {
    write_file("m/design.json", slope_json)
    user()
  })
}

fn open_folder() -> HostProcess {
  program = start_command("m", has_terminal: true)
  wait(1s)
  program
}

fn screen(program: HostProcess) -> Text { screen_of(program.terminal_output()) }

// Types these keys, and returns the screen once the program has dealt with them.
fn press(program: HostProcess, keys: Str) -> Text {
  program.type_text(keys)
  wait(1s)
  screen(program)
}

fn saved_list() -> Text? { read_file("m/deck-list.txt") }

fn design_in(name: Str) -> Design {
  Design.from_json(read_file("m/{name}") else "") catch _ { panic("a design is there") }
}

fn saved_design() -> Design { design_in("design.json") }

fn both_files() -> List<Text?> { [read_file("m/design.json"), saved_list()] }

fn add_note(note: Str) {
  write_file("m/deck-list.txt", "{saved_list() else ""}{note}\n")
}

const question = "Replace deck-list.txt?"

test "a save asks before it replaces my notes, and so does saving as I quit" with scenarios {
  with_example(() => {
    program = open_folder()
    expect press(program, "s").contains("Saved")
    add_note("Serial 1234")
    with_note = both_files()

    expect press(program, "cs").contains(question)
    expect press(program, "n").ends_with("q quit unsaved") and both_files() == with_note
    expect press(program, "qy").contains(question)
    expect press(program, "n").ends_with("q quit unsaved") and both_files() == with_note

    expect press(program, "s").contains(question) and press(program, "y").contains("Saved")
    expect saved_design().parts.size == 11 and saved_list() == deck_list(Survey(saved_design()))
    expect press(program, "cs").contains("Saved")
  })
}

test "a yes as I quit saves and then quits" with scenarios {
  with_example(() => {
    program = open_folder()
    add_note("Serial 1234")
    expect press(program, "cqy").contains(question)
    program.type_text("y")
    expect program.wait_for_exit(5s) == 0 and saved_design().parts.size == 11
  })
}

// Saves, adds a note, makes an edit, and says to save before quitting.
fn asking_as_i_quit() -> HostProcess {
  program = open_folder()
  expect press(program, "s").contains("Saved")
  add_note("Serial 1234")
  expect press(program, "cqy").contains(question)
  program
}

fn put_link_in_place_of_list() {
  io.rename("m/deck-list.txt", "m/notes.txt")
  file_details.make_symlink_below(io.Folder.open_to_edit("m"), "deck-list.txt", "notes.txt")
}

test "a quit waits while I'm asked again, and then goes ahead" with scenarios {
  with_example(() => {
    program = asking_as_i_quit()
    add_note("Serial 5678")
    shown = press(program, "y")
    expect shown.contains("Not saved: deck-list.txt has changed again.")
      and shown.contains(question)
    program.type_text("y")
    expect program.wait_for_exit(5s) == 0 and saved_design().parts.size == 11
  })
}

test "Esc calls off the quit as well as its save" with scenarios {
  with_example(() => {
    program = asking_as_i_quit()
    expect press(program, escape).contains("Not saved. Both files are as they were.")
    expect press(program, "s").contains(question) and press(program, "y").contains("Saved")
    expect saved_design().parts.size == 11 and program.wait_for_exit(5s) is none
  })
}

test "a yes that fails closes both dialogs, and calls off the quit" with scenarios {
  with_example(() => {
    program = asking_as_i_quit()
    before = both_files()
    put_link_in_place_of_list()
    shown = press(program, "y")
    expect shown.contains("Not saved") and shown.contains("symbolic link")
    expect not shown.contains(question) and not shown.contains("Save before quitting?")
    expect shown.ends_with("q quit unsaved")
    expect [read_file("m/design.json"), read_file("m/notes.txt")] == before

    io.remove("m/deck-list.txt")
    expect press(program, "s").contains("Saved")
    expect saved_design().parts.size == 11 and program.wait_for_exit(5s) is none
  })
}

test "a no doesn't make unsaved work of a design that's saved" with scenarios {
  with_example(() => {
    program = open_folder()
    add_note("Serial 1234")
    expect press(program, each("sn", "csnu")).ends_with("q quit")
  })
}

test "someone else's design sets my work aside, even if it comes while I'm asked" with scenarios {
  with_example(() => {
    program = open_folder()
    add_note("Serial 1234")
    (first_keys, last_key): (Str, Str) = each(("c", "s"), ("cs", "y"))
    _ = press(program, first_keys)
    write_file("m/design.json", design_of([]).to_json())
    theirs = both_files()
    shown = press(program, last_key)
    expect shown.contains("Your work is in unsaved-1.json.") and not shown.contains(question)
    expect both_files() == theirs
  })
}

test "someone else's design that's just the same as mine doesn't set my work aside" with scenarios {
  with_example(() => {
    program = open_folder()
    var theirs = saved_design()
    theirs.copy_part(0) catch _ { panic("a float can be copied") }
    write_file("m/design.json", theirs.to_json())
    expect press(program, "cs").contains("Saved") and read_file("m/unsaved-1.json") is none
  })
}

test "a note that's written during a new folder's forms is asked about" with scenarios {
  with_example(() => {
    remove_file("m/design.json")
    program = open_folder()
    add_note("Serial 1234")
    expect press(program, bare_anchor_keys + "s").contains(question)
  })
}

test "a note is kept if it comes while a save is still writing its drafts" with scenarios {
  with_example(() => {
    write_file("m/deck-list.txt", "Old list\n")
    program = open_folder()
    last_draft = saved_design().to_json()
    operation = each(1..=30)
    (_, was_writing) = sim.pause_at_file_operation(
      operation,
      1m,
      () => press(program, "s"),
      _ => {
        add_note("Serial 1234")
        main_host().edit_disk(disk => not disk.files.any((_, contents) => contents == last_draft))
      },
    )

    if operation == 30 { expect was_writing == false }  // So no operation was left out.
    if was_writing == true {
      expect press(program, "").contains(question) and saved_list() == "Old list\nSerial 1234\n"
    }
  })
}

type Reply = yes | no | escape | edit_and_yes
type Step = write_note | empty_list | remove_list | put_list_back | copy_part | save(Reply)

// Presses s, and returns true if it saved. `known` is the list as it was opened or last saved.
fn check_save(program: HostProcess, known: Text?, reply: Reply) -> Bool {
  before = both_files()
  must_ask = saved_list() is not none and saved_list() != known
  expect press(program, "s").contains(question) == must_ask
  if must_ask {
    expect both_files() == before
    if reply is :no | :escape {
      expect not press(program, if reply is :no { "n" } else { escape }).contains(question)
      expect both_files() == before
      return false
    }

    if reply is :edit_and_yes {
      add_note("Written while it asks")
      edited = both_files()
      expect press(program, "y").contains(question) and both_files() == edited
    }

    _ = press(program, "y")
  }

  expect screen(program).contains("Saved") and screen(program).ends_with("q quit")
  expect saved_list() == deck_list(Survey(saved_design()))
  true
}

test "whatever is done to the deck list, a save asks just if it would replace a change" (
  starts_with_list: Bool,
  starts_with_note: Bool,
  steps: [Step; 8],
) with scenarios {
  set_time_limit(120s)
  with_example(() => {
    if starts_with_list {
      write_file("m/deck-list.txt", deck_list(Survey(saved_design())))
    }

    if starts_with_note { add_note("Written before it opens") }
    program = open_folder()
    expect screen(program).contains("may be for another line") == starts_with_note

    var known = saved_list()
    for step in steps {
      match step {
        :write_note => add_note("Serial 1234")
        :empty_list => write_file("m/deck-list.txt", "")
        :remove_list => if saved_list() is not none { remove_file("m/deck-list.txt") }
        :put_list_back => if known is some(list) { write_file("m/deck-list.txt", list) }
        :copy_part => _ = press(program, "c")
        :save(reply) => if check_save(program, known, reply) { known = saved_list() }
      }
    }
  })
}

// Types these keys, and closes the terminal.
fn hang_up_after(keys: Str) {
  program = open_folder()
  _ = press(program, keys)
  program.signal(:hup)
  expect program.wait_for_exit(10s) is not none
}

test "work that was set aside is named on opening, and is left alone" with scenarios {
  with_example(() => {
    hang_up_after("c")
    first = read_file("m/unsaved-1.json") else panic("it was set aside")
    shown = screen(open_folder())
    expect shown.contains("Work was set aside in unsaved-1.json.")
    expect shown.contains("Top at 129.388 m") and shown.ends_with("q quit")

    hang_up_after("c")
    expect screen(open_folder())
      .contains("set aside in 2 files. The highest-numbered is unsaved-2.json.")
    for file in ["m/unsaved-1.json", "m/unsaved-2.json"] {
      expect read_file(file) == first
      remove_file(file)
    }

    expect not screen(open_folder()).contains("set aside")
  })
}

test "work takes the lowest free number, though a higher one is named on opening" with scenarios {
  with_example(() => {
    write_file("m/unsaved-2.json", "")
    hang_up_after("c")
    expect design_in("unsaved-1.json").parts.size == 11 and read_file("m/unsaved-2.json") == ""

    program = open_folder()
    expect screen(program)
      .contains("Work was set aside in 2 files. The highest-numbered is unsaved-2.json.")
    expect not press(program, down).contains("set aside")
  })
}

test "it's named in a folder that has no design yet, through both forms" with scenarios {
  with_example(() => {
    remove_file("m/design.json")
    hang_up_after(bare_anchor_keys)
    program = open_folder()
    expect screen(program).contains("Set the water depth")
    for keys in ["", "1000\r", "\t1\t5000\r"] {
      expect press(program, keys).contains("unsaved-1.json")
    }
  })
}

type Numbers = List<Size> where it.size <= 12

const other_names: List<Text> = [
  "unsaved-.json",
  "unsaved-0.json",
  "unsaved-07.json",
  "unsaved-+7.json",
  "unsaved-7b.json",
  "unsaved-7.json.bak",
  "my-unsaved-7.json",
]

test "any folder opens by naming the highest of its set-aside files, and counting them" (
  drawn: Numbers,
  has_design: Bool,
  has_doubtful_list: Bool,
) with scenarios {
  with_example(() => {
    numbers = Set.of(drawn.map(number => number + 1)).keys()
    names = numbers.map(number => "unsaved-{number}.json") + other_names
    for name in names { write_file("m/{name}", name) }
    if not has_design { remove_file("m/design.json") }
    if has_doubtful_list { add_note("Serial 1234") }

    program = open_folder()
    var screens: List<Text> = [screen(program)]
    if not has_design { screens.push(press(program, bare_anchor_keys)) }
    for shown in screens {
      expect shown.count("unsaved-") == min(numbers.size, 1)
      if numbers.max() is some(highest) { expect shown.contains(" unsaved-{highest}.json.") }
      expect shown.contains("set aside in {numbers.size} files") == (numbers.size > 1)
    }

    expect screen(program).contains("may be for another line") == has_doubtful_list
    expect press(program, "s").contains("Saved")
    expect names.all(name => read_file("m/{name}") == name)
  })
}
