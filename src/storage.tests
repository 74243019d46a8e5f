import file_details
import sim
import system { FakeDisk }
import tasks
import ./samples { buoy, design_of, meter, release, spheres }

with Fs, Disk, FileInfo, FileControl = FakeDisk.new()

const first = design_of([buoy, release])
const second = design_of([buoy, meter, release])
const third = design_of([spheres, release])

fn has_list_for(design: Design) -> Bool {
  Fs.files.get("m/deck-list.txt") is some(list) and list == deck_list(Survey(design))
}

// The deck list that's expected is that of a design that's expected.
fn save_over(design: Design, expected: [Design], patience: Duration = 5s) {
  lists = expected.map(known => SavedList.of(Survey(known)))
  _ = save("m", Survey(design), KnownFiles { designs: expected, lists }, patience)
}

test "a save makes the folder, the design and the deck list" {
  expect load("m") is none
  save_over(first, [])
  expect load("m") == first and has_list_for(first)
  save_over(second, [first])
  expect load("m") == second and has_list_for(second)
}

test "a design that someone else changed is left alone" {
  save_over(second, [])
  expect save_over(third, [first]) fails ChangedElsewhere {}
  expect load("m") == second and has_list_for(second)

  io.save("m/design.json", "half edited")
  expect save_over(third, [second]) fails ChangedElsewhere {}
}

test "a save that can't write the design leaves its deck list" {
  save_over(first, [])
  file_details.chmod("m/design.json", 0o444)
  expect save_over(second, [first]) fails io.Error { reason: :denied, .. }
  expect load("m") == first and has_list_for(first)
}

test "a deck list that's private stays private" {
  save_over(first, [])
  file_details.chmod("m/deck-list.txt", 0o600)
  save_over(second, [first])
  expect file_details.metadata("m/deck-list.txt", follow: false)?.mode == 0o600
}

test "new files get the usual permissions" {
  save_over(first, [])
  expect entries() == ["deck-list.txt file {0o644}", "design.json file {0o644}"]
}

fn is_saved_over_first(design: Design, patience: Duration = 5s) -> Bool {
  save_over(design, [first, design], patience) catch _ { return false }
  true
}

type Setup = ordinary | private | group_writable | write_protected | link

fn set_up(name: Str, setup: Setup) {
  file: Path = "m/{name}"
  match setup {
    :ordinary => {}
    :private => file_details.chmod(file, 0o600)
    :group_writable => file_details.chmod(file, 0o664)
    :write_protected => file_details.chmod(file, 0o444)
    :link => {
      io.rename(file, "m/linked-{name}")
      file_details.make_symlink_below(io.Folder.open_to_edit("m"), name, "linked-{name}")
    }
  }
}

// The name, kind and permissions of all that's in the folder.
fn entries() -> List<Text> {
  io.list_names("m").map(name => {
    found = file_details.metadata("m/{name}", follow: false) else panic("it was just listed")
    "{name} {found.kind} {found.mode}"
  })
}

// Saves `second` over `first`, and checks that both files' contents changed or nothing did.
fn is_saved_or_untouched() -> Bool {
  before = entries()
  is_saved = is_saved_over_first(second)
  kept: Design = if is_saved { second } else { first }
  expect entries() == before
  expect load("m") == kept and io.read_text("m/deck-list.txt") == deck_list(Survey(kept))
  is_saved
}

test "however the two files are set up, a save rewrites both or changes nothing" {
  save_over(first, [])
  setups = [each(Setup.all), each(Setup.all)]
  set_up(design_file, setups[0])
  set_up(deck_list_file, setups[1])
  expect is_saved_or_untouched() == setups.all(setup => setup is not :write_protected | :link)
}

test "a save that's stopped by a link says so" {
  save_over(first, [])
  set_up(each(design_file, deck_list_file), :link)
  expect save_over(second, [first]) fails io.Error { reason: :link, .. }
}

test "however little room there is, a save rewrites both files or changes nothing" {
  save_over(first, [])
  needed = second.to_json().size + deck_list(Survey(second)).size
  room = needed * each(0..=20) / 20
  Fs.free_bytes = room
  expect is_saved_or_untouched() or room < needed
}

test "wherever a save is canceled, it rewrites both files or changes nothing" {
  save_over(first, [])
  before = entries()
  simulate(only: [:cancel], () => {
    _ = tasks.isolated(() => is_saved_over_first(second)) catch _ { false }
  })

  kept = load("m") else panic("a design is there")
  expect entries() == before and has_list_for(kept)
}

// The folder has one of these designs whole, and either its deck list or none.
fn is_consistent(designs: [Design]) -> Bool {
  designs.any(design => {
    Fs.files["m/design.json"] == design.to_json()
      and (has_list_for(design) or not Fs.files.has("m/deck-list.txt"))
  })
}

test "of two saves at once, one at most is accepted, and that one is kept" {
  save_over(first, [])
  rivals: List<Design> = [second, third]

  // A save that waits tries the lock every millisecond, so a long wait leaves no time for faults.
  accepted = simulate(() => tasks.map(rivals, design => is_saved_over_first(design, 200ms)))
  expect is_consistent([first, second, third])
  for at, design in rivals {
    if accepted[at] { expect load("m") == design and has_list_for(design) }
  }
}

test "of three saves at once on a sound disk, exactly one is accepted" {
  save_over(first, [])
  rivals: List<Design> = [second, third, design_of([spheres, meter, release])]
  accepted = simulate(only: [], () => tasks.map(rivals, design => is_saved_over_first(design)))
  expect accepted.count(is_accepted => is_accepted) == 1
  winner = rivals[accepted.find(true) else panic("one was accepted")]
  expect load("m") == winner and has_list_for(winner)
}

test "a save waits five seconds for another, and then gives up without changing anything" {
  save_over(first, [])
  _lock = io.lock("m/")
  start = Clock.monotonic()
  expect save_over(second, [first]) fails io.Error { reason: :busy, .. }
  expect (Clock.monotonic() - start).seconds() == 5
  expect load("m") == first and has_list_for(first)
}

fn check_save_under_faults(except: [sim.FaultKind]) {
  save_over(first, [])
  always(
    () => is_consistent([first, second]),
    () => {
      is_saved = simulate(except: except, () => sim.with_crashes(() => is_saved_over_first(second)))
      Disk.restart(Sim.below(9))
      if is_saved { expect has_list_for(second) }
    },
  )
}

test "whatever fails, the design is whole, and any deck list is its own" {
  check_save_under_faults(except: [])
}

// The test above runs out of tries before it has had every single fault. This one and the next
// two share them out, so that none is missed.
test "wherever the disk fails, the design is whole, and any deck list is its own" {
  check_save_under_faults(
    except: sim.FaultKind.all.filter(kind => kind is not :error | :cut_short | :disk_full)
  )
}

test "wherever a call is slow or lost, the design is whole, and any deck list is its own" {
  check_save_under_faults(except: [:crash, :error])
}

test "wherever the power fails during a save, the design is whole, and any deck list is its own" {
  set_time_limit(120s)
  save_over(first, [])

  // This chooses which of the changes that weren't synced are lost. Few seeds lose an early change
  // and keep a later one.
  seed = each(0..32)
  simulate(only: [:crash], () => sim.with_crashes(() => {
    Disk.restart(seed)
    expect is_consistent([first, second])
    expect is_saved_over_first(second)
  }))
}

test "each design that's set aside gets a name of its own" {
  expect set_aside("m", first) == "unsaved-1.json"
  expect set_aside("m", second) == "unsaved-2.json"
  expect Design.from_json(Fs.files["m/unsaved-1.json"]) == first
}

test "files that were set aside are listed by their numbers, however large" {
  names = ["9", "10", "100000000000000000000"].map(number => "unsaved-{number}.json")
  expect list_set_aside("m") == []
  io.make_folders("m/unsaved-11.json")
  for name in names { io.save("m/{name}", "") }
  expect list_set_aside("m") == names
}

test "work that's set aside at the same time is all kept, whatever fails" {
  designs: List<Design> = [first, second]
  names = simulate(() => tasks.map(designs, design => set_aside("m", design, 200ms) catch _ { "" }))
  Disk.restart(Sim.below(9))
  for at, name in names {
    if not name.is_empty() { expect Fs.files["m/{name}"] == designs[at].to_json() }
  }
}
