// A mooring's folder, which holds its design and its deck list.
import io
import json
import ./deck_list { deck_list }
import ./design { Design }
import ./survey { Survey }

pub const design_file = "design.json"
pub const deck_list_file = "deck-list.txt"

// Someone else has changed the design's file since it was read.
pub data ChangedElsewhere {}

// Returns none if nothing has been saved there yet.
pub fn load(folder: Path) -> Design? {
  contents = io.read("{folder}/{design_file}") catch io.Error { reason: :missing, .. } {
    return none
  }

  Design.from_json(contents)
}

// Only replaces a design that's among the `expected` ones. If another save is under way, it waits
// for that to end, but no longer than `patience`.
pub fn save(folder: Path, survey: Survey, expected: [Design], patience: Duration = 5s) {
  // Nothing is changed until the lock has been taken, and what's there is found to be expected.
  claim before load(_) { io.lock returned _ }
  claim before io.remove(_, is_durable) {
    is_durable and any load(_) returned found {
      if found is some(theirs) { expected.has(theirs) }
    }
  }

  // Each step is on the disk before the next begins, and none follows a failure.
  claim before io.save(_, _, is_durable) {
    is_durable and io.remove returned _ and io.save never failed
  }

  claim if succeeds { io.save.calls.size == 2 and io.save never failed }
  claim never uses files except [load, io.make_folders, io.lock, io.remove, io.save]

  io.make_folders(folder)
  _lock = io.lock("{folder}/", wait: patience)
  found = load(folder) catch json.Error(_) { fail ChangedElsewhere {} }
  if found is some(theirs) and not expected.has(theirs) { fail ChangedElsewhere {} }

  // The old list goes first. A crash may then leave no list, but never one for another design.
  io.remove("{folder}/{deck_list_file}")
  io.save("{folder}/{design_file}", survey.line.design.to_json())
  io.save("{folder}/{deck_list_file}", deck_list(survey))
}

// Keeps a design without replacing any file, and returns the name that it was given.
pub fn set_aside(folder: Path, design: Design, patience: Duration = forever) -> Text {
  io.make_folders(folder)
  var number = 0
  loop {
    number += 1
    name = "unsaved-{number}.json"
    io.save_new(
      "{folder}/{name}",
      design.to_json(),
      wait: patience,
    ) catch io.Error { reason: :exists, .. } {
      continue
    }

    return name
  }
}
