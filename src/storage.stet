// A mooring's folder, which holds its design and its deck list.
import file_changes { Writer }
import io
import json
import ./deck_list { deck_list }
import ./design { Design }
import ./survey { Survey }

pub const design_file = "design.json"
pub const deck_list_file = "deck-list.txt"

// Someone else has changed the design's file since it was read.
pub data ChangedElsewhere {}

// Returns none if nothing has been saved there yet.
pub fn load(folder: Path) -> Design? {
  contents = io.read("{folder}/{design_file}") catch io.Error { reason: :missing, .. } {
    return none
  }

  Design.from_json(contents)
}

// Whether the folder has a deck list that can't be confirmed as this line's. That happens when the
// design is replaced by some other means than a save.
pub fn has_doubtful_list(folder: Path, survey: Survey) -> Bool {
  list = io.read("{folder}/{deck_list_file}") catch e { return e.reason is not :missing }
  list != deck_list(survey).bytes
}

// Only replaces a design that's among the `expected` ones. If another save is under way, it waits
// for that to end, but no longer than `patience`.
pub fn save(folder: Path, survey: Survey, expected: [Design], patience: Duration = 5s) {
  // Nothing is changed until the lock has been taken, and what's there is found to be expected.
  claim before load(_) { io.lock returned _ }
  claim before replace_files(_, _, _) {
    any load(_) returned found {
      if found is some(theirs) { expected.has(theirs) }
    }
  }

  claim if succeeds { replace_files returned _ }
  claim never uses files except [load, io.make_folders, io.lock, replace_files]

  io.make_folders(folder)
  _lock = io.lock("{folder}/", wait: patience)
  found = load(folder) catch json.Error(_) { fail ChangedElsewhere {} }
  if found is some(theirs) and not expected.has(theirs) { fail ChangedElsewhere {} }

  replace_files(folder, survey.line.design.to_json(), deck_list(survey))
}

// Both files are written under temporary names first, so a full disk or a protected file changes
// nothing. Then the old list goes, and each file takes its name as its closure ends: the design,
// and last the list. So a crash may leave no list, but never one for another design.
fn replace_files(folder: Path, design: Str, list: Str) {
  claim before io.remove(_, is_durable) {
    is_durable and Writer.sync.calls.size == 2 and Writer.sync never failed
  }

  claim before file_changes.save_by_writer(_, is_durable, _) { is_durable }
  claim if succeeds {
    file_changes.save_by_writer.calls.size == 2
      and file_changes.save_by_writer never failed
      and io.remove returned _
  }

  claim never uses files except [file_changes.save_by_writer, Writer.add, Writer.sync, io.remove]

  list_path: Path = "{folder}/{deck_list_file}"
  file_changes.save_by_writer(list_path, (edit new_list) => {
    new_list.add(list)
    new_list.sync()
    file_changes.save_by_writer("{folder}/{design_file}", (edit new_design) => {
      new_design.add(design)
      new_design.sync()
      io.remove(list_path)
    })
  })
}

// Keeps a design without replacing any file, and returns the name that it was given.
pub fn set_aside(folder: Path, design: Design, patience: Duration = forever) -> Text {
  io.make_folders(folder)
  var number = 0
  loop {
    number += 1
    name = "unsaved-{number}.json"
    io.save_new(
      "{folder}/{name}",
      design.to_json(),
      wait: patience,
    ) catch io.Error { reason: :exists, .. } {
      continue
    }

    return name
  }
}
