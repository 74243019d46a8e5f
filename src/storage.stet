// A mooring's folder, which holds its design and its deck list.
import file_changes { PendingFile }
import io
import json
import system { OpenFile }
import ./deck_list { deck_list }
import ./design { Design }
import ./survey { Survey }

pub const design_file = "design.json"
pub const deck_list_file = "deck-list.txt"

// Someone else has changed the design's file since it was read.
pub data ChangedElsewhere {}

// What's under the deck list's name. If that can't be read, its size and time stand for its text.
pub type SavedList = missing | text(Frozen<List<u8>>) | unreadable(io.Stat?)

// A save would replace a deck list that the user doesn't know about.
pub data ListChanged { found: SavedList }

// What a save may replace: each file as it was opened or last saved, and any version whose save has
// failed since, perhaps halfway.
pub data KnownFiles { designs: List<Design>, lists: List<SavedList> }

pub fn KnownFiles.add_failed_save(edit self, survey: Survey) {
  @designs.push(survey.line.design)
  @lists.push_unique(SavedList.of(survey))
}

// Returns none if nothing has been saved there yet.
pub fn load(folder: Path) -> Design? {
  contents = io.read("{folder}/{design_file}") catch io.Error { reason: :missing, .. } {
    return none
  }

  Design.from_json(contents)
}

// What saving this line leaves there.
pub fn SavedList.of(survey: Survey) -> SavedList {
  :text(Frozen.of(deck_list(survey).into_bytes()))
}

pub fn read_list(folder: Path) -> SavedList {
  text = io.read("{folder}/{deck_list_file}") catch e {
    if e.reason is :missing { return :missing }
    return :unreadable(io.Folder.open_to_read(folder).stat(deck_list_file) catch _ { none })
  }

  :text(Frozen.of(text))
}

fn check_list(folder: Path, known_lists: [SavedList]) {
  found = read_list(folder)
  if found is not :missing and not known_lists.has(found) { fail ListChanged { found } }
}

// Only replaces a design and a deck list that are known. If another save is under way, it waits for
// that to end, but no longer than `patience`. Returns what's known for the next save.
pub fn save(
  folder: Path,
  survey: Survey,
  known: KnownFiles,
  patience: Duration = 5s,
) -> KnownFiles {
  // Nothing is changed until the lock has been taken, and what's there is found to be known.
  claim before load(_) { io.lock returned _ }
  claim before replace_files(_, _, _, lists) { lists == known.lists }
  claim before replace_files(_, _, _, _) {
    any load(_) returned found {
      if found is some(theirs) { known.designs.has(theirs) }
    }
  }

  claim if succeeds { replace_files returned _ }
  claim never uses files except [load, read_list, io.make_folders, io.lock, replace_files]

  io.make_folders(folder)
  _lock = io.lock("{folder}/", wait: patience)
  found = load(folder) catch json.Error(_) { fail ChangedElsewhere {} }
  if found is some(theirs) and not known.designs.has(theirs) { fail ChangedElsewhere {} }
  check_list(folder, known.lists)

  list = deck_list(survey)
  replace_files(folder, survey.line.design.to_json(), list, known.lists)

  // The list keeps its permissions, so it may still be unreadable.
  written = SavedList.text(Frozen.of(list.into_bytes()))
  left = read_list(folder)
  KnownFiles {
    designs: [survey.line.design],
    lists: if left is :unreadable(_) { [written, left] } else { [written] },
  }
}

// Both files are written under temporary names first, so a full disk or a protected file changes
// nothing. Then the old list goes, and the design and the list take their names, in that order. So
// a crash may leave no list, but never one for another design.
fn replace_files(path: Path, design: Str, list: Str, known_lists: [SavedList]) {
  claim before io.Folder.remove(_, name, is_durable) {
    name == deck_list_file
      and is_durable
      and OpenFile.sync.calls.size == 2
      and OpenFile.sync never failed
  }

  // The old list only goes if it was found missing or known, once both drafts were on the disk.
  claim before read_list(_) { OpenFile.sync.calls.size == 2 }
  claim before io.Folder.remove(_, _, _) {
    last read_list(_) returned found and (found is :missing or known_lists.has(found))
  }

  claim before PendingFile.commit(_) { io.Folder.remove returned _ }
  claim before Draft.commit(draft) { draft.name == design_file or is_committed(design_file) }
  claim if succeeds { is_committed(design_file) and is_committed(deck_list_file) }
  claim never uses files except [
    io.Folder.open_to_edit,
    io.Folder.stat,
    read_list,
    file_changes.with_uncommitted_file_in,
    OpenFile.write_at,
    OpenFile.sync,
    io.Folder.remove,
    Draft.commit,
  ]

  folder = io.Folder.open_to_edit(path)
  with_draft(folder, deck_list_file, list, new_list => {
    with_draft(folder, design_file, design, new_design => {
      // An editor takes no lock, and may have saved while the drafts were being written.
      check_list(path, known_lists)

      // A signal mustn't stop the save between these steps.
      as_cleanup(() => {
        folder.remove(deck_list_file)
        new_design.commit()
        new_list.commit()
      })
    })
  })
}

spec fn is_committed(name: Str) -> Bool {
  any Draft.commit(draft) returned _ { draft.name == name }
}

// A file's next version, which is on the disk under a temporary name.
type Draft { name: Str, pending: read PendingFile }

fn Draft.commit(self) {
  claim if succeeds { PendingFile.commit returned _ }
  claim never uses files except [PendingFile.commit]

  @pending.commit()
}

// The draft is dropped unless `use` commits it.
fn with_draft(
  folder: io.Folder,
  name: Str,
  contents: Str,
  use: fn(Draft) fails io.Error | ListChanged,
) {
  // The library refuses a link too, but only says that access is denied.
  if folder.stat(name)?.kind == :link { fail folder.error(name, :link) }

  options = file_changes.SaveOptions { mode: 0o666 }  // A new file's usual mode, less the umask.
  file_changes.with_uncommitted_file_in(folder, name, options, pending => {
    {
      pending.file.write_at(0, contents)
      pending.file.sync()
    } catch reason {
      fail folder.error(name, reason)
    }

    use(Draft { name, pending })
  })
}

// Keeps a design without replacing any file, and returns the name that it was given.
pub fn set_aside(folder: Path, design: Design, patience: Duration = forever) -> Text {
  io.make_folders(folder)
  var number = 0
  loop {
    number += 1
    name = "unsaved-{number}.json"
    io.save_new(
      "{folder}/{name}",
      design.to_json(),
      wait: patience,
    ) catch io.Error { reason: :exists, .. } {
      continue
    }

    return name
  }
}

// The names of the files that work was set aside in, from the lowest number to the highest.
pub fn list_set_aside(folder: Path) -> List<Text> {
  entries = io.list(folder) catch io.Error { reason: :missing, .. } { return [] }
  files = entries.filter(entry => entry.stat.kind is not :folder and is_set_aside_name(entry.name))
  files.map(entry => entry.name).sorted_by(name => (name.size, name[..]))
}

fn is_set_aside_name(name: Str) -> Bool {
  number = name.strip_prefix("unsaved-")?.strip_suffix(".json") else return false
  number.get(0) is some('1'..='9') and number.bytes.all(byte => byte.is_digit())
}
