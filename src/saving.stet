// The course of a save: what's known of the folder, what the user is asked, and how it ends.
import io
import ./deck_list { can_assemble }
import ./design { Design }
import ./storage {
  ChangedElsewhere, KnownFiles, ListChanged, SavedList, deck_list_file, design_file,
}
import ./survey { Survey }

pub type Saving {
  known: KnownFiles,
  is_new: Bool,                          // No design was read, and no save has succeeded yet.
  pub readonly has_doubtful_list: Bool,  // The deck list that's on the disk may be another line's.
  pub question: Question? = none,
}

pub type Question = save_before_quitting | replace_list(found: SavedList, is_quitting: Bool)

pub data Request {
  is_quitting: Bool = false,  // The program ends if this save succeeds.
  agreed: SavedList? = none,  // A changed deck list that this one save may replace.
}

// The save that a yes asks for.
pub fn Question.request(self) -> Request {
  match self {
    :save_before_quitting => Request { is_quitting: true }
    :replace_list(found, is_quitting) => Request { is_quitting, agreed: found }
  }
}

pub type Outcome =
  | saved(can_assemble: Bool)
  | asked  // Nothing was written, and there's a question about the deck list.
  | asked_again
  | changed_elsewhere(where_work_is: Text)
  | failed(io.Error)

pub fn Outcome.notice(self) -> Text {
  match self {
    :saved(true) => "Saved {design_file} and {deck_list_file}."
    :saved(false) =>
      "Saved {design_file}. A joint is open, so {deck_list_file} says not to assemble it."
    :asked => ""
    :asked_again => "Not saved: {deck_list_file} has changed again."
    :changed_elsewhere(where_work_is) => "Someone else has changed {design_file}. {where_work_is}"
    :failed(problem) => "Not saved: {problem}"
  }
}

// A save may replace the list that the folder opened with and not ask, so that's pointed out unless
// it's the design's own.
pub fn Saving.new(survey: Survey, list: SavedList, is_new: Bool) -> Saving {
  Saving {
    known: KnownFiles { designs: if is_new { [] } else { [survey.line.design] }, lists: [list] },
    is_new,
    has_doubtful_list: list is not :missing and list != SavedList.of(survey),
  }
}

pub fn Saving.has_saved(self, design: Design) -> Bool {
  not @is_new and @known.designs is [only] and only == design
}

// This closes any question that's open, and may ask another.
pub fn Saving.save(edit self, folder: Path, survey: Survey, request: Request) -> Outcome {
  @question = none
  var replaceable = copy @known
  replaceable.designs.push(survey.line.design)  // If someone else saved the same, nothing is lost.
  if request.agreed is some(list) { replaceable.lists.push(list) }

  @known = storage.save(folder, survey, replaceable) catch e {
    return match e {
      ListChanged(changed) => {
        @question = :replace_list(changed.found, request.is_quitting)
        if request.agreed is none { :asked } else { :asked_again }
      }
      ChangedElsewhere(_) => {
        @known.add_failed_save(survey)
        :changed_elsewhere(set_aside(folder, survey.line.design))
      }
      io.Error(problem) => {
        @known.add_failed_save(survey)
        :failed(problem)
      }
    }
  }

  @is_new = false
  @has_doubtful_list = false
  :saved(can_assemble(survey.line))
}

// Keeps work that mustn't replace the saved design, and returns a sentence that says where it is.
pub fn set_aside(folder: Path, design: Design) -> Text {
  name = storage.set_aside(folder, design) catch e { return "Your work wasn't saved: {e}" }
  "Your work is in {name}."
}
