// Checks a line, and says what's wrong with each of its parts and joints.
import ./design { Design }
import ./joints { has_ends }
import ./line { Line, length_of, weight_of }
import ./recovery { lost_instruments, no_cut, released_joint, sinking_break, survives_every_break }
import ./targets { describe_excess, excess_depth, is_within }

// A joint's hazards are listed with the part below it.
pub table Hazard  | is_on_joint: Bool | tag: Str {
  open_joint      | true              | "OPEN"
  weak_connector  | true              | "WEAK"
  could_stay_sunk | false             | "SUNK"
  weak_part       | false             | "WEAK"
  slack           | false             | "SLACK"
  above_surface   | false             | "DRY"
  light_anchor    | false             | "LIFTS"
  no_release      | false             | "STUCK"
  off_target      | false             | "OFF"
  unused_choice   | false             | "UNUSED"
}

// Trying every break for every instrument is the slow step, so it's done once for each design.
pub type Survey { pub readonly line: Line, pub readonly hazards: List<List<Hazard>> }
  claim @hazards.size == @line.sections.size

  // A hazard is listed wherever it's due, and nowhere else.
  claim every at in 0..@hazards.size { is_rightly_marked(@hazards[at], @line, at) }

spec fn is_rightly_marked(hazards: [Hazard], line: Line, at: Int) -> Bool {
  require 0 <= at < line.sections.size

  every hazard: Hazard { hazards.has(hazard) == is_due(hazard, line, at) }
}

// README.md's table of warnings, in terms of the hardware alone.
spec fn is_due(hazard: Hazard, line: Line, at: Int) -> Bool {
  require 0 <= at < line.sections.size

  sections = line.sections
  part = sections[at].part
  is_last = at == sections.size - 1
  bottom_tension = -weight_of(sections[..at + 1])
  match hazard {
    :open_joint => at > 0
      and sections[at - 1].part.bottom != part.top
      and every connector in line.design.connectors {
        not has_ends(connector, sections[at - 1].part.bottom, part.top)
      }
    :weak_connector => sections[at].joint is :through(connector, _)
      and -weight_of(sections[..at]) > connector.strength
    :could_stay_sunk => part.kind is :instrument and not survives_every_break(line, at)
    :weak_part => bottom_tension > part.strength or bottom_tension + part.weight() > part.strength
    :slack => not is_last and bottom_tension <= sections[at + 1].joint.weight()
    :above_surface => part.length + length_of(sections[at + 1..]) > line.design.water_depth
    :light_anchor => is_last and weight_of(sections) <= 0
    :no_release => is_last and every section in sections { section.part.kind is not :release }
    :off_target => part.target is some(target)
      and not is_within(target, length_of(sections[at + 1..]), line.design.water_depth)
    :unused_choice => part.choice is some(entry)
      and (at == 0
        or not has_ends(line.design.connectors[entry], sections[at - 1].part.bottom, part.top))
  }
}

pub fn Survey.new(take design: Design) -> Survey {
  claim result.line.design == old design

  line = Line(design)
  Survey { hazards: List.filled_by(line.sections.size, at => hazards_at(line, at)), line }
}

// The breaks screen agrees with the marks. It lists no instrument that isn't marked.
pub proof fn lost_instruments_are_marked(survey: Survey, broken: Size) {
  require broken < survey.line.sections.size
  claim every at in lost_instruments(survey.line, broken) {
    survey.hazards[at].has(:could_stay_sunk)
  }
}

// And it lists each marked one, under the break that its warning names.
pub proof fn marked_instruments_are_lost(survey: Survey, at: Size) {
  require at < survey.hazards.size, survey.hazards[at].has(:could_stay_sunk)
  claim sinking_break(survey.line, at) is some(broken)
    and lost_instruments(survey.line, broken).has(at)
}

// A chosen connector is never left out of the line without a warning.
pub proof fn choices_are_used_or_warned_of(survey: Survey, at: Size) {
  require at < survey.hazards.size

  spec design = survey.line.design
  claim if design.parts[at].choice is some(entry) {
    survey.line.sections[at].joint == :through(design.connectors[entry], entry)
      or survey.hazards[at].has(:unused_choice)
  }
}

fn hazards_at(line: Line, at: Size) -> List<Hazard> {
  require at < line.sections.size
  claim is_rightly_marked(result, line, at)

  Hazard.all.filter(hazard => hazard.applies(line, at))
}

pub fn Hazard.applies(self, line: Line, at: Size) -> Bool {
  require at < line.sections.size
  claim result == is_due(self, line, at)

  (joint, part) = (line.sections[at].joint, line.sections[at].part)
  match self {
    :open_joint => joint is :open
    :weak_connector => joint is :through(connector, _) and line.lift_above(at) > connector.strength
    :could_stay_sunk => part.kind is :instrument and sinking_break(line, at) is not none
    :weak_part => line.peak_tension(at) > part.strength
    :slack => part.kind is not :anchor and line.top_tension(at + 1) <= 0
    :above_surface => line.top_depth(at) < 0
    :light_anchor => part.kind is :anchor and line.weight_on_seabed() <= 0
    :no_release => part.kind is :anchor and released_joint(line) == no_cut
    :off_target => part.target is some(target)
      and excess_depth(target, line.height(at), line.design.water_depth).abs() > target.allowance
    :unused_choice => line.design.choice_at(at) is :unused
  }
}

// Parts are numbered from the top, since several may have one name.
pub fn part_label(line: Line, at: Size) -> Text { "#{at + 1} {line.sections[at].part.name}" }

pub fn Hazard.explain(self, line: Line, at: Size) -> Text {
  (part, label) = (line.sections[at].part, part_label(line, at))
  match self {
    :open_joint => {
      upper = line.sections[at - 1].part.bottom
      "No adapter is listed from {upper} to {part.top}, above {label}."
    }
    :weak_connector => "The connector above {label} is too weak for {line.lift_above(at)} kg."
    :could_stay_sunk => match sinking_break(line, at) else panic("a marked part has a break") {
      recovery.no_cut => "{label} stays sunk even if nothing breaks."
      broken => "{label} stays sunk after a break between #{broken} and #{broken + 1}."
    }
    :weak_part => "{label} bears {line.peak_tension(at)} kg, but is rated {part.strength} kg."
    :slack => "The line goes slack below {label}, for lack of lift."
    :above_surface => "{label} reaches {-line.top_depth(at)} m above the surface."
    :light_anchor => "{label} weighs {part.weight()} kg, and can't hold {line.top_tension(at)} kg."
    :no_release => "There's no release to free the line from {label}."
    :off_target => {
      target = part.target else panic("a marked part has a target")
      miss = describe_excess(excess_depth(target, line.height(at), line.design.water_depth))
      "{label} is {miss} for its target {target.measure.name} of {target.meters} m."
    }
    :unused_choice => {
      chosen = line.design.connectors[part.choice else panic("a marked part has a choice")]
      reason = if at == 0 { "has no joint to go in" } else { "doesn't fit the joint above it" }
      "{label}'s choice of {chosen.name} {reason}."
    }
  }
}

pub fn Survey.warnings_at(self, at: Size) -> List<Text> {
  @hazards[at].map(hazard => hazard.explain(@line, at))
}

pub fn Survey.warning_count(self) -> Int { @hazards.sum(hazards => hazards.size) }

// Every warning, from the top of the line down.
pub fn Survey.warnings(self) -> List<Text> {
  claim result.size == @hazards.sum(hazards => hazards.size)

  var warnings = List<Text>()
  for at in 0..@hazards.size { warnings.append(@warnings_at(at)) }
  warnings
}
