// The sheet that the deck crew assembles the line from.
import unicode
import ./line { Line }
import ./parts { Connector }
import ./recovery { survives_every_break }
import ./survey { Survey }

// A line with an open joint can't be assembled, so its sheet has only the warnings.
pub fn deck_list(survey: Survey) -> Text {
  claim if any section in survey.line.sections { section.joint is :open } {
    assembly_rows never called
  } else {
    any assembly_table(_, _) returned steps { result.contains(steps) }
  }

  line = survey.line
  if not can_assemble(line) {
    return "NOT READY TO ASSEMBLE\nList an adapter for each open joint.\n\n{warning_list(survey)}"
  }

  needed = connectors_needed(line)
  namesakes = namesakes_among(line.design.connectors, needed)
  """
    DECK ASSEMBLY LIST
    Water depth {line.design.water_depth} m. Depths and heights are of each part's lower end.
    Beside each connector are the fittings that it joins, the upper one first.

    {warning_list(survey)}
    ASSEMBLY, TOP TO BOTTOM
    {assembly_table(survey, namesakes)}
    CONNECTORS NEEDED
    {connector_table(needed, namesakes)}{target_table(line)}{cut_table(line)}
    """
}

pub fn can_assemble(line: Line) -> Bool { line.sections.all(section => section.joint is not :open) }

fn warning_list(survey: Survey) -> Text {
  warnings = survey.warnings()
  if warnings.is_empty() { return "No warnings.\n" }
  "WARNINGS\n" + warnings.map(warning => "! {warning}\n").join("")
}

fn assembly_table(survey: Survey, namesakes: Set<Connector>) -> Text {
  unicode.format_table(assembly_rows(survey, namesakes), [
    :left,
    :right,
    :left,
    :right,
    :right,
    :right,
  ])
}

// After the heading, parts and joints take turns from the top down.
fn assembly_rows(survey: Survey, namesakes: Set<Connector>) -> List<List<Text>> {
  claim result.size == 2 * survey.line.sections.size
  claim every at in 0..survey.line.sections.size {
    is_part_row(result[2 * at + 1], survey.line, at)
  }

  claim every at in 1..survey.line.sections.size {
    is_joint_row(result[2 * at], survey.line, at, namesakes)
  }

  line = survey.line
  var rows: List<List<Text>> = [["", "#", "Item", "Length m", "Depth m", "Height m"]]
  for at, section in line.sections {
    invariant rows.size == max(2 * at, 1)
    invariant every done in 0..at { is_part_row(rows[2 * done + 1], line, done) }
    invariant every done in 1..at { is_joint_row(rows[2 * done], line, done, namesakes) }

    match section.joint {
      :through(connector, _) => {
        fittings = "{line.sections[at - 1].part.bottom} to {section.part.top}"
        note: Text = if namesakes.has(connector) {
          "{fittings}, {full_figures(connector)}"
        } else {
          fittings
        }

        rows.push(["[ ]", "", "  + {connector.name}", "{connector.length}", "", "", note])
      }
      :direct => if at > 0 { rows.push(["[ ]", "", "  + join directly"]) }
      :open => panic("a line with an open joint isn't assembled")
    }

    rows.push([
      "[ ]",
      "{at + 1}",
      section.part.name,
      "{section.part.length}",
      "{line.depth(at)}",
      "{line.height(at)}",
      if survey.hazards[at].has(:could_stay_sunk) { "MAY STAY SUNK" } else { "" },
    ])
  }

  rows
}

spec fn is_part_row(row: [Text], line: Line, at: Size) -> Bool {
  require at < line.sections.size

  part = line.design.parts[at]
  is_marked = part.kind is :instrument and not survives_every_break(line, at)
  row.size == 7
    and row[1] == "{at + 1}"
    and row[2] == part.name
    and row[3] == "{part.length}"
    and row[4] == "{line.depth(at)}"
    and row[5] == "{line.height(at)}"
    and row[6] == if is_marked { "MAY STAY SUNK" } else { "" }
}

// Connectors may share a name, so a row has the fittings, and the figures if those are shared too.
spec fn is_joint_row(row: [Text], line: Line, at: Size, namesakes: Set<Connector>) -> Bool {
  require 0 < at < line.sections.size

  fittings = "{line.design.parts[at - 1].bottom} to {line.design.parts[at].top}"
  match line.sections[at].joint {
    :through(connector, _) => row.size == 7
      and row[2] == "  + {connector.name}"
      and row[3] == "{connector.length}"
      and row[6]
        == if namesakes.has(connector) { "{fittings}, {full_figures(connector)}" } else { fittings }
    :direct => row.size == 3 and row[2] == "  + join directly"
    :open => false
  }
}

// How many of each connector the line takes, in the order that they're first used.
pub fn connectors_needed(line: Line) -> Map<Connector, Int> {
  claim every connector: Connector {
    (result.get(connector) else 0)
      == line.sections.count(section => section.joint is :through(used, _) and used == connector)
  }

  claim every _, count in result { count > 0 }

  var needed = Map<Connector, Int>()
  for section in line.sections {
    if section.joint is :through(connector, _) { needed.increment(connector) }
  }

  needed
}

// Those that share both their name and their fittings with another, if its figures differ or the
// line needs both. An adapter that's listed each way round has two rows among those needed.
fn namesakes_among(listed: [Connector], needed: Map<Connector, Int>) -> Set<Connector> {
  groups = listed.group_by(connector => {
    (connector.name, [connector.one_end, connector.other_end].sorted())
  })

  var namesakes = Set<Connector>()
  for _, group in groups {
    figures =
      Set.of(group.map(connector => (connector.length, connector.strength, connector.weight)))
    used = Set.of(group.filter(connector => needed.has(connector)))
    if figures.size > 1 or used.size > 1 { namesakes.extend(group) }
  }

  namesakes
}

fn full_figures(connector: Connector) -> Text {
  "rated {connector.strength} kg, {connector.length} m long, weighs {connector.weight} kg"
}

fn connector_table(needed: Map<Connector, Int>, namesakes: Set<Connector>) -> Text {
  var rows = List<List<Text>>()
  for connector, count in needed {
    ends = "{connector.one_end} to {connector.other_end}"
    figures = if namesakes.has(connector) {
      full_figures(connector)
    } else {
      "rated {connector.strength} kg"
    }

    rows.push(["{count} x", connector.name, ends, figures])
  }

  if rows.is_empty() { "None.\n" } else { unicode.format_table(rows, [:right]) }
}

fn target_table(line: Line) -> Text {
  var rows: List<List<Text>> = [["#", "Item", "Given as", "Target m", "Allowance m", "Actual m"]]
  for at, part in line.design.parts {
    target = part.target else continue
    actual = if target.measure is :depth { line.depth(at) } else { line.height(at) }
    rows.push([
      "{at + 1}",
      part.name,
      target.measure.name,
      "{target.meters}",
      "{target.allowance}",
      "{actual}",
    ])
  }

  if rows.size == 1 { return "" }
  "\nTARGETS, TOP TO BOTTOM\n"
    + unicode.format_table(rows, [:right, :left, :left, :right, :right, :right])
}

fn cut_table(line: Line) -> Text {
  var rows: List<List<Text>> = [["", "#", "Rope", "Cut to m"]]
  for at, part in line.design.parts {
    if part.is_variable { rows.push(["[ ]", "{at + 1}", part.name, "{part.length}"]) }
  }

  if rows.size == 1 { return "" }
  "\nROPES TO CUT, TOP TO BOTTOM\n" + unicode.format_table(rows, [:left, :right, :left, :right])
}
