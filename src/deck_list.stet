// The sheet that the deck crew assembles the line from.
import unicode
import ./line { Line }
import ./parts { Connector }
import ./recovery { survives_every_break }
import ./survey { Survey }

// A line with an open joint can't be assembled, so its sheet has only the warnings.
pub fn deck_list(survey: Survey) -> Text {
  claim if any section in survey.line.sections { section.joint is :open } {
    Assembly.step_rows never called
  } else {
    any Assembly.step_table(_) returned steps { result.contains(steps) }
  }

  line = survey.line
  if not can_assemble(line) {
    return "NOT READY TO ASSEMBLE\nList an adapter for each open joint.\n\n{warning_list(survey)}"
  }

  assembly = Assembly(survey)
  """
    DECK ASSEMBLY LIST
    Water depth {line.design.water_depth} m. Depths and heights are of each part's lower end.
    Beside each connector are the fittings that it joins, the upper one first.

    {warning_list(survey)}
    ASSEMBLY, TOP TO BOTTOM
    {assembly.step_table()}
    CONNECTORS NEEDED
    {assembly.connector_table()}{target_table(line)}{cut_table(line)}
    """
}

pub fn can_assemble(line: Line) -> Bool { line.sections.all(section => section.joint is not :open) }

fn warning_list(survey: Survey) -> Text {
  warnings = survey.warnings()
  if warnings.is_empty() { return "No warnings.\n" }
  "WARNINGS\n" + warnings.map(warning => "! {warning}\n").join("")
}

// A line with no open joint, and the connectors that it takes.
type Assembly {
  survey: read Survey,
  needed: Map<Connector, Int>,
  needing_all_figures: Set<Connector>,
}

fn Assembly.new(survey: Survey) -> Assembly {
  needed = connectors_needed(survey.line)
  Assembly {
    survey,
    needing_all_figures: connectors_needing_all_figures(survey.line.design.connectors, needed),
    needed,
  }
}

fn Assembly.step_table(self) -> Text {
  unicode.format_table(@step_rows(), [:left, :right, :left, :right, :right, :right])
}

// After the heading, parts and joints take turns from the top down.
fn Assembly.step_rows(self) -> List<List<Text>> {
  spec line = @survey.line
  claim result.size == 2 * line.sections.size
  claim every at in 0..line.sections.size { is_part_row(result[2 * at + 1], line, at) }
  claim every at in 1..line.sections.size {
    is_joint_row(result[2 * at], line, at, @needing_all_figures)
  }

  var rows: List<List<Text>> = [["", "#", "Item", "Length m", "Depth m", "Height m"]]
  for at in 0..@survey.line.sections.size {
    invariant rows.size == max(2 * at, 1)
    invariant every done in 0..at { is_part_row(rows[2 * done + 1], line, done) }
    invariant every done in 1..at {
      is_joint_row(rows[2 * done], line, done, @needing_all_figures)
    }

    if at > 0 { rows.push(@joint_row(at)) }
    rows.push(@part_row(at))
  }

  rows
}

fn Assembly.joint_row(self, at: Size) -> List<Text> {
  sections = @survey.line.sections
  match sections[at].joint {
    :through(connector, _) => {
      fittings = "{sections[at - 1].part.bottom} to {sections[at].part.top}"
      note: Text = if @needing_all_figures.has(connector) {
        "{fittings}, {all_figures(connector)}"
      } else {
        fittings
      }

      ["[ ]", "", "  + {connector.name}", "{connector.length}", "", "", note]
    }
    :direct => ["[ ]", "", "  + join directly"]
    :open => panic("a line with an open joint isn't assembled")
  }
}

fn Assembly.part_row(self, at: Size) -> List<Text> {
  line = @survey.line
  part = line.sections[at].part
  mark = if @survey.hazards[at].has(:could_stay_sunk) { "MAY STAY SUNK" } else { "" }
  ["[ ]", "{at + 1}", part.name, "{part.length}", "{line.depth(at)}", "{line.height(at)}", mark]
}

spec fn is_part_row(row: [Text], line: Line, at: Size) -> Bool {
  require at < line.sections.size

  part = line.design.parts[at]
  is_marked = part.kind is :instrument and not survives_every_break(line, at)
  row.size == 7
    and row[1] == "{at + 1}"
    and row[2] == part.name
    and row[3] == "{part.length}"
    and row[4] == "{line.depth(at)}"
    and row[5] == "{line.height(at)}"
    and row[6] == if is_marked { "MAY STAY SUNK" } else { "" }
}

// Connectors may share a name, so a row has the fittings, and the figures if those are shared too.
spec fn is_joint_row(
  row: [Text],
  line: Line,
  at: Size,
  needing_all_figures: Set<Connector>,
) -> Bool {
  require 0 < at < line.sections.size

  fittings = "{line.design.parts[at - 1].bottom} to {line.design.parts[at].top}"
  match line.sections[at].joint {
    :through(connector, _) => row.size == 7
      and row[2] == "  + {connector.name}"
      and row[3] == "{connector.length}"
      and row[6]
        == if needing_all_figures.has(connector) {
          "{fittings}, {all_figures(connector)}"
        } else {
          fittings
        }
    :direct => row.size == 3 and row[2] == "  + join directly"
    :open => false
  }
}

// How many of each connector the line takes, in the order that they're first used.
pub fn connectors_needed(line: Line) -> Map<Connector, Int> {
  claim every connector: Connector {
    (result.get(connector) else 0)
      == line.sections.count(section => section.joint is :through(used, _) and used == connector)
  }

  claim every _, count in result { count > 0 }

  var needed = Map<Connector, Int>()
  for section in line.sections {
    if section.joint is :through(connector, _) { needed.increment(connector) }
  }

  needed
}

// Namesakes are listed connectors with the same name and fittings, either way round. They need all
// their figures if only those tell them apart, or if they'd have two rows among those needed, as an
// adapter does that's listed and used each way round.
fn connectors_needing_all_figures(
  listed: [Connector],
  needed: Map<Connector, Int>,
) -> Set<Connector> {
  groups = listed.group_by(connector => {
    (connector.name, [connector.one_end, connector.other_end].sorted())
  })

  var needing = Set<Connector>()
  for _, namesakes in groups {
    if differ_in_figures(namesakes) or are_several_needed(namesakes, needed) {
      needing.extend(namesakes)
    }
  }

  needing
}

fn differ_in_figures(connectors: [Connector]) -> Bool {
  figures = connectors.map(connector => (connector.length, connector.strength, connector.weight))
  Set.of(figures).size > 1
}

fn are_several_needed(connectors: [Connector], needed: Map<Connector, Int>) -> Bool {
  Set.of(connectors.filter(connector => needed.has(connector))).size > 1
}

fn all_figures(connector: Connector) -> Text {
  "rated {connector.strength} kg, {connector.length} m long, weighs {connector.weight} kg"
}

fn Assembly.connector_table(self) -> Text {
  var rows = List<List<Text>>()
  for connector, count in @needed {
    ends = "{connector.one_end} to {connector.other_end}"
    figures = if @needing_all_figures.has(connector) {
      all_figures(connector)
    } else {
      "rated {connector.strength} kg"
    }

    rows.push(["{count} x", connector.name, ends, figures])
  }

  if rows.is_empty() { "None.\n" } else { unicode.format_table(rows, [:right]) }
}

fn target_table(line: Line) -> Text {
  var rows: List<List<Text>> = [["#", "Item", "Given as", "Target m", "Allowance m", "Actual m"]]
  for at, part in line.design.parts {
    target = part.target else continue
    actual = if target.measure is :depth { line.depth(at) } else { line.height(at) }
    rows.push([
      "{at + 1}",
      part.name,
      target.measure.name,
      "{target.meters}",
      "{target.allowance}",
      "{actual}",
    ])
  }

  if rows.size == 1 { return "" }
  "\nTARGETS, TOP TO BOTTOM\n"
    + unicode.format_table(rows, [:right, :left, :left, :right, :right, :right])
}

fn cut_table(line: Line) -> Text {
  var rows: List<List<Text>> = [["", "#", "Rope", "Cut to m"]]
  for at, part in line.design.parts {
    if part.is_variable { rows.push(["[ ]", "{at + 1}", part.name, "{part.length}"]) }
  }

  if rows.size == 1 { return "" }
  "\nROPES TO CUT, TOP TO BOTTOM\n" + unicode.format_table(rows, [:left, :right, :left, :right])
}
