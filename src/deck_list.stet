// The sheet that the deck crew assembles the line from.
import unicode
import ./line { Line }
import ./parts { Connector }
import ./survey { Survey }

// A line with an open joint can't be assembled, so its sheet has only the warnings.
pub fn deck_list(survey: Survey) -> Text {
  claim if any section in survey.line.sections { section.joint is :open } {
    assembly_table never called
  }

  line = survey.line
  if not can_assemble(line) {
    return "NOT READY TO ASSEMBLE\nList an adapter for each open joint.\n\n{warning_list(survey)}"
  }

  """
    DECK ASSEMBLY LIST
    Water depth {line.design.water_depth} m. Depths and heights are of each part's lower end.

    {warning_list(survey)}
    ASSEMBLY, TOP TO BOTTOM
    {assembly_table(survey)}
    CONNECTORS NEEDED
    {connector_table(line)}
    """
}

pub fn can_assemble(line: Line) -> Bool { line.sections.all(section => section.joint is not :open) }

fn warning_list(survey: Survey) -> Text {
  warnings = survey.warnings()
  if warnings.is_empty() { return "No warnings.\n" }
  "WARNINGS\n" + warnings.map(warning => "! {warning}\n").join("")
}

fn assembly_table(survey: Survey) -> Text {
  line = survey.line
  var rows: List<List<Text>> = [["", "#", "Item", "Length m", "Depth m", "Height m"]]
  for at, section in line.sections {
    match section.joint {
      :through(connector) => rows.push(["[ ]", "", "  + {connector.name}", "{connector.length}"])
      :direct => if at > 0 { rows.push(["[ ]", "", "  + join directly"]) }
      :open => panic("a line with an open joint isn't assembled")
    }

    rows.push([
      "[ ]",
      "{at + 1}",
      section.part.name,
      "{section.part.length}",
      "{line.depth(at)}",
      "{line.height(at)}",
      if survey.hazards[at].has(:could_stay_sunk) { "MAY STAY SUNK" } else { "" },
    ])
  }

  unicode.format_table(rows, [:left, :right, :left, :right, :right, :right])
}

// How many of each connector the line takes, in the order that they're first used.
pub fn connectors_needed(line: Line) -> Map<Connector, Int> {
  claim every connector: Connector {
    (result.get(connector) else 0)
      == line.sections.count(section => section.joint == :through(connector))
  }

  var needed = Map<Connector, Int>()
  for section in line.sections {
    if section.joint is :through(connector) { needed.increment(connector) }
  }

  needed
}

fn connector_table(line: Line) -> Text {
  var rows = List<List<Text>>()
  for connector, count in connectors_needed(line) {
    ends = "{connector.one_end} to {connector.other_end}"
    rows.push(["{count} x", connector.name, ends, "rated {connector.strength} kg"])
  }

  if rows.is_empty() { "None.\n" } else { unicode.format_table(rows, [:right]) }
}
