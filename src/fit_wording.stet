// What the screen says after a fit.
part of fit

pub fn describe_fit(before: Survey, after: Survey) -> Text {
  var changed = 0
  for at, part in before.line.design.parts {
    if after.line.design.parts[at] != part { changed += 1 }
  }

  ropes = changed.with_noun("rope", "ropes")
  warnings = before.warning_count().with_noun("warning", "warnings")
  "{ropes} changed. {warnings} before, and {after.warning_count()} after."
}

pub fn Unfit.explain(self, line: Line) -> Text {
  match self {
    :open_joint(above) => "The joint above {part_label(line, above)} is open. List an adapter."
    :no_targets => "No part has a target."
    :no_rope(at) => {
      problem: Text = if moved_by_cuts(line, at) is some(moved) {
        "{moved}, and it"
      } else {
        "{part_label(line, at)} is off target, and"
      }

      "{problem} has no variable rope of its own below it."
    }
    :bad_cut(at, rope, length, flaw) => {
      problem: Text = if moved_by_cuts(line, at) is some(moved) {
        "{moved}. It would need"
      } else {
        "{part_label(line, at)} needs"
      }

      needs = "{problem} {length} m of {part_label(line, rope)}"
      match flaw {
        :too_short => "{needs}, which is too short. The least is 0.1 m."
        :too_long => "{needs}, which is too long. The most is 100000 m."
        :too_heavy => "{needs}, which is too heavy. The most is ±10000000 kg."
        :still_off(excess) =>
          "{needs}, to the nearest 0.1 m, and would still be {describe_excess(excess)}."
      }
    }
  }
}

// A fit judges a part with the ropes below already cut, so one that it refuses may not be off yet.
fn moved_by_cuts(line: Line, at: Size) -> Text? {
  if Hazard.off_target.applies(line, at) { return none }
  "{part_label(line, at)} is within its allowance now, but the cuts below would take it off target"
}
