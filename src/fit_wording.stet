// What the screen says after a fit.
part of fit

pub fn describe_fit(before: Survey, after: Survey) -> Text {
  var changed = 0
  for at, part in before.line.design.parts {
    if after.line.design.parts[at] != part { changed += 1 }
  }

  ropes = changed.with_noun("rope", "ropes")
  warnings = before.warning_count().with_noun("warning", "warnings")
  "{ropes} changed. {warnings} before, and {after.warning_count()} after."
}

pub fn Unfit.explain(self, line: Line) -> Text {
  match self {
    :open_joint(above) => "The joint above {part_label(line, above)} is open. List an adapter."
    :no_targets => "No part has a target."
    :out_of_reach(at, obstacle) => if Hazard.off_target.applies(line, at) {
      explain_off_target(line, at, obstacle)
    } else {
      explain_moved_by_cuts(line, at, obstacle)
    }
  }
}

fn explain_off_target(line: Line, at: Size, obstacle: Obstacle) -> Text {
  label = part_label(line, at)
  match obstacle {
    :no_rope => "{label} is off target, and has no variable rope of its own below it."
    :bad_cut(rope, length, flaw) =>
      "{label} needs {length} m of {part_label(line, rope)}, {flaw.explain()}."
  }
}

// A fit judges a part with the ropes below already cut, so one that it refuses may not be off yet.
fn explain_moved_by_cuts(line: Line, at: Size, obstacle: Obstacle) -> Text {
  moved = "{part_label(line, at)} is within its allowance now, but the cuts below would take it off target"
  match obstacle {
    :no_rope => "{moved}, and it has no variable rope of its own below it."
    :bad_cut(rope, length, flaw) =>
      "{moved}. It would need {length} m of {part_label(line, rope)}, {flaw.explain()}."
  }
}

fn Flaw.explain(self) -> Text {
  match self {
    :too_short => "which is too short. The least is 0.1 m"
    :too_heavy => "which is too heavy. The most is ±10000000 kg"
    :still_off(excess) => "to the nearest 0.1 m, and would still be {describe_excess(excess)}"
  }
}
