// The address can name any of 9,999 seasons. This studies them all, and holds what's found against
// the faults that each one hid.
import ../site/src/invent/faults { far_robot }
import ../site/src/invent/world { World }
import ../site/src/rules/study { Study }

fn mistake_in(invented: World) -> Text? {
  (study, hidden) = (Study(invented.records), invented.hidden)
  for assessment in study.assessments {
    (robot, verdict) = (assessment.robot, assessment.verdict)
    is_right = (verdict == :blamed) == (hidden.worn_robot == robot)
      and (verdict == :untested) == (robot == far_robot)
    if not is_right { return "{robot.label}'s verdict is {verdict.label}" }
  }

  for finding in study.findings {
    if finding.cause == :stubborn and not hidden.crusted_rows.has(finding.recovery.row) {
      return "row {finding.recovery.row} is called stubborn, but has no crust"
    }
  }

  // The lasso and the dots tell recoveries apart by their ids.
  ids = Set.of(study.findings.map(finding => finding.recovery.id()))
  if ids.size != study.findings.size { return "two recoveries have the same id" }
  none
}

fn main() -> u8 {
  var mistakes = 0
  for seed in 1..=9999 {
    mistake = mistake_in(world.invent(seed)) else continue
    Log.line("season {seed}: {mistake}")
    mistakes += 1
  }

  if mistakes == 0 { 0 } else { 1 }
}
