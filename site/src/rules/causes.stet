// Says what most likely made a recovery weak.
import ./blame { Assessment, dry_on }
import ./farm { Robot, Row, brush_life }
import ./recovery { Recovery, average, weak_below }

pub table Cause | label: Str {
  worn_brush    | "Worn brush"
  robot         | "Robot, with a sound brush"
  stubborn      | "Stubborn patch"
  dew           | "Dew"
  lone_robot    | "Can't tell"
  unexplained   | "No pattern"
}

// What a row's dry nights show. It's stubborn if several robots have tried, and all were weak.
pub type RowKind = ordinary | stubborn | one_robot_only

pub fn kind_of(row: Row, recoveries: [Recovery]) -> RowKind {
  here = dry_on(row, recoveries)
  averages = Robot.all.filter_map(robot => average(here.filter(found => found.robot == robot)))
  if averages.size == 1 { return :one_robot_only }
  if averages.size > 1 and averages.all(mean => mean < weak_below) { :stubborn } else { :ordinary }
}

// This is none for a recovery that isn't weak. `assessment` is that of the recovery's robot.
pub fn cause_of(found: Recovery, kind: RowKind, assessment: Assessment) -> Cause? {
  claim (result is none) == not found.is_weak()

  // Blaming a brush is blaming its robot, so it takes others who did better on this very row.
  claim if result is some(:worn_brush | :robot) {
    assessment.verdict == :blamed
      and assessment.outdone_rows().has(found.row)
      and not found.is_wet()
  }

  claim if result == :worn_brush { found.brush_age >= brush_life }

  if not found.is_weak() { return none }
  is_at_fault = assessment.verdict == :blamed and assessment.outdone_rows().has(found.row)
  likeliest(kind, found.is_wet(), is_at_fault, found.brush_age >= brush_life)
}

table likeliest(kind: RowKind, is_wet: Bool, is_at_fault: Bool, is_brush_old: Bool) -> Cause {
  :stubborn       | _    | _    | _     => :stubborn
  _               | true | _    | _     => :dew
  _               | _    | true | true  => :worn_brush
  _               | _    | true | false => :robot
  :one_robot_only | _    | _    | _     => :lone_robot
  _               | _    | _    | _     => :unexplained
}

// A recovery, with its cause if it was weak.
pub data Finding { recovery: Recovery, cause: Cause? }

// The causes come from the whole season. A selection of weak recoveries would leave out the good
// ones that show whether a row can be cleaned at all.
pub fn explain(recoveries: [Recovery]) -> List<Finding> {
  claim result.map(finding => finding.recovery) == recoveries
  claim every finding in result {
    if finding.cause is some(:worn_brush | :robot) {
      blame.was_beaten_on(finding.recovery.row, finding.recovery.robot, recoveries)
    }
  }

  kinds = farm.all_rows().map(row => kind_of(row, recoveries))
  assessments = Robot.all.map(robot => blame.assess(robot, recoveries))
  recoveries.map(found => Finding {
    recovery: found,
    cause: cause_of(found, kinds[found.row], assessments[Int(found.robot)]),
  })
}
