// Says what most likely made a recovery weak.
import ./blame { Assessment, comparable_on, own_sweeps }
import ./farm { Robot, Row, brush_life }
import ./recovery { Recovery, average, had_fair_weather, mean_of, weak_below }

part proofs/causes

pub table Cause | label: Str {
  worn_brush    | "Worn brush"
  robot         | "Robot, with a sound brush"
  stubborn      | "Stubborn patch"
  dew           | "Dew"
  storm         | "Dust storm"
  lone_robot    | "Can't tell"
  unexplained   | "No pattern"
}

// What a row shows in fair weather. It's stubborn if several robots have tried, and all were weak.
pub type RowKind = ordinary | stubborn | one_robot_only

pub fn kind_of(row: Row, recoveries: [Recovery]) -> RowKind {
  claim (result == :stubborn) == is_stubborn(row, recoveries)
  claim (result == :one_robot_only) == (robots_on(row, recoveries).size == 1)

  here = comparable_on(row, recoveries)
  prove every robot in Robot.all {
    identical(here.filter(found => found.robot == robot), own_sweeps(row, robot, recoveries))
  } by {
    blame.splits_by_robot(row, robot, recoveries)
  }

  averages = Robot.all.filter_map(robot => average(here.filter(found => found.robot == robot)))
  if averages.size == 1 { return :one_robot_only }
  if averages.size > 1 and averages.all(mean => mean < weak_below) { :stubborn } else { :ordinary }
}

// This is none for a recovery that isn't weak. `assessment` is that of the recovery's robot.
pub fn cause_of(found: Recovery, kind: RowKind, assessment: Assessment) -> Cause? {
  claim (result is none) == not found.is_weak()

  // Blaming a brush is blaming its robot, so it takes others who did better on this very row.
  claim if result is some(:worn_brush | :robot) {
    assessment.verdict == :blamed
      and assessment.outdone_rows().has(found.row)
      and had_fair_weather(found)
  }

  claim if result == :worn_brush { found.brush_age >= brush_life }

  if not found.is_weak() { return none }
  is_at_fault = assessment.verdict == :blamed and assessment.outdone_rows().has(found.row)
  likeliest(kind, found.is_wet(), found.is_in_storm, is_at_fault, found.brush_age >= brush_life)
}

table likeliest(
  kind: RowKind,
  is_wet: Bool,
  is_in_storm: Bool,
  is_at_fault: Bool,
  is_brush_old: Bool,
) -> Cause {
  :stubborn       | _    | _    | _    | _     => :stubborn
  _               | true | _    | _    | _     => :dew
  _               | _    | true | _    | _     => :storm
  _               | _    | _    | true | true  => :worn_brush
  _               | _    | _    | true | false => :robot
  :one_robot_only | _    | _    | _    | _     => :lone_robot
  _               | _    | _    | _    | _     => :unexplained
}

// A recovery, with its cause if it was weak.
pub data Finding { recovery: Recovery, cause: Cause? }

// The causes come from the whole season. A selection of weak recoveries would leave out the good
// ones that show whether a row can be cleaned at all.
pub fn explain(recoveries: [Recovery]) -> List<Finding> {
  claim result.map(finding => finding.recovery) == recoveries
  claim every finding in result { is_explained(finding, recoveries) }

  // `is_explained` is the whole rule, and this is SPEC.md's part of it: a robot is named only where
  // others did better, so never for a row that nobody else was measured on or that nobody can
  // clean.
  claim every finding in result {
    if finding.cause is some(:worn_brush | :robot) {
      blame.was_beaten_on(finding.recovery.row, finding.recovery.robot, recoveries)
        and not is_stubborn(finding.recovery.row, recoveries)
    }
  }

  kinds = farm.all_rows().map(row => kind_of(row, recoveries))
  assessments = Robot.all.map(robot => blame.assess(robot, recoveries))
  recoveries.map(found => Finding {
    recovery: found,
    cause: cause_of(found, kinds[found.row], assessments[Int(found.robot)]),
  })
}

// The rest is what the claims mean by their words, with the README's numbers written out.

// The robots that were measured on the row in fair weather.
pub spec fn robots_on(row: Row, recoveries: [Recovery]) -> [Robot] {
  Robot.all.filter(robot => own_sweeps(row, robot, recoveries).size > 0)
}

pub spec fn is_stubborn(row: Row, recoveries: [Recovery]) -> Bool {
  robots_on(row, recoveries).size >= 2 and every robot in robots_on(row, recoveries) {
    mean_of(own_sweeps(row, robot, recoveries)) < 50
  }
}

// Whether the records bear out the finding's cause, and all that the page says of such a cause.
pub spec fn is_explained(finding: Finding, recoveries: [Recovery]) -> Bool {
  found = finding.recovery
  is_patch = is_stubborn(found.row, recoveries)
  is_dry = found.dew_hours < 3
  is_fair = had_fair_weather(found)
  is_alone = robots_on(found.row, recoveries).size == 1
  is_at_fault = blame.deserves_blame(found.robot, recoveries)
    and blame.was_beaten_on(found.row, found.robot, recoveries)
  cause = finding.cause else return found.won_back >= 50
  found.won_back < 50 and match cause {
    :stubborn => is_patch
    :dew => not is_patch and not is_dry
    :storm => not is_patch and is_dry and found.is_in_storm
    :worn_brush => not is_patch and is_fair and is_at_fault and found.brush_age >= 30
    :robot => not is_patch and is_fair and is_at_fault and found.brush_age < 30
    :lone_robot => is_fair and is_alone
    :unexplained => not is_patch and is_fair and not is_at_fault and not is_alone
  }
}
