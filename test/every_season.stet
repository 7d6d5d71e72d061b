// The address can name any of 9,999 seasons. This studies them all, and holds what's found against
// the faults that each one hid.
import ../site/src/invent/faults { far_robot }
import ../site/src/invent/world { World }
import ../site/src/rules/blame
import ../site/src/rules/causes
import ../site/src/rules/decline
import ../site/src/rules/dust { Reading }
import ../site/src/rules/farm { Row }
import ../site/src/rules/study { Study }

// The proofs trust the marks on limited hours. A day's dust is the same all day, so its unmarked
// hours can differ only by the meter's noise, which is 0.2% either way.
fn has_unmarked_limit(day: [Reading]) -> Bool {
  var least = Int.max_value(), most = 0
  for hour in day {
    if hour.is_limited { continue }
    share = Int(hour.output) * 10_000 / hour.clean_output()
    (least, most) = (min(least, share), max(most, share))
  }

  most - least > 41
}

fn mistake_on(row: Row, study: Study, invented: World) -> Text? {
  if invented.records.readings[row].any(day => has_unmarked_limit(day)) {
    return "has a limited hour that isn't marked"
  }

  // About 0.5% falls on a day, of which a row catches from 0.8 to 1.25 times. Storms add to that.
  rate = decline.daily_decline(study.stretches(row)) else return "has no decline"
  if not (25.0 < rate < 100.0) { return "loses {rate} hundredths of a percent a day" }

  here = study.findings.filter(finding => finding.recovery.row == row)
  is_found = here.any(finding => finding.cause is some(:stubborn | :lone_robot))
  if invented.hidden.crusted_rows.has(row) and not is_found { return "has a crust that's missed" }
  none
}

// The robots, the rows and the other sweeps have to be judged as if nobody had gone out in a storm.
fn storm_mistake(study: Study, storm_nights: [Int]) -> Text? {
  if storm_nights.size != 2 or study.storm_nights != storm_nights {
    return "the storms found aren't the two that were invented"
  }

  for finding in study.findings {
    if storm_nights.has(finding.recovery.night)
        and finding.cause is some(:worn_brush | :robot | :lone_robot | :unexplained) {
      return "a sweep in a storm is put down to something else"
    }
  }

  calm = study.findings.filter(finding => not storm_nights.has(finding.recovery.night))
  recoveries = calm.map(finding => finding.recovery)
  if study.assessments.any(it => it != blame.assess(it.robot, recoveries)) {
    return "a storm counts for or against a robot"
  }

  if causes.explain(recoveries) != calm { return "a storm changes another sweep's cause" }
  none
}

// The lines have to add up, and no job may name a robot whose brush was sound.
fn job_mistake(study: Study, invented: World) -> Text? {
  if study.lines.sum(line => line.cost) != study.energy.lost { return "the lines don't add up" }
  for line in study.lines {
    if line.item is :job(:change_brush(robot) | :check(robot))
        and invented.hidden.worn_robot != robot {
      return "a job names {robot.label}, who was sound"
    }
  }

  // The page tells the lines apart by their titles.
  titles = Set.of(study.lines.map(line => line.title))
  if titles.size != study.lines.size { return "two lines have the same title" }
  none
}

// The log mustn't say that a pass won nothing back when a row's history says that it did.
fn gain_mistake(study: Study) -> Text? {
  cleaner = study.findings.map(it => it.recovery).filter(it => it.after < it.before)
  cleaned = Set.of(cleaner.map(it => (it.robot, it.night)))
  for pass in study.records.passes {
    has_gained = study.won_back_by(pass) is some(gain) and gain > 0
    if cleaned.has((pass.robot, pass.night)) and not has_gained {
      return "{pass.robot.label} cleaned a row on night {pass.night}, but won nothing back"
    }
  }

  none
}

fn mistake_in(invented: World) -> Text? {
  (study, hidden) = (Study(invented.records), invented.hidden)
  for assessment in study.assessments {
    (robot, verdict) = (assessment.robot, assessment.verdict)
    is_right = (verdict == :blamed) == (hidden.worn_robot == robot)
      and (verdict == :untested) == (robot == far_robot)
    if not is_right { return "{robot.label}'s verdict is {verdict.label}" }
  }

  for finding in study.findings {
    if finding.cause == :robot { return "a robot with a sound brush is to be checked" }
    if finding.cause == :stubborn and not hidden.crusted_rows.has(finding.recovery.row) {
      return "row {finding.recovery.row} is called stubborn, but has no crust"
    }
  }

  if storm_mistake(study, invented.storm_nights) is some(mistake) { return mistake }
  if job_mistake(study, invented) is some(mistake) { return mistake }
  if gain_mistake(study) is some(mistake) { return mistake }
  for row in farm.all_rows() {
    if mistake_on(row, study, invented) is some(mistake) { return "row {row} {mistake}" }
  }

  // The lasso and the dots tell recoveries apart by their ids.
  ids = Set.of(study.findings.map(finding => finding.recovery.id()))
  if ids.size != study.findings.size { return "two recoveries have the same id" }
  none
}

fn main() -> u8 {
  var mistakes = 0
  for seed in 1..=9999 {
    mistake = mistake_in(world.invent(seed)) else continue
    Log.line("season {seed}: {mistake}")
    mistakes += 1
  }

  if mistakes == 0 { 0 } else { 1 }
}
