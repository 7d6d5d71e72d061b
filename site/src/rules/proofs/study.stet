// What a season's costs and gains must never do, and then the lemmas that show it.
part of study

// A job names a robot only if it's blamed, and charges it only for its own sweeps of rows where the
// others did better.
pub proof fn a_job_wrongs_no_robot(results: Study, line: Line, robot: Robot) {
  require results.lines.has(line)
  require line.item == :job(:change_brush(robot)) or line.item == :job(:check(robot))

  spec recoveries = recoveries_in(results.findings)
  claim blame.deserves_blame(robot, recoveries)
  claim every it in results.assessments {
    if it.robot == robot { it.verdict == :blamed }
  }

  claim every account, _ in results.costs {
    if jobs.is_on(line.item, account) {
      account is :sweep(finding)
        and finding.recovery.robot == robot
        and blame.was_beaten_on(finding.recovery.row, robot, recoveries)
    }
  }

  // A job that's listed cost something, so it has a sweep, whose cause says that the robot is
  // blamed.
  entries = results.costs.entry_list()
  prove any entry in entries { jobs.is_on(line.item, entry.key) }
}

// Whatever the limited hours read, each sweep has the same cause, and each account the same cost.
pub proof fn limited_hours_change_no_cost(one: Study, other: Study, account: costs.Account) {
  require season.differ_only_while_limited(one.records, other.records)
  claim one.findings == other.findings
  claim (one.costs.get(account) else 0) == (other.costs.get(account) else 0)

  same_losses(one, other)

  // The same losses give the same storms and recoveries, and those give the same causes.
  prove recoveries_in(one.findings) == recoveries_in(other.findings)
  same_findings(one.findings, other.findings)
  costs.limited_hours_cost_nothing(account, one.records, other.records, one.losses, one.findings)
}

// Whatever the limited hours read, each pass wins back the same.
pub proof fn limited_hours_change_no_gain(one: Study, other: Study, pass: Pass) {
  require season.differ_only_while_limited(one.records, other.records)
  claim if one.won_back_by(pass) returns gain {
    if other.won_back_by(pass) returns other_gain { gain == other_gain }
  }

  same_losses(one, other)
  gains.limited_hours_gain_nothing(pass, one.records, other.records, one.losses)
}

proof fn same_losses(one: Study, other: Study) {
  require season.differ_only_while_limited(one.records, other.records)
  claim one.losses == other.losses
}

proof fn same_findings(one: [Finding], other: [Finding]) {
  require recoveries_in(one) == recoveries_in(other)
  require every finding in one { causes.is_explained(finding, recoveries_in(one)) }
  require every finding in other { causes.is_explained(finding, recoveries_in(other)) }
  claim one == other

  prove every at in 0..one.size { one[at] == other[at] } by {
    has_one_cause(one[at], other[at], recoveries_in(one))
  }
}

proof fn has_one_cause(one: Finding, other: Finding, recoveries: [Recovery]) {
  require one.recovery == other.recovery
  require causes.is_explained(one, recoveries) and causes.is_explained(other, recoveries)
  claim one.cause == other.cause

  // A robot that was beaten on a row wasn't the only one there.
  (row, robot) = (one.recovery.row, one.recovery.robot)
  if blame.has_shared(row, robot, recoveries) {
    rival = blame.other_sweeps(row, robot, recoveries)[0]
    prove blame.own_sweeps(row, rival.robot, recoveries).has(rival)
  }
}
