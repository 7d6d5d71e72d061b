// Lemmas about recoveries and their averages.
part of recovery

// A loop that catches one sweep never selects another row's, or another night's.
pub proof fn ids_differ(one: Recovery, other: Recovery) {
  claim (one.id() == other.id()) == (one.row == other.row and one.night == other.night)
}

// A sweep that can be judged had its row to itself that night.
pub proof fn was_alone(found: Recovery, pass: Pass, records: Season) {
  require passes.is_logged(found.robot, found.night, found.row, records.passes)
  require passes_over(found.row, found.night, records) <= 1
  require records.passes.has(pass) and pass.night == found.night and passes.was_on(pass, found.row)
  claim pass.robot == found.robot
}

// An average is never below the worst sweep, or above the best.
pub proof fn mean_is_between(sweeps: [Recovery]) {
  require sweeps.size > 0
  claim any worst in sweeps { worst.won_back <= mean_of(sweeps) }
  claim any best in sweeps { best.won_back >= mean_of(sweeps) }
}
