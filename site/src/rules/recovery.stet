// Measures what each sweep won back, from the row's loss on the days before and after it.
import ./dust { Loss }
import ./farm { Day, Robot, Row }
import ./passes { Sweep }
import ./season { Losses, Season }

// A row that's cleaner than this has too little to win back for a sweep to be judged.
pub const least_dust = 80

// A recovery is weak if it won back less than this percent of the loss.
pub const weak_below = 50

// A night is wet if dew sat on the glass for this many hours.
pub const wet_hours = 3

pub type Percent = Int where 0 <= it <= 100

// A sweep whose effect could be measured. `won_back` is the share of `before` that went away.
pub data Recovery {
  robot: Robot,
  night: Day,
  row: Row,
  brush_age: Size,
  dew_hours: Size,
  before: Loss,
  after: Loss,
  won_back: Percent,
}

// A row has at most one recovery a night, so this tells them apart.
pub fn Recovery.id(self) -> Int { @night * farm.row_count + @row }

pub fn Recovery.is_weak(self) -> Bool { @won_back < weak_below }

pub fn Recovery.is_wet(self) -> Bool { @dew_hours >= wet_hours }

pub fn share_won_back(before: Loss, after: Loss) -> Percent {
  require before > 0
  claim if after < before { result == (before - after) * 100 / before }

  // A row that's no cleaner never earns a robot anything, and only a spotless one earns it all.
  claim if after >= before { result == 0 }
  claim (result == 100) == (after == 0)

  max(0, before - after) * 100 / before
}

// This is none if either day has no measurement, or if the row was already clean.
pub fn measure(sweep: Sweep, losses: [Loss?], dew_hours: Size) -> Recovery? {
  claim if result is some(found) {
    (found.robot, found.night, found.row) == (sweep.robot, sweep.night, sweep.row)
      and losses[sweep.night] == found.before
      and losses[sweep.night + 1] == found.after
      and found.won_back == share_won_back(found.before, found.after)
  }

  Sweep { robot, night, brush_age, row } = sweep
  if night + 1 >= losses.size { return none }
  before = try losses[night]
  after = try losses[night + 1]
  if before < least_dust { return none }
  won_back = share_won_back(before, after)
  Recovery { robot, night, row, brush_age, dew_hours, before, after, won_back }
}

// Every recovery that can be measured, in the log's order.
pub fn measure_all(records: Season, losses: [Losses]) -> List<Recovery> {
  // So nothing that's worked out from these can credit a robot with a row that it didn't finish.
  claim every found in result {
    passes.is_logged(found.robot, found.night, found.row, records.passes)
  }

  passes.credited_sweeps(records.passes)
    .filter(sweep => not is_shared(sweep, records))
    .filter_map(sweep => measure(sweep, losses[sweep.row], records.dew_hours[sweep.night]))
}

// If two robots were on a row in one night, the readings can't say which of them cleaned it.
fn is_shared(sweep: Sweep, records: Season) -> Bool {
  records.passes.count(pass => pass.night == sweep.night and pass.touched(sweep.row)) > 1
}

// The average share won back, to the nearest percent.
pub fn average(recoveries: [Recovery]) -> Percent? {
  claim (result is none) == recoveries.is_empty()
  claim if result is some(mean) { mean == mean_of(recoveries) }
  claim if result is some(mean) {
    any worst in recoveries { worst.won_back <= mean }
  }

  claim if result is some(mean) {
    any best in recoveries { best.won_back >= mean }
  }

  if recoveries.is_empty() { return none }
  (2 * recoveries.sum(found => Int(found.won_back)) + recoveries.size) / (2 * recoveries.size)
}

// What the claims mean by an average. It's the nearest whole percent, and a half goes up.
pub spec fn mean_of(recoveries: [Recovery]) -> Int {
  spec total = recoveries.sum(found => Int(found.won_back))
  claim if recoveries.size > 0 {
    -recoveries.size <= 2 * (total - result * recoveries.size) < recoveries.size
  }

  if recoveries.size == 0 { return 0 }
  (2 * recoveries.sum(found => Int(found.won_back)) + recoveries.size) / (2 * recoveries.size)
}
