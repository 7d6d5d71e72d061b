// Measures what each sweep won back, from the row's loss on the days before and after it.
import ./dust { Loss }
import ./farm { Day, Robot, Row }
import ./passes { Pass, Sweep }
import ./season { Losses, Season }

part proofs/recovery

// A row that's cleaner than this has too little to win back for a sweep to be judged.
pub const least_dust = 80

// A recovery is weak if it won back less than this percent of the loss.
pub const weak_below = 50

// A night is wet if dew sat on the glass for this many hours.
pub const wet_hours = 3

pub type Percent = Int where 0 <= it <= 100

// A sweep whose effect could be measured. `won_back` is the share of `before` that went away.
pub data Recovery {
  robot: Robot,
  night: Day,
  row: Row,
  brush_age: Size,
  dew_hours: Size,
  is_in_storm: Bool,
  before: Loss,
  after: Loss,
  won_back: Percent,
}

// A row has at most one recovery a night, so this tells them apart.
pub fn Recovery.id(self) -> Int { @night * farm.row_count + @row }

pub fn Recovery.is_weak(self) -> Bool {
  claim result == (@won_back < 50)

  @won_back < weak_below
}

pub fn Recovery.is_wet(self) -> Bool {
  claim result == (@dew_hours >= 3)

  @dew_hours >= wet_hours
}

// Dew or a storm spoils anyone's sweep, so only the other nights say anything of a robot or a row.
pub fn Recovery.is_in_fair_weather(self) -> Bool {
  claim result == had_fair_weather(self)

  not @is_wet() and not @is_in_storm
}

pub fn share_won_back(before: Loss, after: Loss) -> Percent {
  require before > 0
  claim if after < before { result == (before - after) * 100 / before }

  // A row that's no cleaner never earns a robot anything, and only a spotless one earns it all.
  claim if after >= before { result == 0 }
  claim (result == 100) == (after == 0)

  max(0, before - after) * 100 / before
}

// This is none if either day has no measurement, or if the row was already clean.
pub fn measure(sweep: Sweep, losses: [Loss?], dew_hours: Size, is_in_storm: Bool) -> Recovery? {
  claim (result is not none) == has_days_to_compare(sweep.night, losses)
  claim if result is some(found) {
    found.sweep() == sweep
      and is_measured_by(found, losses, dew_hours)
      and found.is_in_storm == is_in_storm
  }

  Sweep { robot, night, brush_age, row } = sweep
  if night + 1 >= losses.size { return none }
  before = try losses[night]
  after = try losses[night + 1]
  if before < least_dust { return none }
  won_back = share_won_back(before, after)
  Recovery { robot, night, row, brush_age, dew_hours, is_in_storm, before, after, won_back }
}

// Every recovery that can be measured, in the log's order.
pub fn measure_all(records: Season, losses: [Losses], storm_nights: [Int]) -> List<Recovery> {
  claim are_recoveries_of(result, records, losses)
  claim every found in result { found.is_in_storm == storm_nights.has(found.night) }

  // So nothing that's worked out from these can credit a robot with a row that it didn't finish.
  claim every found in result {
    passes.is_logged(found.robot, found.night, found.row, records.passes)
  }

  sweeps = passes.credited_sweeps(records.passes)
  var measured = List<Recovery>()
  for at, sweep in sweeps {
    invariant measured.map(found => found.sweep())
      == sweeps[..at].filter(it => can_be_judged(it, records, losses))

    if had_two_robots(sweep, records) { continue }
    (dew_hours, is_in_storm) = (records.dew_hours[sweep.night], storm_nights.has(sweep.night))
    if measure(sweep, losses[sweep.row], dew_hours, is_in_storm) is some(found) {
      measured.push(found)
    }
  }

  measured
}

// If two robots were on a row in one night, the readings can't say which of them cleaned it.
pub fn had_two_robots(sweep: Sweep, records: Season) -> Bool {
  claim result == (passes_over(sweep.row, sweep.night, records) > 1)

  records.passes.count(pass => pass.night == sweep.night and pass.touched(sweep.row)) > 1
}

// The average share won back, to the nearest percent.
pub fn average(recoveries: [Recovery]) -> Percent? {
  claim (result is none) == recoveries.is_empty()
  claim if result is some(mean) { mean == mean_of(recoveries) }

  if recoveries.is_empty() { return none }
  (2 * recoveries.sum(found => Int(found.won_back)) + recoveries.size) / (2 * recoveries.size)
}

// The rest is what the claims mean by their words, with the README's numbers written out.

pub spec fn Recovery.sweep(self) -> Sweep {
  Sweep { robot: @robot, night: @night, brush_age: @brush_age, row: @row }
}

pub spec fn had_fair_weather(found: Recovery) -> Bool {
  found.dew_hours < 3 and not found.is_in_storm
}

// Whether the days on both sides of the night were measured, and the first had dust to win back.
pub spec fn has_days_to_compare(night: Day, losses: [Loss?]) -> Bool {
  night + 1 < losses.size
    and losses[night + 1] is not none
    and losses[night] is some(before)
    and before >= 80
}

pub spec fn passes_over(row: Row, night: Day, records: Season) -> Int {
  records.passes.count(pass => pass.night == night and passes.was_on(pass, row))
}

pub spec fn can_be_judged(sweep: Sweep, records: Season, losses: [Losses]) -> Bool {
  passes_over(sweep.row, sweep.night, records) <= 1
    and sweep.row < losses.size
    and has_days_to_compare(sweep.night, losses[sweep.row])
}

// Whether a recovery's figures come from these losses, on the days around its own night.
pub spec fn is_measured_by(found: Recovery, losses: [Loss?], dew_hours: Size) -> Bool {
  has_days_to_compare(found.night, losses)
    and losses[found.night] == found.before
    and losses[found.night + 1] == found.after
    and found.won_back == max(0, found.before - found.after) * 100 / found.before
    and found.dew_hours == dew_hours
}

// Whether a recovery is measured by its own row's losses, and has its own night's dew.
pub spec fn is_borne_out(found: Recovery, records: Season, losses: [Losses]) -> Bool {
  found.row < losses.size
    and found.night < records.dew_hours.size
    and is_measured_by(found, losses[found.row], records.dew_hours[found.night])
}

// Whether these are all the finished sweeps that can be judged, and no others, in the log's order.
pub spec fn are_recoveries_of(recoveries: [Recovery], records: Season, losses: [Losses]) -> Bool {
  finished =
    records.passes.flat_map(pass => passes.finished_by(pass).map(row => pass.sweep_of(row)))
  recoveries.map(found => found.sweep())
      == finished.filter(sweep => can_be_judged(sweep, records, losses))
    and every found in recoveries { is_borne_out(found, records, losses) }
}

// An average is the nearest whole percent, and a half goes up.
pub spec fn mean_of(recoveries: [Recovery]) -> Int {
  spec total = recoveries.sum(found => Int(found.won_back))
  claim if recoveries.size > 0 {
    -recoveries.size <= 2 * (total - result * recoveries.size) < recoveries.size
  }

  if recoveries.size == 0 { return 0 }
  (2 * recoveries.sum(found => Int(found.won_back)) + recoveries.size) / (2 * recoveries.size)
}
