// Works out the energy that each pass won back on the next day.
//
// The rule kept here: a pass gains only from rows that it finished, in hours that weren't limited.
import ./farm { Day, Row }
import ./passes { Pass }
import ./season { Losses, Season }
import ./recovery
import ./dust

// In watt-hours. This is none if the pass has no row to add.
pub fn of_pass(pass: Pass, records: Season, losses: [Losses]) -> Int? {
  gains = pass.finished_rows()
    .filter(row => not recovery.is_shared(pass.sweep_of(row), records))
    .filter_map(row => of_row(row, pass.night, records, losses))
  if gains.is_empty() { none } else { gains.sum() }
}

// This is none if either day beside the night wasn't measured.
fn of_row(row: Row, night: Day, records: Season, losses: [Losses]) -> Int? {
  if night + 1 >= losses[row].size { return none }
  before = try losses[row][night]
  after = try losses[row][night + 1]
  max(0, before - after) * dust.measure(records.readings[row][night + 1]).clean_output / 10_000
}
