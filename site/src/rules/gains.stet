// Works out the energy that each pass won back on the next day.
//
// The rule kept here: a pass gains only from rows that it finished, in hours that weren't limited.
import ./dust
import ./farm { Day, Row }
import ./passes { Pass }
import ./recovery
import ./season { Losses, Season }

part proofs/gains

// In watt-hours. This is none if the pass has no row to add.
pub fn of_pass(pass: Pass, records: Season, losses: [Losses]) -> Int? {
  claim is_gain_of(result, pass, records, losses)

  rows = pass.finished_rows()
  var gains = List<Int>()
  for at, row in rows {
    invariant gains == rows[..at]
      .filter(it => counts_for(it, pass, records, losses))
      .map(it => gain_on(it, pass.night, records, losses))

    if recovery.had_two_robots(pass.sweep_of(row), records) { continue }
    if of_row(row, pass.night, records, losses) is some(gain) { gains.push(gain) }
  }

  if gains.is_empty() { none } else { gains.sum() }
}

// This is none if either day beside the night wasn't measured.
fn of_row(row: Row, night: Day, records: Season, losses: [Losses]) -> Int? {
  if night + 1 >= losses[row].size { return none }
  before = try losses[row][night]
  after = try losses[row][night + 1]
  max(0, before - after) * dust.measure(records.readings[row][night + 1]).clean_output / 10_000
}

// The rest is what the claims mean by their words, with the README's numbers written out.

// How far the row's loss fell over the night. This is none if either day wasn't measured.
spec fn fall_on(row: Row, night: Day, losses: [Losses]) -> Int? {
  if not (row < losses.size and night + 1 < losses[row].size) { return none }
  (try losses[row][night]) - (try losses[row][night + 1])
}

// The row's clean output in the unlimited hours of the day after the night.
pub spec fn possible_after(row: Row, night: Day, records: Season) -> Int {
  if not (row < records.readings.size and night + 1 < records.readings[row].size) { return 0 }
  dust.possible_in(records.readings[row][night + 1])
}

spec fn counts_for(row: Row, pass: Pass, records: Season, losses: [Losses]) -> Bool {
  recovery.passes_over(row, pass.night, records) <= 1
    and fall_on(row, pass.night, losses) is not none
}

spec fn gain_on(row: Row, night: Day, records: Season, losses: [Losses]) -> Int {
  fall = fall_on(row, night, losses) else return 0
  if fall < 0 { 0 } else { fall * possible_after(row, night, records) / 10_000 }
}

// Whether this adds up the finished rows that count, or is none just when no row does.
pub spec fn is_gain_of(gain: Int?, pass: Pass, records: Season, losses: [Losses]) -> Bool {
  counted = passes.finished_by(pass).filter(row => counts_for(row, pass, records, losses))
  match gain {
    some(total) =>
      counted.size > 0 and total == counted.sum(row => gain_on(row, pass.night, records, losses))
    none => counted.size == 0
  }
}
