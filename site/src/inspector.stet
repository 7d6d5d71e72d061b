// The row and the day that are being looked at closely.
import ./rules/farm { Row, day_count }
import ./state
import ./viewport

var picked_row: Row? = none
var picked_day: Int? = none

// Until a row is picked, show one that has been cleaned both well and badly.
live telling_row: Row = farm.all_rows().max_by(row => variety(row)) else 0
pub live row = @picked_row else @telling_row

// Until a day is picked, show one that was limited for part of the time.
live telling_day = state.results.records.readings[@telling_row].find_where(hours => {
  hours.any(hour => hour.is_limited) and not hours.all(hour => hour.is_limited)
}) else 0

pub live day = @picked_day else @telling_day

fn variety(of_row: Row) -> Int {
  here = state.results.findings.filter(finding => finding.recovery.row == of_row)
  weak = here.count(finding => finding.recovery.is_weak())
  weak * (here.size - weak) * Set.of(here.map(finding => finding.cause)).size
}

task start_afresh {
  restart on state.seed

  @picked_row = none
  @picked_day = none
}

pub fn pick_row(picked: Row) { @picked_row = picked }

pub fn pick_day(picked: Int) { @picked_day = picked.clamp(0, day_count - 1) }

// The row's history is further down the page than most of the things that open it.
pub fn open(picked: Row) {
  pick_row(picked)
  viewport.go_to(:history)
}

// A sweep is at night, so its effect shows in the next day's hours.
pub fn open_sweep(swept: Row, night: Int) {
  pick_day(night + 1)
  open(swept)
}
