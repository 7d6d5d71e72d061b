// Everything that the farm recorded in a season. The other rules see nothing but this.
import ./dust { Loss, Reading }
import ./passes { Pass }

part proofs/season

// `readings` has a list for each row, which has the hourly readings of each day. `dew_hours` says
// for how long the glass was wet on each night.
pub data Season { readings: List<List<List<Reading>>>, passes: List<Pass>, dew_hours: List<Size> }

// A row's dust loss on each day, where that could be measured.
pub type Losses = List<Loss?>

pub fn Season.daily_losses(self) -> List<Losses> {
  claim are_losses_of(result, self)

  @readings.map(days => days.map(day => dust.measure(day).loss()))
}

// The season's energy, in watt-hours. Only `set_aside` and `limited_hours` come from limited hours.
pub data Energy { clean_output: Int = 0, lost: Int = 0, set_aside: Int = 0, limited_hours: Int = 0 }

pub fn Season.energy(self) -> Energy {
  claim is_energy_of(result, self)

  Energy {
    clean_output: @sum_of_days(day => dust.measure(day).clean_output),
    lost: @sum_of_days(day => dust.measure(day).lost),
    set_aside: @sum_of_days(day => dust.set_aside(day)),
    limited_hours: @sum_of_days(day => day.count(hour => hour.is_limited)),
  }
}

fn Season.sum_of_days(self, amount: fn([Reading]) -> Int) -> Int {
  @readings.sum(days => days.sum(day => amount(day)))
}

// Whether each row has a loss for each day, from the unlimited hours of that row on that day.
pub spec fn are_losses_of(losses: [Losses], records: Season) -> Bool {
  losses.size == records.readings.size and every row, days in records.readings {
    losses[row].size == days.size
      and every day, hours in days { dust.is_loss_of(losses[row][day], hours) }
  }
}

pub spec fn is_energy_of(energy: Energy, records: Season) -> Bool {
  rows = records.readings
  energy.lost == rows.sum(days => days.sum(day => dust.lost_in(day)))
    and energy.clean_output == rows.sum(days => days.sum(day => dust.possible_in(day)))
    and energy.set_aside == rows.sum(days => days.sum(day => dust.missing_while_limited(day)))
    and energy.limited_hours
      == rows.sum(days => days.sum(day => day.count(hour => hour.is_limited)))
}

pub spec fn differ_only_while_limited(one: Season, other: Season) -> Bool {
  one.passes == other.passes
    and one.dew_hours == other.dew_hours
    and one.readings.size == other.readings.size
    and every row, days in one.readings {
      days.size == other.readings[row].size and every day, hours in days {
        dust.unlimited(hours) == dust.unlimited(other.readings[row][day])
      }
    }
}
