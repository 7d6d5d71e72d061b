// Everything that the farm recorded in a season. The other rules see nothing but this.
import ./dust { Loss, Reading }
import ./passes { Pass }

// `readings` has a list for each row, which has the hourly readings of each day. `dew_hours` says
// for how long the glass was wet on each night.
pub data Season { readings: List<List<List<Reading>>>, passes: List<Pass>, dew_hours: List<Size> }

// A row's dust loss on each day, where that could be measured.
pub type Losses = List<Loss?>

pub fn Season.daily_losses(self) -> List<Losses> {
  claim result.size == @readings.size
  claim every row, days in @readings { result[row] == days.map(day => dust.measure(day).loss()) }

  @readings.map(days => days.map(day => dust.measure(day).loss()))
}

// The season's energy, in watt-hours. Only `set_aside` and `limited_hours` come from limited hours.
pub data Energy { clean_output: Int = 0, lost: Int = 0, set_aside: Int = 0, limited_hours: Int = 0 }

pub fn Season.energy(self) -> Energy {
  claim result.lost == @readings.sum(days => days.sum(day => dust.measure(day).lost))

  Energy {
    clean_output: @sum_of_days(day => dust.measure(day).clean_output),
    lost: @sum_of_days(day => dust.measure(day).lost),
    set_aside: @sum_of_days(day => dust.set_aside(day)),
    limited_hours: @sum_of_days(day => day.count(hour => hour.is_limited)),
  }
}

fn Season.sum_of_days(self, amount: fn([Reading]) -> Int) -> Int {
  @readings.sum(days => days.sum(day => amount(day)))
}
