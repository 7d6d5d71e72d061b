// What limited hours must never do to the storm nights.
part of storms

// Two seasons that differ only in their limited hours have the same storms.
pub proof fn limited_hours_decide_nothing(
  night: Int,
  one: Season,
  losses: [Losses],
  other: Season,
  other_losses: [Losses],
) {
  require season.are_losses_of(losses, one) and season.are_losses_of(other_losses, other)
  require one.passes == other.passes and one.readings.size == other.readings.size
  require every row, days in one.readings {
    days.size == other.readings[row].size and every day, hours in days {
      dust.unlimited(hours) == dust.unlimited(other.readings[row][day])
    }
  }

  claim is_storm_night(night, one, losses) == is_storm_night(night, other, other_losses)
}
