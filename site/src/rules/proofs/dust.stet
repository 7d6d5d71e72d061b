// What limited hours must never do to a day's loss.
part of dust

// Whatever a limited hour read, and wherever it falls, the day measures as if it weren't there.
pub proof fn a_limited_hour_changes_nothing(day: [Reading], at: Int, shorter: [Reading]) {
  require 0 <= at < day.size and day[at].is_limited
  require shorter == day[..at] + day[at + 1..]
  claim measure(day) == measure(shorter)
}

// A row that keeps up with the reference panel whenever it's allowed to is never called dusty.
pub proof fn a_clean_row_loses_nothing(readings: [Reading]) {
  require every hour in readings { hour.is_limited or hour.output >= hour.clean_output() }
  claim measure(readings).lost == 0
}
