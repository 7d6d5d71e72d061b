// Works out how much of a row's output dust took, by comparing it with the clean reference panel.
//
// The rule kept here: hours when output was deliberately limited never count as dust loss.
import ./farm { panels_per_row }

part proofs/dust

// With fewer hours than this, the meters' noise would pass for dust.
pub const least_free_hours = 3

// A share of the output, in hundredths of a percent.
pub type Loss = Int where 0 <= it <= 10_000

// One row in one hour. The reference panel's energy and the row's are in watt-hours.
pub data Reading { reference: u16, output: u32, is_limited: Bool = false }

// What the row would have made if it were as clean as the reference panel.
pub fn Reading.clean_output(self) -> Int {
  claim result == 360 * Int(@reference)

  Int(@reference) * panels_per_row
}

// What a row's readings for one day say about dust. An hour is free if it wasn't limited.
pub data Dust { free_hours: Int, clean_output: Int, lost: Int } where 0 <= lost <= clean_output

pub fn measure(readings: [Reading]) -> Dust {
  claim result.free_hours == unlimited(readings).size
  claim result.clean_output == possible_in(readings)
  claim result.lost == lost_in(readings)

  free = readings.filter(hour => not hour.is_limited)
  clean_output = free.sum(hour => hour.clean_output())
  output = free.sum(hour => Int(hour.output))
  Dust { free_hours: free.size, clean_output, lost: max(0, clean_output - output) }
}

// This is none if the day has too few free hours, or no sun, to tell.
pub fn Dust.loss(self) -> Loss? {
  claim (result is none) == (@free_hours < 3 or @clean_output == 0)
  claim if result is some(loss) { loss == @lost * 10_000 / @clean_output }

  if @free_hours < least_free_hours or @clean_output == 0 { return none }
  @lost * 10_000 / @clean_output
}

// The energy that went missing in limited hours. It's reported by itself, and is never dust.
pub fn set_aside(readings: [Reading]) -> Int {
  claim result == missing_while_limited(readings)

  readings.filter(hour => hour.is_limited).sum(hour => max(0, hour.clean_output() - hour.output))
}

// The claims about a whole season say what they mean in these words, which call none of the code.

pub spec fn unlimited(day: [Reading]) -> [Reading] { day.filter(hour => not hour.is_limited) }

pub spec fn possible_in(day: [Reading]) -> Int {
  unlimited(day).sum(hour => 360 * Int(hour.reference))
}

pub spec fn lost_in(day: [Reading]) -> Int {
  max(0, possible_in(day) - unlimited(day).sum(hour => Int(hour.output)))
}

pub spec fn missing_while_limited(day: [Reading]) -> Int {
  day.filter(hour => hour.is_limited).sum(hour => max(0, 360 * Int(hour.reference) - hour.output))
}

// Whether this is the day's loss, or is none just when the day can't be measured.
pub spec fn is_loss_of(loss: Loss?, day: [Reading]) -> Bool {
  can_tell = unlimited(day).size >= 3 and possible_in(day) > 0
  match loss {
    some(share) => can_tell and share == lost_in(day) * 10_000 / possible_in(day)
    none => not can_tell
  }
}
