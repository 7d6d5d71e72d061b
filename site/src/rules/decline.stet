// Measures how fast a row's output falls between one sweep and the next.
import ./dust { Loss }
import ./farm { Row }
import ./passes { Pass }

// A run of days that no brush interrupted, from its first measured day to its last.
pub data Stretch { first_day: Int, last_day: Int, first_loss: Loss, last_loss: Loss }
  where 0 <= first_day < last_day

// A half-swept row earns no credit, but it has lost some dust, so that night ends a stretch too.
pub fn brushed_nights(log: [Pass], row: Row) -> List<Int> {
  claim every pass in log {
    if passes.was_on(pass, row) { result.has(pass.night) }
  }

  claim every night in result {
    any pass in log { pass.night == night and passes.was_on(pass, row) }
  }

  log.filter(pass => pass.touched(row)).map(pass => Int(pass.night))
}

pub fn stretches(losses: [Loss?], brushed: [Int]) -> List<Stretch> {
  claim every stretch in result { is_from(stretch, losses) }
  claim every stretch in result {
    every night in stretch.first_day..stretch.last_day { not brushed.has(night) }
  }

  claim leaves_none_out(result, losses, brushed)

  // No day is counted twice.
  claim every later in 1..result.size { result[later - 1].last_day < result[later].first_day }

  var found = List<Stretch>(), start = 0
  for day in 0..losses.size {
    invariant 0 <= start <= day and every night in start..day { not brushed.has(night) }
    invariant start == 0 or start == losses.size or brushed.has(start - 1)
    invariant day < losses.size or start == day
    invariant every stretch in found { stretch.last_day < start }
    invariant leaves_none_out(found, losses[..start], brushed)

    if not brushed.has(day) and day + 1 < losses.size { continue }
    if stretch_within(losses, start, day + 1) is some(stretch) { found.push(stretch) }
    start = day + 1
  }

  found
}

// Whether a stretch begins and ends at the losses that were measured on those days.
pub spec fn is_from(stretch: Stretch, losses: [Loss?]) -> Bool {
  stretch.last_day < losses.size
    and losses[stretch.first_day] == stretch.first_loss
    and losses[stretch.last_day] == stretch.last_loss
}

// Whether any two measured days with no brush between them are in one stretch.
pub spec fn leaves_none_out(found: [Stretch], losses: [Loss?], brushed: [Int]) -> Bool {
  every last in 0..losses.size {
    every first in 0..last {
      if losses[first] is not none
          and losses[last] is not none
          and (every night in first..last { not brushed.has(night) }) {
        any stretch in found { stretch.first_day <= first and last <= stretch.last_day }
      }
    }
  }
}

// This is none unless at least two of the days were measured.
fn stretch_within(losses: [Loss?], start: Int, end: Int) -> Stretch? {
  days = losses[start..end]
  first_day = start + (try days.find_where(loss => loss is not none))
  last_day = start + (try days.find_last_where(loss => loss is not none))
  if first_day == last_day { return none }
  Stretch {
    first_day,
    last_day,
    first_loss: try losses[first_day],
    last_loss: try losses[last_day],
  }
}

// How much more of its output the row loses each day, in hundredths of a percent.
pub fn daily_decline(measured: [Stretch]) -> F64? {
  if measured.is_empty() { return none }
  rise = measured.sum(stretch => stretch.last_loss - stretch.first_loss)
  F64(rise) / F64(measured.sum(stretch => stretch.last_day - stretch.first_day))
}
