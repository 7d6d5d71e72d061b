// Measures how fast a row's output falls between one sweep and the next.
import ./dust { Loss }
import ./farm { Row }
import ./passes { Pass }

// A run of days that no brush interrupted, from its first measured day to its last.
pub data Stretch { first_day: Int, last_day: Int, first_loss: Loss, last_loss: Loss }
  where 0 <= first_day < last_day

// A half-swept row earns no credit, but it has lost some dust, so that night ends a stretch too.
pub fn brushed_nights(log: [Pass], row: Row) -> List<Int> {
  log.filter(pass => pass.touched(row)).map(pass => Int(pass.night))
}

pub fn stretches(losses: [Loss?], brushed: [Int]) -> List<Stretch> {
  var found = List<Stretch>(), start = 0
  for day in 0..losses.size {
    if not brushed.has(day) and day + 1 < losses.size { continue }
    if stretch_within(losses, start, day + 1) is some(stretch) { found.push(stretch) }
    start = day + 1
  }

  found
}

// This is none unless at least two of the days were measured.
fn stretch_within(losses: [Loss?], start: Int, end: Int) -> Stretch? {
  days = losses[start..end]
  first_day = start + (try days.find_where(loss => loss is not none))
  last_day = start + (try days.find_last_where(loss => loss is not none))
  if first_day == last_day { return none }
  Stretch {
    first_day,
    last_day,
    first_loss: try losses[first_day],
    last_loss: try losses[last_day],
  }
}

// How much more of its output the row loses each day, in hundredths of a percent.
pub fn daily_decline(measured: [Stretch]) -> F64? {
  if measured.is_empty() { return none }
  rise = measured.sum(stretch => stretch.last_loss - stretch.first_loss)
  F64(rise) / F64(measured.sum(stretch => stretch.last_day - stretch.first_day))
}
