// The page's figures, worked out again from the raw readings without any of the rules' code. The
// page tests compare what they see with these.
import ./invent/world
import ./rules/farm { Robot }
import ./rules/season { Season }

pub data Swept { robot: Robot, night: Int, row: Int, age: Int, dew: Int, before: Int, after: Int }

pub fn Swept.percent(self) -> Int { max(0, (@before - @after) * 100 / @before) }

pub fn records_of(seed: Int) -> Season { world.invent(seed).records }

pub fn loss_on(records: Season, row: Int, day: Int) -> Int? {
  var hours = 0, clean = 0, made = 0
  for reading in records.readings[row][day] {
    if reading.is_limited { continue }
    hours += 1
    clean += 360 * Int(reading.reference)
    made += reading.output
  }

  if hours < 3 { none } else { max(0, clean - made) * 10_000 / clean }
}

pub fn measured(records: Season) -> List<Swept> {
  var found = List<Swept>()
  for pass in records.passes {
    for at, row in pass.route {
      if pass.stop is some(stop) and at >= stop.rows_finished { break }
      before = loss_on(records, row, pass.night) else continue
      after = loss_on(records, row, pass.night + 1) else continue
      (robot, night, age) = (pass.robot, pass.night, pass.brush_age)
      dew = records.dew_hours[night]
      if before >= 80 {
        found.push(Swept { robot, night, row, age, dew, before, after })
      }
    }
  }

  found
}

pub fn weak(records: Season) -> List<Swept> { measured(records).filter(it => it.percent() < 50) }
