// Small records that are made up by hand, for cases that no invented season has.
import ../rules/dust { Loss, Reading }
import ../rules/farm { Day, Robot, Row }
import ../rules/passes { Pass, Stop }
import ../rules/recovery { Percent, Recovery }

// One row's readings, day by day.
pub type Days = List<List<Reading>>

// Equal hours in which a row loses this many hundredths of a percent. The usual three would make
// 540 kWh if it were clean.
pub fn day_losing(loss: Loss, hours: Size = 3, reference: u16 = 500) -> List<Reading> {
  output = 360 * Int(reference) * (10_000 - loss) / 10_000
  List.filled(hours, Reading { reference, output: u32(output) })
}

pub fn limited_day() -> List<Reading> {
  List.filled(3, Reading { reference: 500, output: 0, is_limited: true })
}

// The same day, except that its first few hours read `limited`.
pub fn limit_hours(day: [Reading], count: Int, limited: Reading) -> List<Reading> {
  List.filled_by(day.size, hour => if hour < count { limited } else { day[hour] })
}

pub fn pass_over(route: List<Row>, robot: Robot = :vega, night: Day = 0) -> Pass {
  Pass { robot, night, brush_age: 12, route }
}

// Rigel is the robot here, so that this can share a night with a `pass_over`.
pub fn stopped_after(rows_finished: Size, route: List<Row>, night: Day = 0) -> Pass {
  Pass {
    ..pass_over(route, robot: :rigel, night: night),
    stop: Stop { rows_finished, reason: :wind },
  }
}

// A sweep in fair weather, in which only the robot, the row and the result matter.
pub fn swept(robot: Robot, row: Row, won_back: Percent) -> Recovery {
  after = 500 - 5 * won_back
  Recovery {
    robot,
    night: 0,
    row,
    brush_age: 0,
    dew_hours: 0,
    is_in_storm: false,
    before: 500,
    after,
    won_back,
  }
}

pub fn in_storm(found: Recovery) -> Recovery { Recovery { ..found, is_in_storm: true } }
