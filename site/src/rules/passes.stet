// The robots' log, and which rows each pass gets credit for.
//
// The rule kept here: an interrupted pass credits only the rows it finished.
import ./farm { Day, Robot, Row }

pub table Reason | label: Str {
  battery        | "flat battery"
  wind           | "high wind"
  stuck          | "stuck at a gap"
}

// The robot finished this many rows, and stopped partway along the next.
pub data Stop { rows_finished: Size, reason: Reason }

// A robot's work for one night. The brush's age is in nights since it was fitted.
pub data Pass { robot: Robot, night: Day, brush_age: Size, route: List<Row>, stop: Stop? = none }
  where (stop?.rows_finished else 0) < route.size

// One row, swept from end to end.
pub data Sweep { robot: Robot, night: Day, brush_age: Size, row: Row }

pub fn Pass.finished_rows(self) -> List<Row> {
  claim if @stop is none { result == @route }
  claim if @stop is some(stop) { result == @route[..stop.rows_finished] }

  @route[..@stop?.rows_finished else @route.size].list()
}

// The row that the robot stopped on. Some of its dust is gone, but nobody gets credit for that.
pub fn Pass.abandoned_row(self) -> Row? {
  claim if @stop is some(stop) { result == @route[stop.rows_finished] } else { result is none }

  @route[(try @stop).rows_finished]
}

// Whether the brush was on this row at all.
pub fn Pass.touched(self, row: Row) -> Bool {
  claim result == was_on(self, row)

  @finished_rows().has(row) or @abandoned_row() == row
}

pub fn Pass.sweep_of(self, row: Row) -> Sweep {
  claim (result.robot, result.night, result.brush_age, result.row)
    == (@robot, @night, @brush_age, row)

  Sweep { robot: @robot, night: @night, brush_age: @brush_age, row }
}

// The greatest age at which the robot took a brush out. This is none if it never went out.
pub fn oldest_brush(robot: Robot, log: [Pass]) -> Size? {
  claim every pass in log {
    if pass.robot == robot { result is some(age) and pass.brush_age <= age }
  }

  claim if result is some(age) {
    any pass in log { pass.robot == robot and pass.brush_age == age }
  }

  log.filter(pass => pass.robot == robot).map(pass => pass.brush_age).max()
}

// The rows that a pass got to the end of, in order.
pub spec fn finished_by(pass: Pass) -> [Row] {
  if pass.stop is some(stop) { pass.route[..stop.rows_finished] } else { pass.route }
}

// Whether the pass got at least partway along the row.
pub spec fn was_on(pass: Pass, row: Row) -> Bool {
  finished_by(pass).has(row) or (pass.stop is some(stop) and pass.route[stop.rows_finished] == row)
}

// Whether the log shows the robot getting to the end of the row on that night.
pub spec fn is_logged(robot: Robot, night: Day, row: Row, passes: [Pass]) -> Bool {
  any pass in passes {
    pass.robot == robot and pass.night == night and any at in 0..pass.route.size {
      pass.route[at] == row and if pass.stop is some(stop) { at < stop.rows_finished }
    }
  }
}

pub fn credited_sweeps(passes: [Pass]) -> List<Sweep> {
  claim result == passes.flat_map(pass => finished_by(pass).map(row => pass.sweep_of(row)))

  // That's the whole rule, and this is SPEC.md's part of it: no robot is credited with the row that
  // it stopped on, or with one that it never reached.
  claim every sweep in result { is_logged(sweep.robot, sweep.night, sweep.row, passes) }

  passes.flat_map(pass => pass.finished_rows().map(row => pass.sweep_of(row)))
}
