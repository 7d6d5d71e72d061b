// Decides whether a robot is to blame for its weak recoveries.
//
// The rule kept here: a robot is blamed only when other robots have done better on the same rows.
import ./farm { Robot, Row }
import ./recovery { Percent, Recovery, average, had_fair_weather, mean_of }

part proofs/blame

// To have done better, the others must have won back this many more points on average.
pub const margin = 10

// One or two rows could be bad luck.
pub const least_rows = 3

// What a robot won back on one row, beside what all the other robots won back there.
pub data Comparison { row: Row, own: Percent, others: Percent }

pub fn Comparison.is_outdone(self) -> Bool {
  claim result == (@others - @own >= 10)

  @others >= @own + margin
}

pub table Verdict | label: Str {
  blamed          | "Blamed"
  cleared         | "Not blamed"
  untested        | "Can't tell"
}

// The sweeps of a row that can be compared with each other.
pub fn comparable_on(row: Row, recoveries: [Recovery]) -> List<Recovery> {
  recoveries.filter(found => found.row == row and found.is_in_fair_weather())
}

// This is none unless both the robot and some other one have swept the row in fair weather.
pub fn compare(robot: Robot, row: Row, recoveries: [Recovery]) -> Comparison? {
  claim (result is not none) == has_shared(row, robot, recoveries)
  claim if result is some(comparison) {
    comparison.row == row and is_fair(comparison, robot, recoveries)
  }

  here = comparable_on(row, recoveries)
  proof splits_by_robot(row, robot, recoveries)
  own = try average(here.filter(found => found.robot == robot))
  others = try average(here.filter(found => found.robot != robot))
  prove own == mean_of(own_sweeps(row, robot, recoveries))
  prove others == mean_of(other_sweeps(row, robot, recoveries))
  Comparison { row, own, others }
}

pub fn comparisons(robot: Robot, recoveries: [Recovery]) -> List<Comparison> {
  claim every later in 1..result.size { result[later - 1].row < result[later].row }
  claim every comparison in result { is_fair(comparison, robot, recoveries) }
  claim result.map(comparison => Int(comparison.row)) == rows_shared(robot, recoveries)
  claim every row: Row {
    if has_shared(row, robot, recoveries) {
      any comparison in result { comparison.row == row }
    }
  }

  var shared = List<Comparison>()
  for row in 0..farm.row_count {
    invariant every comparison in shared { comparison.row < row }

    if compare(robot, row, recoveries) is some(comparison) { shared.push(comparison) }
  }

  shared
}

// A robot is blamed if it was outdone on several rows, and on average over all that it shared.
pub fn verdict(shared: [Comparison]) -> Verdict {
  claim (result == :untested) == (shared.size < least_rows)
  claim (result == :blamed)
    == (shared.count(it => it.is_outdone()) >= least_rows
      and shared.sum(it => Int(it.others)) >= shared.sum(it => Int(it.own)) + margin * shared.size)

  if shared.size < least_rows { return :untested }
  outdone = shared.count(comparison => comparison.is_outdone())
  gap = shared.sum(comparison => comparison.others - comparison.own)
  if outdone >= least_rows and gap >= margin * shared.size { :blamed } else { :cleared }
}

pub type Assessment {
  pub readonly robot: Robot,
  pub readonly shared: List<Comparison>,
  pub readonly verdict: Verdict,
}

pub fn assess(robot: Robot, recoveries: [Recovery]) -> Assessment {
  claim result.robot == robot and is_just(result, recoveries)

  // `is_just` is the whole rule, and this is SPEC.md's part of it: however badly a robot did, it's
  // not blamed unless another really beat it on three of its rows.
  claim if result.verdict == :blamed { result.outdone_rows().size >= 3 }
  claim every row in result.outdone_rows() { was_beaten_on(row, robot, recoveries) }
  claim every row: Row {
    if was_beaten_on(row, robot, recoveries) { result.outdone_rows().has(row) }
  }

  claim every later in 1..result.shared.size {
    result.shared[later - 1].row < result.shared[later].row
  }

  shared = comparisons(robot, recoveries)
  proof adds_up_by_row(shared, robot, recoveries)
  Assessment { robot, shared, verdict: verdict(shared) }
}

pub fn Assessment.outdone_rows(self) -> List<Row> {
  @shared.filter(comparison => comparison.is_outdone()).map(comparison => comparison.row)
}

// The robot's average over the rows that it shared, and then the others' over the same rows.
pub fn Assessment.averages(self) -> (F64, F64)? {
  if @shared.is_empty() { return none }
  own = @shared.sum(comparison => Int(comparison.own))
  others = @shared.sum(comparison => Int(comparison.others))
  (F64(own) / F64(@shared.size), F64(others) / F64(@shared.size))
}

// The rest is what the claims mean by their words. It has the README's numbers written out, and
// calls none of the code above, so that a slip there can't change both.

pub spec fn own_sweeps(row: Int, robot: Robot, recoveries: [Recovery]) -> [Recovery] {
  recoveries.filter(found => found.row == row and had_fair_weather(found) and found.robot == robot)
}

pub spec fn other_sweeps(row: Int, robot: Robot, recoveries: [Recovery]) -> [Recovery] {
  recoveries.filter(found => found.row == row and had_fair_weather(found) and found.robot != robot)
}

// Whether this robot and some other were both measured on the row in fair weather.
pub spec fn has_shared(row: Int, robot: Robot, recoveries: [Recovery]) -> Bool {
  own_sweeps(row, robot, recoveries).size > 0 and other_sweeps(row, robot, recoveries).size > 0
}

pub spec fn rows_shared(robot: Robot, recoveries: [Recovery]) -> [Int] {
  range_list(0, farm.row_count).filter(row => has_shared(row, robot, recoveries))
}

// By how many points the others' average on the row is above this robot's.
pub spec fn points_behind(row: Int, robot: Robot, recoveries: [Recovery]) -> Int {
  mean_of(other_sweeps(row, robot, recoveries)) - mean_of(own_sweeps(row, robot, recoveries))
}

pub spec fn was_beaten_on(row: Int, robot: Robot, recoveries: [Recovery]) -> Bool {
  has_shared(row, robot, recoveries) and points_behind(row, robot, recoveries) >= 10
}

// Beaten on three rows, and ten points behind on average over all the rows that it shared.
pub spec fn deserves_blame(robot: Robot, recoveries: [Recovery]) -> Bool {
  rows = rows_shared(robot, recoveries)
  rows.count(row => was_beaten_on(row, robot, recoveries)) >= 3
    and rows.sum(row => points_behind(row, robot, recoveries)) >= 10 * rows.size
}

// Whether a comparison's two figures are the averages of all its row's sweeps in fair weather.
pub spec fn is_fair(comparison: Comparison, robot: Robot, recoveries: [Recovery]) -> Bool {
  has_shared(comparison.row, robot, recoveries)
    and comparison.own == mean_of(own_sweeps(comparison.row, robot, recoveries))
    and comparison.others == mean_of(other_sweeps(comparison.row, robot, recoveries))
}

// Whether every shared row is compared, once and fairly, and the verdict is the one that's due.
pub spec fn is_just(assessment: Assessment, recoveries: [Recovery]) -> Bool {
  rows = rows_shared(assessment.robot, recoveries)
  assessment.shared.map(comparison => Int(comparison.row)) == rows
    and (every comparison in assessment.shared {
      is_fair(comparison, assessment.robot, recoveries)
    })
    and (assessment.verdict == :blamed) == deserves_blame(assessment.robot, recoveries)
    and (assessment.verdict == :untested) == (rows.size < 3)
}
