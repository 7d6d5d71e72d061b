// What must never happen to a robot, and then the lemmas that blame.stet uses.
part of blame

// A row counts against a robot only if the others won back over nine points more there, before the
// two averages are rounded. Each sweep's share is already a whole percent, rounded down.
pub proof fn rounding_beats_nobody(row: Int, robot: Robot, recoveries: [Recovery]) {
  require was_beaten_on(row, robot, recoveries)

  spec own = own_sweeps(row, robot, recoveries)
  spec others = other_sweeps(row, robot, recoveries)
  claim others.sum(found => Int(found.won_back)) * own.size
    > (own.sum(found => Int(found.won_back)) + 9 * own.size) * others.size

  (own_total, their_total) = (own.sum(it => Int(it.won_back)), others.sum(it => Int(it.won_back)))
  own_mean = mean_of(own)

  // Rounding moved each average by at most half a point, so the two together by less than one.
  prove 2 * own_total < (2 * own_mean + 1) * own.size
  prove 2 * their_total >= (2 * own_mean + 19) * others.size
  prove 2 * own_total * others.size < (2 * own_mean + 1) * own.size * others.size
}

// Someone can always point to a sweep by another robot, on the same row, that did better.
pub proof fn a_better_sweep_is_on_record(row: Int, robot: Robot, recoveries: [Recovery]) {
  require was_beaten_on(row, robot, recoveries)
  claim any own in recoveries {
    own.row == row and own.robot == robot and had_fair_weather(own) and any other in recoveries {
      other.row == row
        and other.robot != robot
        and had_fair_weather(other)
        and other.won_back > own.won_back
    }
  }

  recovery.mean_is_between(own_sweeps(row, robot, recoveries))
  recovery.mean_is_between(other_sweeps(row, robot, recoveries))
}

// However well the others did on wet or storm nights, or on rows that this robot never swept, it
// has no bearing on its blame. Nor has anything that it did itself on such a night.
pub proof fn only_the_same_rows_count(
  robot: Robot,
  recoveries: [Recovery],
  more: [Recovery],
  all: [Recovery],
) {
  require all == recoveries + more
  require every found in more {
    found.is_wet()
      or found.is_in_storm
      or not all.any(own => own.robot == robot and own.row == found.row)
  }

  claim deserves_blame(robot, all) == deserves_blame(robot, recoveries)

  // The extra sweeps are never its own that count, nor the others' on a row that it shared.
  prove every row in 0..farm.row_count {
    has_shared(row, robot, all) == has_shared(row, robot, recoveries)
      and if has_shared(row, robot, all) {
        points_behind(row, robot, all) == points_behind(row, robot, recoveries)
      }
  } by {
    prove identical(own_sweeps(row, robot, all), own_sweeps(row, robot, recoveries))
    prove if has_shared(row, robot, all) or has_shared(row, robot, recoveries) {
      identical(other_sweeps(row, robot, all), other_sweeps(row, robot, recoveries))
    }
  }

  same_gaps_same_blame(robot, all, recoveries)
}

// Whatever was swept in storms, a robot is compared and judged as if nobody had gone out in them.
pub proof fn storms_count_for_no_robot(robot: Robot, all: [Recovery], calm: [Recovery]) {
  require calm == all.filter(found => not found.is_in_storm)
  claim every row: Int {
    identical(own_sweeps(row, robot, all), own_sweeps(row, robot, calm))
      and identical(other_sweeps(row, robot, all), other_sweeps(row, robot, calm))
  }

  claim deserves_blame(robot, all) == deserves_blame(robot, calm)

  prove every row: Int {
    identical(own_sweeps(row, robot, all), own_sweeps(row, robot, calm))
      and identical(other_sweeps(row, robot, all), other_sweeps(row, robot, calm))
  } by {
    storms_are_left_out(row, robot, all, calm)
  }

  same_gaps_same_blame(robot, all, calm)
}

pub proof fn storms_are_left_out(row: Int, robot: Robot, all: [Recovery], calm: [Recovery]) {
  require calm == all.filter(found => not found.is_in_storm)
  claim identical(own_sweeps(row, robot, all), own_sweeps(row, robot, calm))
  claim identical(other_sweeps(row, robot, all), other_sweeps(row, robot, calm))
}

proof fn same_gaps_same_blame(robot: Robot, one: [Recovery], other: [Recovery]) {
  require every row in 0..farm.row_count {
    has_shared(row, robot, one) == has_shared(row, robot, other)
      and if has_shared(row, robot, one) {
        points_behind(row, robot, one) == points_behind(row, robot, other)
      }
  }

  claim deserves_blame(robot, one) == deserves_blame(robot, other)

  filter_same(
    range_list(0, farm.row_count),
    row => has_shared(row, robot, one),
    row => has_shared(row, robot, other),
  )
  rows = rows_shared(robot, one)
  count_same(rows, row => was_beaten_on(row, robot, one), row => was_beaten_on(row, robot, other))
  sum_same(rows, row => points_behind(row, robot, one), row => points_behind(row, robot, other))
}

pub proof fn splits_by_robot(row: Int, robot: Robot, recoveries: [Recovery]) {
  spec here = recoveries.filter(found => found.row == row and found.is_in_fair_weather())
  claim identical(here.filter(found => found.robot == robot), own_sweeps(row, robot, recoveries))
  claim identical(here.filter(found => found.robot != robot), other_sweeps(row, robot, recoveries))
}

proof fn adds_up_by_row(shared: [Comparison], robot: Robot, recoveries: [Recovery]) {
  require every comparison in shared { is_fair(comparison, robot, recoveries) }

  spec rows = shared.map(comparison => Int(comparison.row))
  claim shared.count(it => it.is_outdone())
    == rows.count(row => was_beaten_on(row, robot, recoveries))
  claim shared.sum(it => Int(it.others)) - shared.sum(it => Int(it.own))
    == rows.sum(row => points_behind(row, robot, recoveries))

  if shared.size > 0 { adds_up_by_row(shared[..shared.size - 1], robot, recoveries) }
}
