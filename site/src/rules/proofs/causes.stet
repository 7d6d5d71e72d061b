// What a storm must never do to a row.
part of causes

// Whatever was swept in storms, a row is judged as if nobody had gone out in them.
pub proof fn storms_say_nothing_of_a_row(row: Row, all: [Recovery], calm: [Recovery]) {
  require calm == all.filter(found => not found.is_in_storm)
  claim robots_on(row, all) == robots_on(row, calm)
  claim is_stubborn(row, all) == is_stubborn(row, calm)

  prove every robot in Robot.all {
    identical(own_sweeps(row, robot, all), own_sweeps(row, robot, calm))
  } by {
    blame.storms_are_left_out(row, robot, all, calm)
  }

  filter_same(
    Robot.all,
    robot => own_sweeps(row, robot, all).size > 0,
    robot => own_sweeps(row, robot, calm).size > 0,
  )
}
