import ../testing/made_up { in_storm, swept }

// Vega cleans rows 0 to 2 well, and Mizar doesn't, with a brush of the given age.
fn mizar_outdone(brush_age: Size) -> List<Recovery> {
  rows: List<Row> = [0, 1, 2]
  rows.map(row => Recovery { ..swept(:mizar, row, 20), brush_age })
    + rows.map(row => swept(:vega, row, 90))
}

fn first_cause(recoveries: [Recovery]) -> Cause? { explain(recoveries)[0].cause }

test "a blamed robot's brush is called worn only once it's past its life" {
  expect first_cause(mizar_outdone(30)) == :worn_brush
  expect first_cause(mizar_outdone(29)) == :robot
  expect explain(mizar_outdone(30))[3].cause is none
}

test "a row that defeats every robot is stubborn, even for a robot that's blamed elsewhere" {
  patch = [swept(:mizar, 9, 10), swept(:vega, 9, 49)].list()
  expect first_cause(patch + mizar_outdone(40)) == :stubborn
}

test "a row that one robot can clean isn't stubborn" {
  expect first_cause([swept(:mizar, 9, 10), swept(:vega, 9, 20), swept(:rigel, 9, 50)])
    == :unexplained
}

test "a row that only one robot has swept is blamed on neither, however often it was weak" {
  alone = List.filled(5, Recovery { ..swept(:mizar, 9, 10), brush_age: 60 })
  expect first_cause(alone + mizar_outdone(60)) == :lone_robot
}

test "a wet night is put down to dew, and doesn't make a row stubborn" {
  wet = [swept(:mizar, 0, 10), swept(:rigel, 0, 10)].map(it => Recovery { ..it, dew_hours: 3 })
  expect first_cause(wet + mizar_outdone(40)) == :dew
  expect kind_of(0, wet) == :ordinary
}

test "a storm comes after a stubborn patch and dew, and before a robot or its brush" {
  (weak, outdone) = (in_storm(swept(:mizar, 0, 10)), mizar_outdone(40))
  patch = [swept(:mizar, 9, 10), swept(:vega, 9, 10)].list()
  expect first_cause([Recovery { ..weak, row: 9 }].list() + patch) == :stubborn
  expect first_cause([Recovery { ..weak, dew_hours: 3 }].list() + outdone) == :dew
  expect first_cause([Recovery { ..weak, brush_age: each(29, 30) }].list() + outdone) == :storm
  expect first_cause([weak, swept(:mizar, 0, 10)]) == :storm
  expect first_cause([in_storm(swept(:mizar, 0, 50))]) is none
}

test "a sweep in a storm, good or weak, says nothing of its row" {
  stormy = in_storm(swept(:rigel, 9, each(10, 90)))
  expect kind_of(9, [stormy]) == :ordinary
  expect kind_of(9, [stormy, swept(:mizar, 9, 10)]) == :one_robot_only
  expect kind_of(9, [stormy, swept(:mizar, 9, 10), swept(:vega, 9, 10)]) == :stubborn
}
