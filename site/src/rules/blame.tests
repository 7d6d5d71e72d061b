import ../testing/made_up { in_storm, swept }

fn on_rows(robot: Robot, rows: [Row], won_back: Percent) -> List<Recovery> {
  rows.map(row => swept(robot, row, won_back))
}

fn verdict_on_mizar(recoveries: [Recovery]) -> Verdict { assess(:mizar, recoveries).verdict }

test "a robot is blamed when others did better on its rows" {
  recoveries = on_rows(:mizar, [0, 1, 2], 30) + on_rows(:vega, [0, 1, 2], 90)
  assessment = assess(:mizar, recoveries)
  expect assessment.verdict == :blamed and assessment.outdone_rows() == [0, 1, 2]
  expect assessment.averages() == (30.0, 90.0)
  expect assess(:vega, recoveries).verdict == :cleared
}

test "doing better on other rows counts for nothing" {
  recoveries = on_rows(:mizar, [0, 1, 2], 5) + on_rows(:vega, [3, 4, 5], 95)
  expect verdict_on_mizar(recoveries) == :untested
  expect assess(:mizar, recoveries).averages() is none
}

test "a robot that's given the worst rows isn't blamed for them" {
  stubborn = on_rows(:mizar, [0, 1, 2], 20) + on_rows(:vega, [0, 1, 2], 22)
  expect verdict_on_mizar(stubborn + on_rows(:vega, [3, 4, 5, 6], 95)) == :cleared
}

test "it takes ten points, on three rows" {
  own = on_rows(:mizar, [0, 1, 2], 50)
  expect verdict_on_mizar(own + on_rows(:vega, [0, 1, 2], 60)) == :blamed
  expect verdict_on_mizar(own + on_rows(:vega, [0, 1, 2], 59)) == :cleared
  expect verdict_on_mizar(own + on_rows(:vega, [0, 1], 99) + [swept(:vega, 2, 50)]) == :cleared
  expect verdict_on_mizar(own + on_rows(:vega, [0, 1], 99)) == :untested
}

test "three bad rows don't outweigh the rows where it did better" {
  own = on_rows(:mizar, [0, 1, 2], 50) + on_rows(:mizar, [3, 4, 5], 90)
  expect verdict_on_mizar(own + on_rows(:vega, [0, 1, 2, 3, 4, 5], 70)) == :cleared
}

test "a row is judged by all of its sweeps, and not by the luckiest or the first" {
  own = [swept(:mizar, 0, 40), swept(:mizar, 0, 95), swept(:mizar, 0, 90)].list()
  others = [swept(:vega, 0, 99), swept(:rigel, 0, 70), swept(:rigel, 0, 72)].list()
  assessment = assess(:mizar, own + others)
  expect assessment.shared == [Comparison { row: 0, own: 75, others: 80 }]
  expect assessment.outdone_rows() == []
}

test "wet nights aren't held against a robot" {
  wet = on_rows(:mizar, [0, 1, 2], 10).map(found => Recovery { ..found, dew_hours: 3 })
  others = on_rows(:vega, [0, 1, 2], 90)
  expect verdict_on_mizar(wet + others) == :untested
  expect verdict_on_mizar(wet + others + on_rows(:mizar, [0, 1, 2], 88)) == :cleared
}

test "a storm night counts neither against a robot nor for it" {
  stormy = on_rows(each(:mizar, :vega), [0, 1, 2, 3], each(0, 100)).map(in_storm)
  calm = on_rows(:mizar, [0, 1, 2], each(50, 60)) + on_rows(:vega, [0, 1, 2, 3], 60)
  expect assess(:mizar, stormy + calm) == assess(:mizar, calm)
}

expect verdict_on_mizar([]) == :untested
