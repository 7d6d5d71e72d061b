fn pass_that_stops(stop: Stop?) -> Pass {
  Pass { robot: :mizar, night: 4, brush_age: 9, route: [11, 10, 9, 8], stop }
}

test "a completed pass credits its whole route" {
  pass = pass_that_stops(none)
  expect credited_sweeps([pass]).map(sweep => sweep.row) == [11, 10, 9, 8]
  expect credited_sweeps([pass])[0] == Sweep { robot: :mizar, night: 4, brush_age: 9, row: 11 }
  expect pass.abandoned_row() is none
}

test "an interrupted pass credits neither the row that it stopped on nor those after it" {
  pass = pass_that_stops(Stop { rows_finished: 2, reason: :battery })
  expect credited_sweeps([pass]).map(sweep => sweep.row) == [11, 10]
  expect pass.abandoned_row() == 9
  expect pass.touched(10) and pass.touched(9) and not pass.touched(8)
}

test "a pass that stops on its first row credits nothing" {
  expect credited_sweeps([pass_that_stops(Stop { rows_finished: 0, reason: :wind })]) == []
}

test "a pass that stops on its last row credits all but that one" {
  pass = pass_that_stops(Stop { rows_finished: 3, reason: :stuck })
  expect credited_sweeps([pass]).map(sweep => sweep.row) == [11, 10, 9]
}
