import ../testing/made_up { Days, day_losing, limited_day, pass_over, stopped_after, swept }

fn recoveries_of(readings: List<Days>, log: List<Pass>) -> List<Recovery> {
  records = Season { readings, passes: log, dew_hours: [4, 0] }
  measure_all(records, records.daily_losses(), [])
}

test "a recovery compares the day before a sweep with the day after" {
  [found] = recoveries_of([[day_losing(400), day_losing(100)]], [pass_over([0])])
    else panic("there should be one")
  expect (found.before, found.after, found.won_back) == (400, 100, 75)
  expect (found.robot, found.brush_age, found.dew_hours) == (Robot.vega, 12, 4)
}

test "each recovery has its own row's losses and its own night's dew, however old the brush" {
  readings = [[900, 400, 100], [900, 200, 150]].map(row => row.map(loss => day_losing(Loss(loss))))
  pass = Pass { ..pass_over([1, 0], night: 1), brush_age: 75 }
  expect recoveries_of(readings, [pass]).map(it => (it.row, it.before, it.after, it.dew_hours))
    == [(1, 200, 150, 0), (0, 400, 100, 0)]
}

test "a half-swept row gets better, but that's nobody's recovery" {
  row = [day_losing(400), day_losing(100)].list()
  expect recoveries_of([row, row], [stopped_after(1, [1, 0])]).map(found => found.row) == [1]
}

test "a limited day on either side leaves the sweep unjudged, and not weak" {
  expect recoveries_of([[day_losing(400), limited_day()]], [pass_over([0])]) == []
  expect recoveries_of([[limited_day(), day_losing(100)]], [pass_over([0])]) == []
}

test "a sweep isn't judged if the row was clean, or the season ended that night" {
  expect recoveries_of([[day_losing(79), day_losing(79)]], [pass_over([0])]) == []
  expect recoveries_of([[day_losing(80), day_losing(79)]], [pass_over([0])]).size == 1
  expect recoveries_of([[day_losing(400)]], [pass_over([0])]) == []
}

test "a row that two robots were on in one night is judged for neither" {
  stalled = stopped_after(0, [0])
  expect recoveries_of([[day_losing(400), day_losing(100)]], [stalled, pass_over([0])]) == []
}

test "the season's energy keeps limited hours apart from dust" {
  records = Season { readings: [[day_losing(400), limited_day()]], passes: [], dew_hours: [] }
  energy = records.energy()
  expect (energy.clean_output, energy.lost) == (540_000, 21_600)
  expect (energy.set_aside, energy.limited_hours) == (540_000, 3)
}

expect share_won_back(200, 350) == 0
expect swept(:vega, 0, 49).is_weak() and not swept(:vega, 0, 50).is_weak()
expect average([swept(:vega, 0, 40), swept(:vega, 0, 45)]) == 43
