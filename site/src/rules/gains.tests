import ../testing/made_up { day_losing, limit_hours, limited_day, pass_over, stopped_after }
import ../testing/plain
import ../words
import ./dust { Loss, Reading }
import ./farm { Robot }
import ./study { Study }

// What each pass won back, in the log's order.
fn won_back_in(records: Season) -> List<Int?> {
  study = Study(records)
  records.passes.map(pass => study.won_back_by(pass))
}

// A clean row would make 900 kWh a day, so a hundredth of a percent is 90 watt-hours. These gain
// 27,000 watt-hours, nothing and 2,250.
fn three_rows(log: List<Pass>) -> Season {
  readings = [[400, 100], [200, 250], [50, 25]].map(losses => {
    losses.map(loss => day_losing(Loss(loss), hours: 10, reference: 250))
  })

  Season { readings, passes: log, dew_hours: [0, 0] }
}

test "a row whose loss rose gains nothing, and a nearly clean one counts, wet night or dry" {
  records = Season { ..three_rows([pass_over([0, 1, 2])]), dew_hours: [each(0, 5), 0] }
  expect won_back_in(records) == [29_250]
  expect won_back_in(three_rows([pass_over([1])])) == [0]
}

test "a row that two robots finished counts for neither" {
  log = [pass_over([0, 1, 2]), pass_over([0], robot: :rigel)]
  expect won_back_in(three_rows(log)) == [2250, none]
}

test "another robot spoils a row that it stopped on, but not one that it never reached" {
  expect won_back_in(three_rows([pass_over([0, 1, 2]), stopped_after(0, [2, 0])])) == [27_000, none]
}

test "an interrupted pass gains only from the rows that it finished" {
  expect won_back_in(three_rows([stopped_after(0, [0, 2, 1])])) == [none]
  expect won_back_in(three_rows([stopped_after(1, [1, 2, 0])])) == [0]
  expect won_back_in(three_rows([stopped_after(2, [1, 2, 0])])) == [2250]
}

test "a row is left out if either day wasn't measured" {
  var records = three_rows([pass_over([0, 1, 2])])
  records.readings[0][each(0, 1)] = each(limited_day(), day_losing(100, hours: 2, reference: 250))
  expect won_back_in(records) == [2250]
}

test "nothing is measured if the next day had no sun" {
  var records = three_rows([pass_over([0, 1, 2]), pass_over([0], robot: :rigel)])
  for edit days in records.readings {
    days[1] = List.filled(10, Reading { reference: 0, output: 0 })
  }

  expect won_back_in(records) == [none, none]
}

test "a pass on the last night isn't measured, and takes nothing from the night before" {
  late = pass_over([0], robot: :rigel, night: 1)
  expect won_back_in(three_rows([late, pass_over([0])])) == [none, 27_000]
}

test "nothing is won back in a limited hour, whatever it read" {
  limited = Reading { reference: each(0, 250, 900), output: each(0, 4_000_000), is_limited: true }
  var records = three_rows([pass_over([0])])
  records.readings[0][1] = limit_hours(records.readings[0][1], 4, limited)
  expect won_back_in(records) == [16_200]
}

fn pass_in(records: Season, robot: Robot, date: Str) -> Pass {
  records.passes.first_where(it => it.robot == robot and words.date(it.night) == date)
    else panic("it didn't go out that night")
}

test "each row is rounded down to a watt-hour, and then they're added up" {
  study = Study(plain.records_of(1))
  pass = pass_in(study.records, :rigel, "30 Sep")
  expect farm.rows_in(5).map(row => of_row(row, pass.night, study.records, study.losses))
    == [7879, 8142, 8273, 7354, 8667, 5778]
  expect study.won_back_by(pass) == 46_093
  expect study.won_back_by(pass_in(study.records, :rigel, "15 Sep")) == 91_230
}

test "five rows whose loss rose take nothing from the one that gained" {
  study = Study(plain.records_of(2))
  expect study.won_back_by(pass_in(study.records, :suhail, "19 Oct")) == 2497
}

test "an invented season's passes won back what its raw readings give" {
  records = plain.records_of(each(1, 2, 11, 64, 358, 493))
  expect won_back_in(records) == records.passes.map(pass => plain.won_back(records, pass))
}
