import ../testing/made_up { Days, day_losing, limit_hours, limited_day, pass_over, stopped_after }
import ../testing/plain
import ./dust { Reading }
import ./study { Study }

// Each weak sweep's cost in the log's order, and then interrupted passes' and ordinary dust's.
fn costs_in(records: Season) -> (List<Int>, Int, Int) {
  study = Study(records)
  weak = study.findings.filter(finding => finding.recovery.is_weak())
  (
    weak.map(finding => study.cost_of(finding)),
    charged_to(:interrupted, study.costs),
    charged_to(:ordinary, study.costs),
  )
}

// Each day has ten hours, in which the row would make 900 kWh.
fn week(limited_hours: [Int], limited: Reading) -> Season {
  days = [400, 300, 350, 200, 250, 300, 150].map(
    loss => day_losing(Loss(loss), hours: 10, reference: 250)
  )
  Season {
    readings: [List.filled_by(7, day => limit_hours(days[day], limited_hours[day], limited))],
    passes: [pass_over([0]), stopped_after(0, [1, 0], night: 3), pass_over([0], night: 5)],
    dew_hours: [4, 0, 0, 0, 0, 0, 0],
  }
}

test "a wet sweep, a pass that never came and a good sweep, whatever the limited hours read" {
  limited = Reading { reference: each(0, 250, 900), output: each(0, 4_000_000), is_limited: true }
  expect costs_in(week([0, 0, 5, 0, 0, 0, 0], limited)) == ([58_500], 45_000, 56_250)
  expect costs_in(week([0, 0, 5, 0, 10, 0, 0], limited)) == ([58_500], 0, 78_750)
}

// Each day's clean output is 540 kWh, so a hundredth of a percent is 54 watt-hours.
fn one_row(days: Days, log: List<Pass>) -> Season {
  Season { readings: [days], passes: log, dew_hours: List.filled(days.size, 0) }
}

test "a sweep that won back 49% has a cost, and one that won back 50% has none" {
  expect costs_in(one_row([day_losing(400), day_losing(201)], [pass_over([0])]))
    == ([201 * 54], 0, 400 * 54)
  expect costs_in(one_row([day_losing(400), day_losing(200)], [pass_over([0])]))
    == ([], 0, 600 * 54)
}

test "the dust left is the loss as it's shown, rounded down to a watt-hour" {
  // This day loses 10,000 of 271,080 watt-hours, which is 3.689%, and is shown as 3.68%.
  after = [83_694, 88_693, 88_693].map(output => Reading { reference: 251, output: u32(output) })
  expect costs_in(one_row([day_losing(400), after], [pass_over([0])])) == ([9975], 0, 400 * 54 + 25)
}

test "a day with too few hours to be measured still has its lost energy split" {
  short = day_losing(500, hours: 2)
  expect costs_in(one_row([day_losing(400), day_losing(300), short], [pass_over([0])]))
    == ([300 * 54 + 300 * 36], 0, 400 * 54 + 200 * 36)
}

test "a finished sweep that can't be judged leaves ordinary dust" {
  expect costs_in(one_row([limited_day(), day_losing(300)], [pass_over([0])])) == ([], 0, 300 * 54)
  expect costs_in(one_row([day_losing(79), day_losing(79)], [pass_over([0])])) == ([], 0, 158 * 54)
}

test "a row isn't charged to interrupted passes if any pass finished it that night" {
  days: Days = [day_losing(400), day_losing(300)]
  expect costs_in(one_row(days, [stopped_after(0, [0])])) == ([], 300 * 54, 400 * 54)
  expect costs_in(one_row(days, [stopped_after(0, [0]), pass_over([0])])) == ([], 0, 700 * 54)
  expect costs_in(one_row(days, [stopped_after(0, [1, 0]), pass_over([0])]))
    == ([300 * 54], 0, 400 * 54)
}

test "the log's order doesn't matter, and a pass on the last night costs nothing" {
  days: Days = [day_losing(400), day_losing(300), day_losing(350)]
  expect costs_in(one_row(days, [
    stopped_after(0, [0], night: 2),
    stopped_after(0, [0], night: 1),
    pass_over([0]),
  ])) == ([300 * 54], 350 * 54, 400 * 54)
  expect costs_in(one_row([], [])) == ([], 0, 0)
}

test "an invented season's costs are those that its raw readings give" {
  records = plain.records_of(each(1, 11, 64, 358, 493))
  expected = plain.costs(records)
  expect costs_in(records)
    == (plain.weak(records).map(it => expected.of(it)), expected.interrupted, expected.ordinary)
}
