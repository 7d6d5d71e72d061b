import ../testing/made_up { Days, day_losing, limited_day, pass_over, stopped_after }
import ./dust { Loss, Reading }
import ./passes { Pass }

// Two days, between which a row's loss rises by this many hundredths of a percent.
fn rising(rise: Int) -> Days { [day_losing(400), day_losing(Loss(400 + rise))] }

fn storms_in(readings: List<Days>, log: List<Pass> = []) -> List<Int> {
  records = Season { readings, passes: log, dew_hours: [] }
  find(records, records.daily_losses())
}

test "a storm takes an average rise of 1.50 points, which isn't rounded" {
  expect storms_in([rising(149), rising(151)]) == [0]
  expect storms_in([rising(149), rising(150)]) == []
}

test "a row that got cleaner counts toward the average too" {
  expect storms_in([rising(400), rising(-100)]) == [0]
  expect storms_in([rising(400), rising(-101)]) == []
}

test "a row that a robot finished or stopped on has no say, whatever it read" {
  third = rising(each(-400, 0, 150, 9600))
  log = [each(stopped_after(0, [2, 1, 0]), pass_over([2]))].list()
  expect storms_in([rising(149), rising(151), third], log) == [0]
  expect storms_in([rising(149), rising(150), third], log) == []
}

test "a row that wasn't measured on both days has no say" {
  third: Days =
    each([limited_day(), day_losing(900)].list(), [day_losing(900), limited_day()].list())
  expect storms_in([rising(149), rising(151), third]) == [0]
  expect storms_in([rising(149), rising(150), third]) == []
}

test "with no row to tell by, there's no storm" {
  expect storms_in([rising(900), rising(900)], [pass_over([0, 1])]) == []
  expect storms_in([[day_losing(100), limited_day(), day_losing(900)]]) == []
  expect storms_in([]) == []
}

test "the first and last nights can be storms, and a brush on another night hides neither" {
  days = [100, 300, 100, 300].map(loss => day_losing(Loss(loss)))
  expect storms_in([days], [pass_over([0], night: 1)]) == [0, 2]
}

test "a limited hour neither makes a storm nor hides one" {
  limited = Reading { reference: 500, output: each(0, 4_000_000), is_limited: true }
  expect storms_in([[day_losing(400), day_losing(549) + [limited]]]) == []
  expect storms_in([[day_losing(400) + [limited], day_losing(550)]]) == [0]
}
