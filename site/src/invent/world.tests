import ../rules/farm { hour_count, row_count }

test "a seed always gives the same season, and another seed gives another" {
  expect invent(3) == invent(3)
  expect invent(3).records != invent(4).records
}

test "a season has every reading, and something for each rule to deal with" {
  records = invent(each(1..=8)).records
  expect records.readings.size == row_count and records.dew_hours.size == day_count
  for days in records.readings {
    expect days.size == day_count and days.all(day => day.size == hour_count)
  }

  expect records.energy().limited_hours > 0
  expect records.passes.any(pass => pass.stop is not none)
}

test "no robot is in two places in one night, and only one ever crosses the wadi" {
  log = invent(each(1..=8)).records.passes
  for pass in log {
    expect log.count(other => other.night == pass.night and other.robot == pass.robot) == 1
    expect (farm.block_of(pass.route[0]) == faults.far_block) == (pass.robot == faults.far_robot)
  }
}

test "the dust that's measured is the dust that settled, whether or not noon was limited" {
  var rng = random.new(each(1..=20))
  sun = weather.invent(edit rng)[0].sun
  noon = Limit { day: 0, blocks: [0], from_hour: 10, to_hour: 14, cap: 200 }
  readings = read_meter(edit rng, sun, 0.05, each([noon].list(), List<Limit>()))
  expect dust.measure(readings).loss() is some(480..=520)
}
