// The page's figures, worked out again from the raw readings without any of the rules' code. The
// tests compare what they see with these. They look like copies of the rules, and have to stay
// apart from them, or one slip would change both.
import ../invent/world
import ../rules/farm { Robot, Row }
import ../rules/passes { Pass }
import ../rules/season { Season }
import ../words

pub data Swept {
  robot: Robot,
  night: Int,
  row: Int,
  age: Int,
  dew: Int,
  storm: Bool,
  before: Int,
  after: Int,
}

pub fn Swept.percent(self) -> Int { max(0, (@before - @after) * 100 / @before) }

fn Swept.counts(self) -> Bool { @dew < 3 and not @storm }

pub fn records_of(seed: Int) -> Season { world.invent(seed).records }

pub fn loss_on(records: Season, row: Int, day: Int) -> Int? {
  var hours = 0, clean = 0, made = 0
  for reading in records.readings[row][day] {
    if reading.is_limited { continue }
    hours += 1
    clean += 360 * Int(reading.reference)
    made += reading.output
  }

  if hours < 3 { none } else { max(0, clean - made) * 10_000 / clean }
}

pub fn finished_count(pass: Pass) -> Int { pass.stop?.rows_finished else pass.route.size }

pub fn finished_rows(pass: Pass) -> List<Row> { pass.route[..finished_count(pass)].list() }

fn brushed_by(log: [Pass]) -> Set<Int> {
  var brushed = Set<Int>()
  for pass in log {
    for at, row in pass.route {
      if at <= finished_count(pass) { brushed.add(row) }
    }
  }

  brushed
}

fn is_storm(records: Season, night: Int) -> Bool {
  brushed = brushed_by(records.passes.filter(it => it.night == night))
  var rows = 0, extra = 0
  for row in 0..48 {
    if brushed.has(row) { continue }
    before = loss_on(records, row, night) else continue
    after = loss_on(records, row, night + 1) else continue
    rows += 1
    extra += after - before
  }

  rows > 0 and F64(extra) / F64(rows) >= 150.0
}

pub fn measured(records: Season) -> List<Swept> {
  storms = List.filled_by(59, night => is_storm(records, night))
  var found = List<Swept>()
  for pass in records.passes {
    for row in finished_rows(pass) {
      before = loss_on(records, row, pass.night) else continue
      after = loss_on(records, row, pass.night + 1) else continue
      (robot, night, age) = (pass.robot, pass.night, pass.brush_age)
      (dew, storm) = (records.dew_hours[night], storms[night])
      if before >= 80 {
        found.push(Swept { robot, night, row, age, dew, storm, before, after })
      }
    }
  }

  found
}

pub fn weak(records: Season) -> List<Swept> { measured(records).filter(it => it.percent() < 50) }

pub fn mean(sweeps: [Swept]) -> F64 {
  (F64(sweeps.sum(it => it.percent())) / F64(sweeps.size)).round()
}

// Adds up the change from each measured day to the next, wherever no brush came between them.
pub fn decline_of(records: Season, row: Int) -> Text {
  var rise = 0, days = 0
  var last: (Int, Int)? = none
  for day in 0..60 {
    if loss_on(records, row, day) is some(loss) {
      if last is some((last_day, last_loss)) {
        rise += loss - last_loss
        days += day - last_day
      }

      last = (day, loss)
    }

    if brushed_by(records.passes.filter(it => it.night == day)).has(row) { last = none }
  }

  "{(F64(rise) / F64(days) / 100.0).to_fixed(2)}% a day"
}

pub fn oldest_brush(seed: Int, robot: Robot) -> Int {
  ages = records_of(seed).passes.filter(it => it.robot == robot).map(it => it.brush_age)
  ages.max() else panic("it never went out")
}

// A robot's average on a row that it shared on nights that count, and the others' average there.
pub data SharedRow { row: Int, own: F64, others: F64 }

pub fn SharedRow.is_outdone(self) -> Bool { @others - @own >= 10.0 }

pub fn shared_by(robot: Robot, sweeps: [Swept]) -> List<SharedRow> {
  var shared = List<SharedRow>()
  for row in 0..48 {
    here = sweeps.filter(it => it.row == row and it.counts())
    (own, others) = (here.filter(it => it.robot == robot), here.filter(it => it.robot != robot))
    if own.size > 0 and others.size > 0 {
      shared.push(SharedRow { row, own: mean(own), others: mean(others) })
    }
  }

  shared
}

pub fn is_blamed(shared: [SharedRow]) -> Bool {
  shared.count(it => it.is_outdone()) >= 3
    and shared.sum(it => it.others - it.own) / F64(shared.size) >= 10.0
}

// The weak sweeps, under the name that the page should give to their cause.
pub fn weak_by_cause(records: Season) -> Map<Text, List<Swept>> {
  sweeps = measured(records)
  shared = Robot.all.map(robot => shared_by(robot, sweeps))
  var groups = Map<Text, List<Swept>>()
  for sweep in sweeps.filter(it => it.percent() < 50) {
    here = sweeps.filter(it => it.row == sweep.row and it.counts())
    groups.get_or_insert(cause_of(sweep, here, shared[Int(sweep.robot)]), []).push(sweep)
  }

  groups
}

fn cause_of(sweep: Swept, here: [Swept], shared: [SharedRow]) -> Text {
  robots = Robot.all.filter(robot => here.any(it => it.robot == robot))
  can_be_cleaned = robots.any(robot => mean(here.filter(it => it.robot == robot)) >= 50.0)
  if robots.size >= 2 and not can_be_cleaned { return "Stubborn patch" }
  if sweep.dew >= 3 { return "Dew" }
  if sweep.storm { return "Dust storm" }
  if robots.size == 1 { return "Can't tell" }
  if not is_blamed(shared) or not shared.any(it => it.row == sweep.row and it.is_outdone()) {
    return "No pattern"
  }

  if sweep.age >= 30 { "Worn brush" } else { "Robot, with a sound brush" }
}

// In watt-hours. A weak sweep is known by its row and its night.
pub data Costs { sweeps: Map<(Int, Int), Int> = Map(), interrupted: Int = 0, ordinary: Int = 0 }

pub fn Costs.of(self, sweep: Swept) -> Int { @sweeps.get((sweep.row, sweep.night)) else 0 }

// Walks through each row's days, remembering what the last night with a pass left behind.
pub fn costs(records: Season) -> Costs {
  were_weak = Set.of(weak(records).map(it => (it.row, it.night)))
  var found = Costs {}
  for row, days in records.readings {
    var night = -1, left_behind = 0, was_finished = true
    for day, hours in days {
      for pass in records.passes.filter(it => it.night == day - 1) {
        at = pass.route.find_where(it => it == row) else continue
        was_finished = (night == pass.night and was_finished) or at < finished_count(pass)
        (night, left_behind) = (pass.night, loss_on(records, row, day) else 0)
      }

      free = hours.filter(hour => not hour.is_limited)
      clean = 360 * free.sum(hour => Int(hour.reference))
      lost = max(0, clean - free.sum(hour => Int(hour.output)))
      left = min(lost, left_behind * clean / 10_000)
      found.ordinary += lost - left
      if were_weak.has((row, night)) {
        found.sweeps.get_or_insert((row, night), 0) += left
      } else if was_finished {
        found.ordinary += left
      } else {
        found.interrupted += left
      }
    }
  }

  found
}

// The title and the watt-hours of each line that "Jobs for the crew" should have.
pub fn lines(records: Season) -> List<(Text, Int)> {
  (charged, by_cause) = (costs(records), weak_by_cause(records))
  var titled = Map<Text, Int>()
  for cause, sweeps in by_cause {
    for sweep in sweeps {
      rows = words.rows(sweeps.filter(it => it.row / 6 == sweep.row / 6).map(it => Row(it.row)))
      title = match cause {
        "Stubborn patch" => "Wash {rows} by hand"
        "Can't tell" => "Send another robot to {rows}"
        "Worn brush" => "Change {sweep.robot.label}'s brush"
        "Robot, with a sound brush" => "Check {sweep.robot.label}"
        "Dew" => "Wait for dry glass"
        else => cause
      }

      titled.get_or_insert(title, 0) += charged.of(sweep)
    }
  }

  titled["Finish interrupted passes"] = charged.interrupted
  titled["Ordinary dust"] = charged.ordinary
  beneath: List<Text> = ["Dust storm", "No pattern", "Ordinary dust"]
  jobs = titled.keys().filter(it => not beneath.has(it)).sorted().sorted_by(it => -titled[it])
  (jobs + beneath).map(title => (title, titled.get(title) else 0)).filter(it => it.1 > 0)
}

// The watt-hours that each of the pass's rows gained on the next day, for the rows that count.
pub fn row_gains(records: Season, pass: Pass) -> Map<Int, Int> {
  others = records.passes.filter(it => it.night == pass.night and it.robot != pass.robot)
  var found = Map<Int, Int>()
  for row in finished_rows(pass) {
    if brushed_by(others).has(row) { continue }
    before = loss_on(records, row, pass.night) else continue
    after = loss_on(records, row, pass.night + 1) else continue
    free = records.readings[row][pass.night + 1].filter(hour => not hour.is_limited)
    clean = 360 * free.sum(hour => Int(hour.reference))
    found[row] = if after > before { 0 } else { (before - after) * clean / 10_000 }
  }

  found
}

pub fn won_back(records: Season, pass: Pass) -> Int? {
  rows = row_gains(records, pass)
  if rows.size == 0 { none } else { rows.values().sum() }
}

// The four totals at the top of the page.
pub fn totals_of(seed: Int) -> List<Text> {
  records = records_of(seed)
  var lost = 0, clean = 0, held_back = 0, limited_hours = 0
  for day in records.readings.flatten() {
    var short = 0
    for hour in day {
      gap = 360 * Int(hour.reference) - hour.output
      if hour.is_limited {
        held_back += max(0, gap)
        limited_hours += 1
      } else {
        short += gap
        clean += 360 * Int(hour.reference)
      }
    }

    lost += max(0, short)
  }

  stops = records.passes.filter_map(pass => pass.stop)
  planned = 6 * records.passes.size
  credited = planned - stops.sum(stop => 6 - stop.rows_finished)
  [
    "{(F64(lost) / 1e6).to_fixed(1)} MWh {as_percent(lost * 10_000 / clean)} of clean output",
    "{(F64(held_back) / 1e6).to_fixed(1)} MWh in {limited_hours.with_commas()} row-hours",
    "{credited} of {planned}; {stops.size} passes cut short",
    "{weak(records).size} of {measured(records).size} measured",
  ]
}

pub fn as_percent(hundredths: Int) -> Text { "{(F64(hundredths) / 100.0).to_fixed(2)}%" }

// A cost's energy and its riyals, as the page should write them.
pub fn priced(watt_hours: Int, price: Int) -> (Text, Text) {
  ("{nearest(watt_hours, 1000)} kWh", "{nearest(watt_hours * price, 1_000_000)} SAR")
}

fn nearest(amount: Int, unit: Int) -> Text {
  (amount / unit + if 2 * (amount % unit) >= unit { 1 } else { 0 }).with_commas()
}
