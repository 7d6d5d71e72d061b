// Splits the energy lost to dust between weak sweeps, interrupted passes and ordinary dust.
//
// The rule kept here: every watt-hour that was lost is charged to exactly one account.
import ./causes { Finding }
import ./dust { Dust, Loss, Reading }
import ./farm { Row }
import ./passes { Pass }
import ./season { Losses, Season }

part proofs/costs

pub type Account = sweep(Finding) | interrupted | ordinary

// What each account was charged, in watt-hours. One that's missing was charged nothing.
pub type Costs = Map<Account, Int>

pub fn charged_to(account: Account, costs: Costs) -> Int { costs.get(account) else 0 }

pub fn split(records: Season, losses: [Losses], findings: [Finding]) -> Costs {
  claim are_costs_of(result, records, losses, findings)
  claim result.values().sum() == records.readings.sum(days => days.sum(day => dust.lost_in(day)))
  claim are_sound(result, findings)

  var costs = Map<Account, Int>()
  for row in 0..records.readings.size {
    invariant costs.values().sum()
      == records.readings[..row].sum(days => days.sum(day => dust.lost_in(day)))

    charge_row(edit costs, Row(row), records, losses, findings)
  }

  costs
}

fn charge_row(edit costs: Costs, row: Row, records: Season, losses: [Losses], findings: [Finding]) {
  require row < records.readings.size

  spec days = records.readings[row]
  claim if are_sound(old costs, findings) { are_sound(costs, findings) }
  claim costs.values().sum() == (old costs).values().sum() + days.sum(day => dust.lost_in(day))
  claim every it: Account {
    (costs.get(it) else 0)
      == ((old costs).get(it) else 0) + due_for_days(days.size, row, it, records, losses, findings)
  }

  sent = records.passes.filter(pass => pass.route.has(row))
  here = findings.filter(finding => finding.recovery.row == row)
  for day, hours in records.readings[row] {
    invariant costs.values().sum()
      == (old costs).values().sum() + records.readings[row][..day].sum(it => dust.lost_in(it))
    invariant every it: Account {
      (costs.get(it) else 0)
        == ((old costs).get(it) else 0) + due_for_days(day, row, it, records, losses, findings)
    }

    invariant if are_sound(old costs, findings) { are_sound(costs, findings) }

    today = dust.measure(hours)
    last_night = last_night_before(day, sent)
    prove last_night == last_sent(row, day, records.passes)
    (account, left) = match last_night {
      some(night) => (account_for(row, night, sent, here), dust_left(losses[row][night + 1], today))
      none => (Account.ordinary, 0)
    }

    prove account == account_on(row, day, records, findings)
    prove left == left_on(row, day, hours, records.passes, losses)
    charge(edit costs, account, left)
    charge(edit costs, :ordinary, today.lost - left)
  }
}

fn charge(edit costs: Costs, account: Account, watt_hours: Int) {
  claim costs.values().sum() == (old costs).values().sum() + watt_hours
  claim every it: Account {
    (costs.get(it) else 0)
      == ((old costs).get(it) else 0) + (if it == account { watt_hours } else { 0 })
  }

  costs.get_or_insert(account, 0) += watt_hours
}

fn last_night_before(day: Int, sent: [Pass]) -> Int? {
  sent.filter(pass => pass.night < day).map(pass => Int(pass.night)).max()
}

// Who answers for the dust that was left on the row that night. `here` has the row's findings.
fn account_for(row: Row, night: Int, sent: [Pass], here: [Finding]) -> Account {
  weak = here.first_where(it => it.recovery.night == night and it.recovery.is_weak())
  if weak is some(finding) { return :sweep(finding) }
  is_finished = sent.any(pass => pass.night == night and pass.finished_rows().has(row))
  if is_finished { :ordinary } else { :interrupted }
}

// The part of today's lost energy that was already on the row on the day after the pass.
fn dust_left(loss_after: Loss?, today: Dust) -> Int {
  loss = loss_after else return 0
  min(today.lost, loss * today.clean_output / 10_000)
}

// The rest is what the claims mean by their words, with the README's numbers written out.

// The last night before the day when a pass was sent to the row.
spec fn last_sent(row: Row, day: Int, log: [Pass]) -> Int? {
  log
    .filter(pass => pass.route.has(row))
    .filter(pass => pass.night < day)
    .map(pass => Int(pass.night))
    .max()
}

spec fn left_on(row: Row, day: Int, hours: [Reading], log: [Pass], losses: [Losses]) -> Int {
  night = last_sent(row, day, log) else return 0
  if not (row < losses.size and 0 <= night + 1 < losses[row].size) { return 0 }
  loss = losses[row][night + 1] else return 0
  min(dust.lost_in(hours), loss * dust.possible_in(hours) / 10_000)
}

spec fn account_on(row: Row, day: Int, records: Season, findings: [Finding]) -> Account {
  night = last_sent(row, day, records.passes) else return :ordinary
  weak = findings.first_where(
    it => it.recovery.row == row and it.recovery.night == night and it.recovery.won_back < 50
  )
  if weak is some(finding) { return :sweep(finding) }
  is_finished = any pass in records.passes {
    pass.night == night and passes.finished_by(pass).has(row)
  }

  if is_finished { :ordinary } else { :interrupted }
}

spec fn days_of(row: Int, records: Season) -> Int {
  if 0 <= row < records.readings.size { records.readings[row].size } else { 0 }
}

// The account's share of what one row lost on one day.
spec fn due_on(
  row: Int,
  day: Int,
  account: Account,
  records: Season,
  losses: [Losses],
  findings: [Finding],
) -> Int {
  if not (0 <= row < farm.row_count and 0 <= day < days_of(row, records)) { return 0 }
  hours = records.readings[row][day]
  left = left_on(Row(row), day, hours, records.passes, losses)
  rest = dust.lost_in(hours) - left
  (if account == account_on(Row(row), day, records, findings) { left } else { 0 })
    + (if account == :ordinary { rest } else { 0 })
}

// Its share over the row's first `count` days, and over all the days of the first `count` rows.
spec fn due_for_days(
  count: Int,
  row: Int,
  account: Account,
  records: Season,
  losses: [Losses],
  findings: [Finding],
) -> Int {
  range_list(0, count).sum(day => due_on(row, day, account, records, losses, findings))
}

pub spec fn due_for_rows(
  count: Int,
  account: Account,
  records: Season,
  losses: [Losses],
  findings: [Finding],
) -> Int {
  range_list(0, count)
    .sum(row => due_for_days(days_of(row, records), row, account, records, losses, findings))
}

// Whether every account was charged just its share of each row's each day.
pub spec fn are_costs_of(
  costs: Costs,
  records: Season,
  losses: [Losses],
  findings: [Finding],
) -> Bool {
  every account: Account {
    (costs.get(account) else 0)
      == due_for_rows(records.readings.size, account, records, losses, findings)
  }
}

// Whether no cost is below nothing, and each sweep that has one is a weak one from the season.
pub spec fn are_sound(costs: Costs, findings: [Finding]) -> Bool {
  every account, cost in costs {
    cost >= 0
      and if account is :sweep(finding) { findings.has(finding) and finding.recovery.won_back < 50 }
  }
}
