// Splits the energy lost to dust between weak sweeps, interrupted passes and ordinary dust.
//
// The rule kept here: every watt-hour that was lost is charged to exactly one account.
import ./causes { Finding }
import ./dust { Dust, Loss }
import ./farm { Row }
import ./passes { Pass }
import ./season { Losses, Season }

pub type Account = sweep(Finding) | interrupted | ordinary

// What each account was charged, in watt-hours. One that's missing was charged nothing.
pub type Costs = Map<Account, Int>

pub fn charged_to(account: Account, costs: Costs) -> Int { costs.get(account) else 0 }

pub fn split(records: Season, losses: [Losses], findings: [Finding]) -> Costs {
  var costs = Map<Account, Int>()
  for row in 0..records.readings.size {
    sent = records.passes.filter(pass => pass.route.has(Row(row)))
    here = findings.filter(finding => finding.recovery.row == row)
    for day, hours in records.readings[row] {
      today = dust.measure(hours)
      (account, left) = match last_night_before(day, sent) {
        some(night) =>
          (account_for(Row(row), night, sent, here), dust_left(losses[row][night + 1], today))
        none => (Account.ordinary, 0)
      }

      costs.get_or_insert(account, 0) += left
      costs.get_or_insert(:ordinary, 0) += today.lost - left
    }
  }

  costs
}

fn last_night_before(day: Int, sent: [Pass]) -> Int? {
  sent.filter(pass => pass.night < day).map(pass => Int(pass.night)).max()
}

// Who answers for the dust that was left on the row that night. `here` has the row's findings.
fn account_for(row: Row, night: Int, sent: [Pass], here: [Finding]) -> Account {
  weak = here.first_where(it => it.recovery.night == night and it.recovery.is_weak())
  if weak is some(finding) { return :sweep(finding) }
  is_finished = sent.any(pass => pass.night == night and pass.finished_rows().has(row))
  if is_finished { :ordinary } else { :interrupted }
}

// The part of today's lost energy that was already on the row on the day after the pass.
fn dust_left(loss_after: Loss?, today: Dust) -> Int {
  loss = loss_after else return 0
  min(today.lost, loss * today.clean_output / 10_000)
}
