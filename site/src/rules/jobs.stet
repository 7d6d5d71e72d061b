// Gathers the season's costs into jobs for the crew, and the lines that are nobody's job.
import csv
import ../words
import ./causes { Finding }
import ./costs { Account, Costs }
import ./farm { Block, Robot, block_of }
import ./prices { Price }

pub type Job =
  | wash(Block)
  | send_another(Block)
  | change_brush(Robot)
  | check(Robot)
  | wait_for_dry_glass
  | finish_passes

pub type Item = job(Job) | storm | no_pattern | ordinary_dust

// The cost is in watt-hours.
pub data Line { item: Item, title: Text, cost: Int }

pub fn item_for(account: Account) -> Item {
  match account {
    :sweep(Finding { recovery: found, cause }) => match cause {
      some(:stubborn) => :job(:wash(block_of(found.row)))
      some(:lone_robot) => :job(:send_another(block_of(found.row)))
      some(:worn_brush) => :job(:change_brush(found.robot))
      some(:robot) => :job(:check(found.robot))
      some(:dew) => :job(:wait_for_dry_glass)
      some(:storm) => :storm
      some(:unexplained) => :no_pattern
      none => :ordinary_dust
    }
    :interrupted => :job(:finish_passes)
    :ordinary => :ordinary_dust
  }
}

pub fn Job.has(self, finding: Finding) -> Bool { item_for(:sweep(finding)) == :job(self) }

pub fn Job.title(self, findings: [Finding]) -> Text {
  rows = words.rows(findings.filter(it => @has(it)).map(it => it.recovery.row))
  match self {
    :wash(_) => "Wash {rows} by hand"
    :send_another(_) => "Send another robot to {rows}"
    :change_brush(robot) => "Change {robot.label}'s brush"
    :check(robot) => "Check {robot.label}"
    :wait_for_dry_glass => "Wait for dry glass"
    :finish_passes => "Finish interrupted passes"
  }
}

fn Item.title(self, findings: [Finding]) -> Text {
  match self {
    :job(job) => job.title(findings)
    :storm => "Dust storm"
    :no_pattern => "No pattern"
    :ordinary_dust => "Ordinary dust"
  }
}

table place(item: Item) -> Int {
  :job(_)        => 0
  :storm         => 1
  :no_pattern    => 2
  :ordinary_dust => 3
}

// The jobs come first, from the dearest, and then the rest. A line that cost nothing is left out.
pub fn lines(charged: Costs, findings: [Finding]) -> List<Line> {
  var totals = Map<Item, Int>()
  for account, cost in charged { totals.get_or_insert(item_for(account), 0) += cost }

  var found = List<Line>()
  for item, cost in totals {
    if cost != 0 { found.push(Line { item, title: item.title(findings), cost }) }
  }

  found.sort_by(line => (place(line.item), -line.cost, line.title[..]))
  found
}

// The jobs alone, for a spreadsheet.
pub fn to_csv(all: [Line], price: Price) -> Text {
  var sheet = csv.Writer.for_people(',')
  sheet.write_row(["job", "kwh", "sar"])
  for line in all {
    if line.item is not :job(_) { continue }
    sheet.write_row([
      line.title,
      "{prices.kilowatt_hours(line.cost)}",
      "{prices.riyals(line.cost, price)}",
    ])
  }

  // Without the byte-order mark, Excel garbles the dashes.
  "\u{feff}{sheet.take_text()}"
}
