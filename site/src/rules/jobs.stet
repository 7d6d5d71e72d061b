// Gathers the season's costs into jobs for the crew, and the lines that are nobody's job.
import ../words
import ./causes { Cause, Finding }
import ./costs { Account, Costs }
import ./farm { Block, Robot, block_of }

pub type Job =
  | wash(Block)
  | send_another(Block)
  | change_brush(Robot)
  | check(Robot)
  | wait_for_dry_glass
  | finish_passes

pub type Item = job(Job) | storm | no_pattern | ordinary_dust

// The cost is in watt-hours.
pub data Line { item: Item, title: Text, cost: Int }

pub fn item_for(account: Account) -> Item {
  claim every item: Item { is_on(item, account) == (item == result) }

  match account {
    :sweep(Finding { recovery: found, cause }) => match cause {
      some(:stubborn) => :job(:wash(block_of(found.row)))
      some(:lone_robot) => :job(:send_another(block_of(found.row)))
      some(:worn_brush) => :job(:change_brush(found.robot))
      some(:robot) => :job(:check(found.robot))
      some(:dew) => :job(:wait_for_dry_glass)
      some(:storm) => :storm
      some(:unexplained) => :no_pattern
      none => :ordinary_dust
    }
    :interrupted => :job(:finish_passes)
    :ordinary => :ordinary_dust
  }
}

pub fn Job.has(self, finding: Finding) -> Bool {
  claim result == is_on(:job(self), :sweep(finding))

  item_for(:sweep(finding)) == :job(self)
}

pub fn Job.title(self, findings: [Finding]) -> Text {
  rows = words.rows(findings.filter(it => @has(it)).map(it => it.recovery.row))
  match self {
    :wash(_) => "Wash {rows} by hand"
    :send_another(_) => "Send another robot to {rows}"
    :change_brush(robot) => "Change {robot.label}'s brush"
    :check(robot) => "Check {robot.label}"
    :wait_for_dry_glass => "Wait for dry glass"
    :finish_passes => "Finish interrupted passes"
  }
}

fn Item.title(self, findings: [Finding]) -> Text {
  match self {
    :job(job) => job.title(findings)
    :storm => Cause.storm.label
    :no_pattern => Cause.unexplained.label
    :ordinary_dust => "Ordinary dust"
  }
}

table place(item: Item) -> Int {
  :job(_)        => 0
  :storm         => 1
  :no_pattern    => 2
  :ordinary_dust => 3
}

// The jobs come first, from the dearest, and then the rest. A line that cost nothing is left out.
pub fn lines(charged: Costs, findings: [Finding]) -> List<Line> {
  claim are_lines_of(result, charged)
  claim result.sum(line => line.cost) == charged.values().sum()
  claim every later in 1..result.size { may_follow(result[later - 1], result[later]) }

  totals = totals_of(charged)
  var found = List<Line>()
  for item, cost in totals {
    invariant found.sum(line => line.cost) + _rest.entry_list().sum(it => it.value)
      == totals.values().sum()

    if cost != 0 { found.push(Line { item, title: item.title(findings), cost }) }
  }

  found.sort_by(line => (place(line.item), -line.cost, line.title[..]))
  found
}

fn totals_of(charged: Costs) -> Map<Item, Int> {
  claim every item: Item {
    (result.get(item) else 0) == due_to(item, charged.entry_list())
  }

  claim result.values().sum() == charged.values().sum()

  entries = charged.entry_list()
  var totals = Map<Item, Int>()
  for at, entry in entries {
    invariant every item: Item { (totals.get(item) else 0) == due_to(item, entries[..at]) }
    invariant totals.values().sum() == entries[..at].sum(it => it.value)

    totals.get_or_insert(item_for(entry.key), 0) += entry.value
  }

  totals
}

// The rest is what the claims mean by their words.

// Whether the account's cost belongs on this item's line.
pub spec fn is_on(item: Item, account: Account) -> Bool {
  :sweep(finding) = account
    else return if account == :interrupted {
      item == :job(:finish_passes)
    } else {
      item == :ordinary_dust
    }

  (found, cause) = (finding.recovery, finding.cause)
  match item {
    :job(:wash(block)) => cause == :stubborn and found.row / 6 == block
    :job(:send_another(block)) => cause == :lone_robot and found.row / 6 == block
    :job(:change_brush(robot)) => cause == :worn_brush and found.robot == robot
    :job(:check(robot)) => cause == :robot and found.robot == robot
    :job(:wait_for_dry_glass) => cause == :dew
    :job(:finish_passes) => false
    :storm => cause == :storm
    :no_pattern => cause == :unexplained
    :ordinary_dust => cause is none
  }
}

pub spec fn due_to(item: Item, entries: [MapEntry<Account, Int>]) -> Int {
  entries.sum(entry => if is_on(item, entry.key) { entry.value } else { 0 })
}

// Whether each item that cost something has one line, with all that it cost, and no other has any.
pub spec fn are_lines_of(all: [Line], charged: Costs) -> Bool {
  (every line in all {
    line.cost != 0 and line.cost == due_to(line.item, charged.entry_list())
  })
    and every item: Item {
      all.count(line => line.item == item)
        == (if due_to(item, charged.entry_list()) != 0 { 1 } else { 0 })
    }
}

// A job only ever follows a dearer job, or one that cost the same and is earlier in the alphabet.
pub spec fn may_follow(earlier: Line, later: Line) -> Bool {
  if later.item is :job(_) {
    earlier.item is :job(_)
      and (earlier.cost > later.cost
        or (earlier.cost == later.cost and earlier.title <= later.title))
  }
}
