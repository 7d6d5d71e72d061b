// Finds the nights of dust storms, from the rows that no brush was on.
import ./dust { Loss }
import ./farm { Row }
import ./passes
import ./season { Losses, Season }

part proofs/storms

// On a storm night, those rows' losses rise on average by this many hundredths of a percent.
pub const least_rise = 150

// The storm nights, in order.
pub fn find(records: Season, losses: [Losses]) -> List<Int> {
  claim are_storm_nights_of(result, records, losses)

  days = losses.map(row => row.size).max() else 0
  List.filled_by(days, night => night).filter(night => is_storm(night, records, losses))
}

fn is_storm(night: Int, records: Season, losses: [Losses]) -> Bool {
  claim result == is_storm_night(night, records, losses)

  tonight = records.passes.filter(pass => pass.night == night)
  var rows = 0, total_rise = 0
  for row in 0..farm.row_count {
    invariant rows == witnesses(row, night, records, losses).size
    invariant total_rise
      == witnesses(row, night, records, losses).sum(it => rise_of(night, losses[it]))

    if row >= losses.size or tonight.any(pass => pass.touched(row)) { continue }
    total_rise += rise_over(night, losses[row]) else continue
    rows += 1
  }

  // Comparing totals leaves no average to round.
  rows > 0 and total_rise >= least_rise * rows
}

// This is none unless the days on both sides of the night were measured.
fn rise_over(night: Int, losses: Losses) -> Int? {
  before = try (try losses.get(night))
  after = try (try losses.get(night + 1))
  after - before
}

// The rest is what the claims mean by their words, with the README's numbers written out.

// Whether the row was measured on both days beside the night, and no brush was on it in between.
pub spec fn is_witness(row: Row, night: Int, records: Season, losses: [Losses]) -> Bool {
  row < losses.size
    and 0 <= night < losses[row].size - 1
    and losses[row][night] is not none
    and losses[row][night + 1] is not none
    and every pass in records.passes { not (pass.night == night and passes.was_on(pass, row)) }
}

// Those of the farm's first `count` rows that are witnesses.
pub spec fn witnesses(count: Int, night: Int, records: Season, losses: [Losses]) -> [Int] {
  range_list(0, count).filter(row => is_witness(Row(row), night, records, losses))
}

pub spec fn rise_of(night: Int, losses: [Loss?]) -> Int {
  (losses[night + 1] else 0) - (losses[night] else 0)
}

pub spec fn is_storm_night(night: Int, records: Season, losses: [Losses]) -> Bool {
  rows = witnesses(farm.row_count, night, records, losses)
  rows.size > 0 and rows.sum(row => rise_of(night, losses[row])) >= 150 * rows.size
}

// Whether these are all the storm nights and no others, each once and in order.
pub spec fn are_storm_nights_of(nights: [Int], records: Season, losses: [Losses]) -> Bool {
  (every night: Int { nights.has(night) == is_storm_night(night, records, losses) })
    and every later in 1..nights.size { nights[later - 1] < nights[later] }
}
