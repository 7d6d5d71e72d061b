// Finds the nights of dust storms, from the rows that no brush was on.
import ./farm { Row }
import ./passes
import ./season { Losses, Season }

// On a storm night, those rows' losses rise on average by this many hundredths of a percent.
pub const least_rise = 150

// The storm nights, in order.
pub fn find(records: Season, losses: [Losses]) -> List<Int> {
  claim are_storm_nights_of(result, records, losses)

  days = losses.map(row => row.size).max() else 0
  List.filled_by(days, night => night).filter(night => is_storm(night, records, losses))
}

fn is_storm(night: Int, records: Season, losses: [Losses]) -> Bool {
  claim result == is_storm_night(night, records, losses)

  tonight = records.passes.filter(pass => pass.night == night)
  rises = farm.all_rows()
    .filter(row => not tonight.any(pass => pass.touched(row)))
    .filter_map(row => rise_over(night, try losses.get(row)))

  // Comparing totals leaves no average to round.
  not rises.is_empty() and rises.sum() >= least_rise * rises.size
}

// This is none unless the days on both sides of the night were measured.
fn rise_over(night: Int, losses: Losses) -> Int? {
  before = try (try losses.get(night))
  after = try (try losses.get(night + 1))
  after - before
}

// The rest is what the claims mean by their words, with the README's numbers written out.

// Whether the row was measured on both days beside the night, and no brush was on it in between.
pub spec fn is_witness(row: Row, night: Int, records: Season, losses: [Losses]) -> Bool {
  row < losses.size
    and 0 <= night < losses[row].size - 1
    and losses[row][night] is not none
    and losses[row][night + 1] is not none
    and every pass in records.passes { not (pass.night == night and passes.was_on(pass, row)) }
}

pub spec fn is_storm_night(night: Int, records: Season, losses: [Losses]) -> Bool {
  rows = range_list(0, farm.row_count).filter(row => is_witness(Row(row), night, records, losses))
  rows.size > 0
    and rows.sum(row => (losses[row][night + 1] else 0) - (losses[row][night] else 0))
      >= 150 * rows.size
}

// Whether these are all the storm nights and no others, each once and in order.
pub spec fn are_storm_nights_of(nights: [Int], records: Season, losses: [Losses]) -> Bool {
  (every night: Int { nights.has(night) == is_storm_night(night, records, losses) })
    and every later in 1..nights.size { nights[later - 1] < nights[later] }
}
