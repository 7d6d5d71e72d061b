// Invents a season, by letting dust settle on each row and reading its meter every hour.
import random { Rng }
import ../rules/dust { Reading }
import ../rules/farm { Row, block_count, day_count, first_hour, panels_per_row }
import ../rules/passes { Pass }
import ../rules/season { Season }
import ./faults { Faults }
import ./schedule
import ./weather { Weather, between }

// The rules see only the records. The rest is what they should find there.
pub data World { records: Season, hidden: Faults, storm_nights: List<Int> }

// An order to hold some blocks' output down to `cap` watts a panel, from one hour until another.
data Limit { day: Int, blocks: List<Int>, from_hour: Int, to_hour: Int, cap: Int }

// The same seed always gives the same world.
pub fn invent(seed: Int) -> World {
  var rng = random.new(seed)
  hidden = faults.invent(edit rng)
  days = weather.invent(edit rng)
  log = schedule.invent(edit rng, hidden)
  limits = invent_limits(edit rng)
  readings = farm.all_rows().map(row => {
    dust = settle(edit rng, row, days, log, hidden)
    List.filled_by(day_count, day => {
      in_force = limits.filter(limit => limit.day == day and limit.blocks.has(farm.block_of(row)))
      read_meter(edit rng, days[day].sun, dust[day], in_force)
    })
  })

  records = Season { readings, passes: log, dew_hours: days.map(day => day.dew_hours) }
  storm_nights = List.filled_by(day_count, day => day).filter(day => days[day].is_storm)
  World { records, hidden, storm_nights }
}

// The grid often can't take the noon peak, and now and then a block is off all day for repairs.
fn invent_limits(edit rng: Rng) -> List<Limit> {
  all_blocks = List.filled_by(block_count, block => block)
  var limits = List<Limit>()
  for day in 0..day_count {
    if rng.chance(0.25) {
      blocks = rng.sample(all_blocks, rng.between(4, block_count))
      (from_hour, to_hour) = (rng.between(10, 11), rng.between(13, 15))
      limits.push(Limit { day, blocks, from_hour, to_hour, cap: rng.between(230, 330) })
    }

    if rng.chance(0.1) {
      limits.push(Limit {
        day,
        blocks: [rng.below(block_count)],
        from_hour: 0,
        to_hour: 24,
        cap: 0,
      })
    }
  }

  limits
}

// The share of the light that dust really blocks on each day.
fn settle(edit rng: Rng, row: Row, days: [Weather], log: [Pass], hidden: Faults) -> List<F64> {
  exposure = between(edit rng, 0.8, 1.25)
  visits = log.filter(pass => pass.touched(row))
  var dust = between(edit rng, 0.008, 0.02)
  var history = List<F64>()
  for night, day in days {
    history.push(dust)
    dust += (1.0 - dust) * day.dustfall * exposure
    pass = visits.first_where(visit => visit.night == night) else continue
    power = hidden.cleaning_power(row, pass.brush_age, day.dew_hours)
    reach = if pass.abandoned_row() == row { between(edit rng, 0.2, 0.7) } else { 1.0 }
    dust *= 1.0 - min(0.99, power * reach * between(edit rng, 0.92, 1.06))
  }

  history
}

fn read_meter(edit rng: Rng, sun: [u16], dust: F64, limits: [Limit]) -> List<Reading> {
  List.filled_by(sun.size, index => {
    hour = first_hour + index
    noise = between(edit rng, -0.002, 0.002)
    able = (F64(Int(sun[index]) * panels_per_row) * (1.0 - dust + noise)).to_int_clamped(0)
    cap = limits.filter(it => it.from_hour <= hour < it.to_hour).map(it => it.cap).min()
    output = if cap is some(watts) { min(able, watts * panels_per_row) } else { able }
    Reading { reference: sun[index], output: u32(output), is_limited: cap is not none }
  })
}
