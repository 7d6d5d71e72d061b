// Invents the sun, the dust and the dew.
import math { pi }
import random { Rng }
import ../rules/farm { day_count, hour_count }

// `sun` is what the reference panel makes in each hour. `dustfall` is the share of the light that
// the evening's dust will block, and `dew_hours` and `is_storm` are for the night that follows.
pub data Weather { sun: List<u16>, dustfall: F64, dew_hours: Size, is_storm: Bool }

const peak_watts = 520.0

pub fn invent(edit rng: Rng) -> List<Weather> {
  storms = [rng.between(8, 24), rng.between(34, 52)]
  var days = List<Weather>()
  for day in 0..day_count {
    is_storm = storms.has(day)
    days.push(Weather {
      sun: sunshine(edit rng, day, is_storm),
      dustfall: if is_storm {
        between(edit rng, 0.02, 0.028)
      } else {
        between(edit rng, 0.003, 0.007)
      },
      dew_hours: dew(edit rng),
      is_storm,
    })
  }

  days
}

pub fn between(edit rng: Rng, low: F64, high: F64) -> F64 { low + (high - low) * rng.float() }

// Haze dims the reference panel and the rows alike, which is why the panel is there.
fn sunshine(edit rng: Rng, day: Int, is_storm: Bool) -> List<u16> {
  autumn = 1.0 - 0.002 * F64(day)
  clearness = if is_storm { 0.55 } else { between(edit rng, 0.88, 1.0) }
  List.filled_by(hour_count, hour => {
    height = (pi * (F64(hour) + 0.5) / F64(hour_count)).sin()
    watts = peak_watts * height * autumn * clearness * between(edit rng, 0.96, 1.0)
    u16(watts.to_int_clamped(0, 600))
  })
}

fn dew(edit rng: Rng) -> Size {
  match rng.below(100) {
    0..=57 => 0
    58..=85 => rng.between(1, 2)
    else => rng.between(3, 6)
  }
}
