// Invents what's really wrong with the farm. The rules never see this, and have to find it out.
import random { Rng }
import ../rules/farm { Block, Robot, Row, brush_life, rows_per_block }

// The last block is across the wadi, where one robot lives and no other can go. It always cleans
// badly, and nothing in the records can say whether that's the robot or the rows.
pub const far_block: Block = 7
pub const far_robot = Robot.vega
pub const roaming_robots: List<Robot> = [:altair, :deneb, :mizar, :rigel, :suhail]

// - `worn_robot` never has its brush changed.
// - `crusted_rows` have dust that's set hard, which no robot can shift.
// - `unlucky_robot` is sound, but is usually the one that's sent to `crusted_block`.
pub data Faults {
  worn_robot: Robot?,
  crusted_rows: List<Row>,
  crusted_block: Block,
  unlucky_robot: Robot,
}

pub fn invent(edit rng: Rng) -> Faults {
  robots = rng.sample(roaming_robots, 2)
  blocks = rng.sample(List.filled_by(far_block, block => Block(block)), 2)
  large_patch = patch(edit rng, blocks[0], 4)
  small_patch = patch(edit rng, blocks[1], rng.between(1, 2))
  Faults {
    worn_robot: if rng.chance(0.85) { robots[0] } else { none },
    crusted_rows: (large_patch + small_patch).sorted(),
    crusted_block: blocks[0],
    unlucky_robot: robots[1],
  }
}

fn patch(edit rng: Rng, block: Block, size: Int) -> List<Row> {
  start = rng.between(0, rows_per_block - size)
  farm.rows_in(block)[start..start + size].list()
}

// The share of a row's dust that a sweep really takes off, before luck.
pub fn Faults.cleaning_power(self, row: Row, brush_age: Int, dew_hours: Int) -> F64 {
  crust = if @crusted_rows.has(row) { 0.3 } else { 1.0 }
  far_trouble = if farm.block_of(row) == far_block { 0.64 } else { 1.0 }
  0.95 * bristles(brush_age) * dryness(dew_hours) * crust * far_trouble
}

// A brush wears slowly through its life, and then fast.
fn bristles(age: Int) -> F64 {
  overdue = F64(max(0, age - brush_life))
  max(0.42, 1.0 - 0.002 * F64(age) - 0.035 * overdue)
}

// Dew turns dust to mud, which a dry brush only smears.
table dryness(dew_hours: Int) -> F64 {
  0     => 1.0
  1..=2 => 0.95
  3..=4 => 0.55
  else  => 0.38
}
