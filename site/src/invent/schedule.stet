// Invents the robots' log.
import random { Rng }
import ../rules/farm { Block, Day, Robot, brush_life, day_count, rows_per_block }
import ../rules/passes { Pass, Reason, Stop }
import ./faults { Faults, far_block, far_robot, roaming_robots }

const nights_between_passes = 4

pub fn invent(edit rng: Rng, hidden: Faults) -> List<Pass> {
  var ages = Robot.all.map(robot => first_brush_age(edit rng, hidden.worn_robot == robot))
  var log = List<Pass>()
  for night in 0..day_count - 1 {
    for (block, robot) in roster(edit rng, night, hidden) {
      log.push(pass_over(edit rng, block, robot, night, ages[Int(robot)]))
    }

    for robot in Robot.all {
      edit age = ages[Int(robot)]
      age = if age + 1 >= brush_life and hidden.worn_robot != robot { 0 } else { age + 1 }
    }
  }

  log
}

fn first_brush_age(edit rng: Rng, is_neglected: Bool) -> Int {
  if is_neglected { rng.between(16, 24) } else { rng.below(brush_life) }
}

// Says which robot goes to each block that's due. No robot takes two blocks in a night.
fn roster(edit rng: Rng, night: Day, hidden: Faults) -> List<(Block, Robot)> {
  var idle = rng.sample(roaming_robots, roaming_robots.size)
  var jobs = List<(Block, Robot)>()
  for block in 0..farm.block_count {
    if block % nights_between_passes != night % nights_between_passes { continue }
    if block == far_block {
      jobs.push((block, far_robot))
      continue
    }

    is_usual = block == hidden.crusted_block and rng.chance(0.55)
    usual = if is_usual { idle.find(hidden.unlucky_robot) } else { none }
    jobs.push((block, idle.remove(usual else 0)))
  }

  jobs
}

fn pass_over(edit rng: Rng, block: Block, robot: Robot, night: Day, brush_age: Size) -> Pass {
  rows = farm.rows_in(block)
  route = if rng.chance(0.5) { rows.reversed() } else { rows }
  stop = Stop {
    rows_finished: rng.below(rows_per_block),
    reason: Reason.all[rng.below(Reason.all.size)],
  }

  Pass { robot, night, brush_age, route, stop: if rng.chance(0.1) { stop } else { none } }
}
