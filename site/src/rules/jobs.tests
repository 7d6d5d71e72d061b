import ../testing/made_up { swept }
import ../testing/plain
import ./causes { Cause }
import ./farm { Row }
import ./study { Study }

fn listed(
  sweeps: [(Cause, Robot, Row, Int)],
  interrupted: Int = 0,
  ordinary: Int = 0,
) -> List<Text> {
  var charged = Map<Account, Int>(), findings = List<Finding>()
  charged[:ordinary] = ordinary
  charged[:interrupted] = interrupted
  for (cause, robot, row, cost) in sweeps {
    finding = Finding { recovery: swept(robot, row, 10), cause }
    findings.push(finding)
    charged[:sweep(finding)] = cost
  }

  lines(charged, findings).map(line => "{line.title}: {line.cost}")
}

test "a block has one job for its stubborn rows and one for its lone rows, whoever swept them" {
  expect listed([
    (:stubborn, :mizar, 4, 100),
    (:stubborn, :vega, 5, 20),
    (:stubborn, :vega, 6, 30),
    (:lone_robot, :vega, 0, 7),
    (:lone_robot, :rigel, 2, 0),
    (:lone_robot, :vega, 47, 8),
  ])
    == [
      "Wash A5–A6 by hand: 120",
      "Wash B1 by hand: 30",
      "Send another robot to H6: 8",
      "Send another robot to A1 and A3: 7",
    ]
}

// No season blames two robots, or one with a sound brush.
test "each robot has its own jobs, across all the blocks" {
  expect listed([
    (:worn_brush, :mizar, 0, 1),
    (:worn_brush, :mizar, 40, 2),
    (:worn_brush, :rigel, 1, 4),
    (:robot, :rigel, 2, 8),
    (:robot, :altair, 2, 16),
  ]) == ["Check Altair: 16", "Check Rigel: 8", "Change Rigel's brush: 4", "Change Mizar's brush: 3"]
}

test "jobs that cost the same are alphabetical, and the other lines follow however dear they are" {
  sweeps: List<(Cause, Robot, Row, Int)> = [
    (:unexplained, :vega, 0, 70),
    (:storm, :vega, 1, 60),
    (:stubborn, :vega, 2, 5),
    (:dew, :vega, 3, 5),
    (:robot, :vega, 4, 5),
    (:worn_brush, :vega, 5, 5),
  ]

  expect listed(sweeps, interrupted: 5, ordinary: 80) == [
    "Change Vega's brush: 5",
    "Check Vega: 5",
    "Finish interrupted passes: 5",
    "Wait for dry glass: 5",
    "Wash A3 by hand: 5",
    "Dust storm: 60",
    "No pattern: 70",
    "Ordinary dust: 80",
  ]
}

test "a line is left out only if it cost nothing at all" {
  expect listed([(:dew, :vega, 0, 0), (:storm, :vega, 1, 0)]) == []
  expect listed([(:dew, :vega, 0, 1)]) == ["Wait for dry glass: 1"]
}

test "an invented season's lines are those that its raw readings give" {
  records = plain.records_of(each(1, 2, 11, 64, 358, 450, 493, 6145))
  study = Study(records)
  expect study.lines.map(line => (line.title, line.cost)) == plain.lines(records)
  expect study.lines.sum(line => line.cost) == study.energy.lost
}
