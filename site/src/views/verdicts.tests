import test_tabs { BrowserTab, css, open_tab }
import ../invent/world
import ../plain
import ../rules/farm { Robot }
import ./bars { click_bar }
import ./scatter { lasso_round, percent_at }

with test_tabs

fn badges(tab: BrowserTab) -> List<Text> { tab.texts(css(".robot .badge")) }

test "only the robot with the worn brush is blamed, and the lone one can't be judged" {
  expect world.invent(1).hidden.worn_robot == :rigel
  expect badges(open_tab("/"))
    == ["Not blamed", "Not blamed", "Not blamed", "Blamed", "Not blamed", "Can't tell"]
}

test "a robot's grounds and dots come from the rows that it shared" {
  tab = open_tab("/")
  sweeps = plain.measured(plain.records_of(1))
  for robot in [Robot.altair, Robot.rigel] {
    (card, pairs) = (".robot-{robot.name}", plain.shared_by(robot, sweeps))
    own = (pairs.sum(pair => pair.own) / F64(pairs.size)).to_fixed(0)
    others = (pairs.sum(pair => pair.others) / F64(pairs.size)).to_fixed(0)
    outdone = pairs.count(pair => pair.is_outdone())
    expect tab.texts(css("{card} .grounds")).join("")
      == "Won back {own}% where the others won {others}%. Outdone on {outdone} of {pairs.size} shared rows."

    per_point = percent_at(tab, css("{card} .tick.x", text: "100%"), "x") / 100.0
    dot = css("{card} .shared-row:first-of-type")
    expect tab.count(css("{card} .shared-row")) == pairs.size
    expect percent_at(tab, dot, "cx").is_near(pairs[0].others * per_point, 0.05)
    expect percent_at(tab, dot, "cy").is_near(100.0 - pairs[0].own * per_point, 0.05)
  }

  expect tab.count(css(".robot-vega .shared-row")) == 0
}

test "selecting only a sound robot's failures doesn't get it blamed" {
  tab = open_tab("/")
  before = tab.texts(css(".robot"))
  lasso_round(tab, 0, 40)
  click_bar(tab, "Altair")
  expect tab.texts(css(".robot")) == before
  expect tab.count(css(".clue.tone-stubborn")) == 1 and tab.count(css(".clue.tone-worn-brush")) == 0
}
