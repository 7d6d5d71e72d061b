import test_tabs { BrowserTab, css, open_tab, role, wait }
import ../invent/world
import ../rules/farm { Robot, Row }
import ../testing/made_up { swept }
import ../testing/panels { click_bar }
import ../testing/plain
import ../testing/sweeps { lasso_round }
import ../testing/window { percent_at }

with test_tabs

fn badges(tab: BrowserTab) -> List<Text> { tab.texts(css(".robot .badge")) }

test "only the robot with the worn brush is blamed, and the lone one can't be judged" {
  expect world.invent(1).hidden.worn_robot == :rigel
  expect badges(open_tab("/"))
    == ["Not blamed", "Not blamed", "Not blamed", "Blamed", "Not blamed", "Can't tell"]
}

test "a robot's grounds and dots come from the rows that it shared" {
  tab = open_tab("/")
  sweeps = plain.measured(plain.records_of(1))
  for robot in [Robot.altair, Robot.rigel] {
    (card, pairs) = (".robot-{robot.name}", plain.shared_by(robot, sweeps))
    own = (pairs.sum(pair => pair.own) / F64(pairs.size)).to_fixed(0)
    others = (pairs.sum(pair => pair.others) / F64(pairs.size)).to_fixed(0)
    outdone = pairs.count(pair => pair.is_outdone())
    expect tab.texts(css("{card} .grounds")).join("")
      == "Won back {own}% where the others won {others}%. Outdone on {outdone} of {pairs.size} shared rows."

    per_point = percent_at(tab, css("{card} .tick.x", text: "100%"), "x") / 100.0
    dot = css("{card} .shared-row:first-of-type")
    expect tab.count(css("{card} .shared-row")) == pairs.size
    expect percent_at(tab, dot, "cx").is_near(pairs[0].others * per_point, 0.05)
    expect percent_at(tab, dot, "cy").is_near(100.0 - pairs[0].own * per_point, 0.05)
  }

  expect tab.count(css(".robot-vega .shared-row")) == 0
}

test "only the rows where a robot was outdone are marked, and they lie in the shaded corner" {
  tab = open_tab("/?season=6750")
  shared = plain.shared_by(:mizar, plain.measured(plain.records_of(6750)))
  expect shared.count(it => it.is_outdone()) == 5
  expect tab.count(css(".robot-mizar .outdone")) == 5
  for it in shared {
    tip = "{row_name(Row(it.row))}: won back {it.own.to_fixed(0)}%, and the others {it.others.to_fixed(0)}%"
    expect tab.count(css(".robot-mizar .shared-row[data-tip='{tip}']")) == 1
    expect tab.count(css(".robot-mizar .outdone[data-tip='{tip}']")) == Int(it.is_outdone())
  }

  ten_points = percent_at(tab, css(".robot-mizar .tick.x", text: "100%"), "x") / 10.0
  points = tab.attribute(css(".robot-mizar .corner"), "points") else ""
  corner = points.replace(",", " ").words().list().filter_map(number => number.to_float())
  for at, expected in [ten_points, 100.0, 100.0, 100.0, 100.0, ten_points] {
    expect corner[at].is_near(expected, 0.05)
  }

  // Five such rows aren't enough, since Mizar did better than the others over all.
  expect tab.texts(css(".robot.blamed h3")) == ["Deneb"]
  expect tab.texts(css(".robot:has(.badge.danger) h3")) == ["Deneb"]
  expect tab.texts(css(".robot:has(.badge.success) h3")) == ["Altair", "Mizar", "Rigel", "Suhail"]
}

// No season has a robot that shared just one or two rows, so these are made up.
test "a robot with too few shared rows is given no figures that could be held against it" {
  poor = [swept(:mizar, 0, 5), swept(:mizar, 1, 5)].list()
  expect grounds(blame.assess(:mizar, poor + [swept(:vega, 0, 95), swept(:vega, 1, 95)]))
    == "It has only 2 shared rows, and a verdict takes 3."
  expect grounds(blame.assess(:mizar, poor + [swept(:vega, 2, 95)]))
    == "No other robot has swept its rows, so there's nothing to compare it with."
}

test "selecting only a sound robot's failures doesn't get it blamed" {
  tab = open_tab("/")
  before = tab.texts(css(".robot"))
  lasso_round(tab, 0, 40)
  click_bar(tab, "Altair")
  expect tab.texts(css(".robot")) == before
  expect tab.count(css(".clue.tone-stubborn")) == 1 and tab.count(css(".clue.tone-worn-brush")) == 0
}

test "the arrow keys go through the rows that a robot was compared on" {
  tab = open_tab("/")
  shared = plain.shared_by(:altair, plain.measured(plain.records_of(1)))

  // This scrolls the page, which hides a tooltip until the focus moves again.
  tab.focus(css(".robot-altair .shared-row:first-of-type"))
  wait(500ms)
  for (key, at) in [("right", 1), ("left", 0), ("end", shared.size - 1)] {
    tab.press(key)
    wait(500ms)
    it = shared[at]
    expect tab.texts(role(:tooltip)) == [
      "{row_name(Row(it.row))}: won back {it.own.to_fixed(0)}%, and the others {it.others.to_fixed(0)}%",
    ]
  }
}

test "a robot's card leaves out the storm nights" {
  tab = open_tab("/?season=578")
  expect tab.texts(css(".robot.blamed h3")) == ["Altair"]
  expect tab.texts(css(".robot-altair .grounds"))
    == ["Won back 41% where the others won 82%. Outdone on 36 of 36 shared rows."]
  expect tab.has_text(css(".verdicts .hint"), "This uses every dry night with no storm,")
  tab.visit("/?season=895")
  expect tab.has_text(css(".robot-suhail .grounds"), "Outdone on 24 of 36 shared rows.")
}
