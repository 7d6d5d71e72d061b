import test_tabs { BrowserTab, css, open_tab }
import ../invent/world
import ../plain { Swept }
import ../rules/farm { Robot, Row }
import ../rules/recovery { swept }
import ./bars { click_bar }
import ./scatter { lasso_round, showing, within }

with test_tabs

const nothing_selected = "No sweeps are selected. Draw a wider loop, or remove a filter."

fn clue(tab: BrowserTab, cause: Str, part: Str) -> Text {
  tab.texts(css(".clue.tone-{cause} .{part}")).join("")
}

fn oldest_brush(seed: Int, robot: Robot) -> Int {
  ages = plain.records_of(seed).passes.filter(it => it.robot == robot).map(it => it.brush_age)
  ages.max() else panic("it never went out")
}

test "the clues name the faults that were hidden, and count their weak recoveries" {
  seed = each(1, 2)
  tab = open_tab("/?season={seed}")
  invented = world.invent(seed)
  (hidden, weak) = (invented.hidden, plain.weak(invented.records))
  worn = hidden.worn_robot else panic("this season should have a worn brush")
  elsewhere = weak.filter(it => not hidden.crusted_rows.has(Row(it.row)))
  wet = elsewhere.filter(it => it.dew >= 3)
  by_worn = elsewhere.filter(it => it.dew < 3 and it.robot == worn)

  expect clue(tab, "stubborn", "count") == "{weak.size - elsewhere.size}"
  expect clue(tab, "stubborn", "advice").contains("gets {words.rows(hidden.crusted_rows)} clean")
  expect clue(tab, "dew", "count") == "{wet.size}"
  expect clue(tab, "dew", "advice").starts_with("On {Set.of(wet.map(it => it.night)).size} nights")
  expect clue(tab, "worn-brush", "count") == "{by_worn.size}"
  oldest = oldest_brush(seed, worn)
  expect clue(tab, "worn-brush", "advice").contains("{worn.label}, whose brush reached {oldest} ")
  expect clue(tab, "lone-robot", "advice").starts_with("Only Vega has been measured on H")
}

fn rows_of(sweeps: [Swept]) -> Text { words.rows(sweeps.map(it => Row(it.row))) }

// Few seasons have a weak recovery by a blamed robot whose brush wasn't yet due. The first is 578.
test "a season with every cause has each one's count, advice and dots" {
  tab = open_tab("/?season=895")
  weak = plain.weak_by_cause(plain.records_of(895))
  expect world.invent(895).hidden.worn_robot == :suhail
  oldest = oldest_brush(895, :suhail)
  nights = Set.of(weak["Dew"].map(it => it.night)).size
  expected = [
    (
      "worn-brush",
      "Worn brush",
      "Others did better on the same rows than Suhail, whose brush reached {oldest} nights. Change it: it's made for 30.",
    ),
    (
      "robot",
      "Robot, with a sound brush",
      "Others did better on the same rows than Suhail, though the brush wasn't due. Check the robot.",
    ),
    (
      "stubborn",
      "Stubborn patch",
      "No robot gets {rows_of(weak["Stubborn patch"])} clean, even on dry nights. Wash by hand.",
    ),
    (
      "dew",
      "Dew",
      "On {nights} nights, 3 or more hours of dew turned the dust to mud. Wait for dry glass.",
    ),
    (
      "lone-robot",
      "Can't tell",
      "Only Vega has been measured on {rows_of(weak["Can't tell"])} in the dry. Is it the robot or the rows? Send another.",
    ),
    ("unexplained", "No pattern", "These were on dry nights, and no robot or row stands out."),
  ]

  expect tab.count(css(".clue")) == expected.size
  for (color, name, advice) in expected {
    expect tab.texts(css(".clue.tone-{color}")) == ["{name} {weak[name].size} {advice}"]
    expect tab.count(css(".dot.tone-{color}")) == weak[name].size
  }
}

test "when two robots each had rows to themselves, each is named with its own rows" {
  expect clue(open_tab("/?season=64"), "lone-robot", "advice")
    == "Only Suhail has been measured on B1–B4 in the dry, and only Vega on H1–H6. "
      + "Is it the robot or the rows? Send another."
}

test "a worn brush's age is the greatest in its robot's log" {
  expect plain.records_of(1).passes.any(pass => pass.robot == :rigel and pass.brush_age == 74)
  expect clue(open_tab("/"), "worn-brush", "advice").contains("Rigel, whose brush reached 74 ")
}

test "whichever of its sweeps are selected, a worn brush is as old as the log says" {
  set_time_limit(120s)
  seed = each(1, 2, 895)
  tab = open_tab("/?season={seed}")
  worn = world.invent(seed).hidden.worn_robot else panic("this season should have a worn brush")
  var advised = Set<Text>()
  for label in ["30–44 nights", "45–59 nights", "60+ nights", "No dew", "1–2 hours"] {
    click_bar(tab, label)
    for sentence in tab.texts(css(".clue.tone-worn-brush .advice")) { advised.add(sentence) }
    tab.click("All weak recoveries")
  }

  expect advised.keys() == [
    "Others did better on the same rows than {worn.label}, whose brush reached {oldest_brush(seed, worn)} nights. "
      + "Change it: it's made for 30.",
  ]
}

// No season blames two robots, so these are made up.
test "two robots with worn brushes are each named with their own brush's age" {
  log = [
    Pass { robot: :mizar, night: 0, brush_age: 41, route: [0] },
    Pass { robot: :rigel, night: 0, brush_age: 70, route: [1] },
  ]

  expect advice(:worn_brush, [swept(:mizar, 0, 10), swept(:rigel, 1, 10)], log)
    == "Others did better on the same rows than Mizar, whose brush reached 41 nights, "
      + "and than Rigel, whose brush reached 70 nights. Change them: they're made for 30."
}

test "a season with no worn brush doesn't mention one" {
  expect world.invent(11).hidden.worn_robot is none
  expect open_tab("/?season=11").texts(css(".clue strong")).sorted()
    == ["Can't tell", "Dew", "Stubborn patch"]
}

test "lassoing the dustiest weak recoveries points to stubborn patches first" {
  tab = open_tab("/")
  lasso_round(tab, 0, 28)
  expect tab.texts(css(".clue strong")).first() == "Stubborn patch"
  lasso_round(tab, 70, 100)
  expect tab.texts(css(".clue strong")) == ["Restored"]
  expect clue(tab, "restored", "count") == "{within(70, 100).size}"
}

test "a loop around nothing says what to do" {
  tab = open_tab("/")
  lasso_round(tab, 63, 68)
  expect showing(tab) == "0 lassoed sweeps"
  expect tab.is_visible(nothing_selected)
}

test "a cause that the chosen robot never had selects nothing, and the clues say so" {
  tab = open_tab("/")
  tab.click(css(".clue.tone-worn-brush"))
  click_bar(tab, "Altair")
  expect showing(tab) == "0 weak recoveries" and tab.is_visible(nothing_selected)
}

test "the clues say that nothing is selected just when that's so, for any cause and robot" {
  set_time_limit(3m)
  tab = open_tab("/")
  var wrong = List<Text>()
  for cause, sweeps in plain.weak_by_cause(plain.records_of(1)) {
    tab.click(css(".clue strong", text: cause))
    for robot in Robot.all {
      click_bar(tab, robot.label)
      if tab.is_visible(nothing_selected) == sweeps.any(it => it.robot == robot) {
        wrong.push("{cause} and {robot.label}")
      }
    }

    tab.click("All weak recoveries")
  }

  expect wrong == []
}

test "pressing a clue filters by it, and the others stay in view" {
  tab = open_tab("/")
  before = tab.texts(css(".clue"))
  tab.click(css(".clue.tone-dew"))
  expect showing(tab) == "{clue(tab, "dew", "count")} weak recoveries"
  expect tab.count(css(".dot.lit")) == tab.count(css(".dot.tone-dew"))
  expect tab.texts(css(".clue")) == before
}

test "with one robot chosen, the clues are about its sweeps alone" {
  tab = open_tab("/")
  click_bar(tab, "Altair")
  counts = plain.weak_by_cause(plain.records_of(1))
    .map((name, sweeps) => (name, sweeps.count(it => it.robot == :altair)))
  expected = counts.filter(it => it.1 > 0).sorted_by(it => -it.1)
  expect tab.texts(css(".clue strong")) == expected.map(it => it.0)
  expect tab.texts(css(".clue .count")) == expected.map(it => "{it.1}")
}

test "a sweep that a dust storm undid doesn't send anyone to check its robot" {
  tab = open_tab("/?season=578")
  expect clue(tab, "worn-brush", "advice").contains("than Altair")
  expect clue(tab, "robot", "advice") == ""
}
