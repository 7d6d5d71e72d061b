import test_tabs { BrowserTab, css, open_tab, role, wait }
import ../invent/world
import ../rules/farm { Robot, Row }
import ../testing/made_up { swept }
import ../testing/panels { bar_places, click_bar, click_cause, clues_on, showing }
import ../testing/plain { Swept }
import ../testing/sweeps { lasso_round, within }
import ../testing/window { open_window }

with test_tabs

const nothing_selected = "No sweeps are selected. Draw a wider loop, or remove a filter."

fn clue(tab: BrowserTab, cause: Str, part: Str) -> Text {
  tab.texts(css(".clue.tone-{cause} .{part}")).join("")
}

test "the clues name the faults that were hidden, and count their weak recoveries" {
  seed = each(1, 2)
  tab = open_tab("/?season={seed}")
  invented = world.invent(seed)
  (hidden, weak) = (invented.hidden, plain.weak(invented.records))
  worn = hidden.worn_robot else panic("this season should have a worn brush")
  elsewhere = weak.filter(it => not hidden.crusted_rows.has(Row(it.row)))
  wet = elsewhere.filter(it => it.dew >= 3)
  dry = elsewhere.filter(it => it.dew < 3)
  by_worn = dry.filter(it => it.robot == worn and not invented.storm_nights.has(it.night))

  expect clue(tab, "stubborn", "count") == "{weak.size - elsewhere.size}"
  expect clue(tab, "stubborn", "advice").contains("gets {words.rows(hidden.crusted_rows)} clean")
  expect clue(tab, "dew", "count") == "{wet.size}"
  expect clue(tab, "dew", "advice").starts_with("On {Set.of(wet.map(it => it.night)).size} nights")
  expect clue(tab, "worn-brush", "count") == "{by_worn.size}"
  expect tab.count(css(".dot.tone-storm")) == dry.count(it => invented.storm_nights.has(it.night))
  oldest = plain.oldest_brush(seed, worn)
  expect clue(tab, "worn-brush", "advice").contains("{worn.label}, whose brush reached {oldest} ")
  expect clue(tab, "lone-robot", "advice")
    .starts_with("Wet and storm nights aside, only Vega has been measured on H")
}

fn rows_of(sweeps: [Swept]) -> Text { words.rows(sweeps.map(it => Row(it.row))) }

// Few seasons have a weak recovery with no pattern. The first that has the other five too is 358.
test "a season with six causes has each one's count, advice and dots" {
  tab = open_tab("/?season=358")
  weak = plain.weak_by_cause(plain.records_of(358))
  worn = world.invent(358).hidden.worn_robot else panic("this season should have a worn brush")
  oldest = plain.oldest_brush(358, worn)
  storms = Set.of(weak["Dust storm"].map(it => words.date(it.night))).keys().join(" and ")
  nights = Set.of(weak["Dew"].map(it => it.night)).size
  expected = [
    (
      "worn-brush",
      "Worn brush",
      "Others did better on the same rows than {worn.label}, whose brush reached {oldest} nights. Change it: it's made for 30.",
    ),
    ("storm", "Dust storm", "On {storms}, new dust hid their work."),
    (
      "stubborn",
      "Stubborn patch",
      "No robot gets {rows_of(weak["Stubborn patch"])} clean, even on dry nights with no storm. Wash by hand.",
    ),
    (
      "dew",
      "Dew",
      "On {nights} nights, 3 or more hours of dew turned the dust to mud. Wait for dry glass.",
    ),
    (
      "lone-robot",
      "Can't tell",
      "Wet and storm nights aside, only Vega has been measured on {rows_of(weak["Can't tell"])}. Is it the robot or the rows? Send another.",
    ),
    (
      "unexplained",
      "No pattern",
      "These were on dry nights with no storm, and no robot or row stands out.",
    ),
  ]

  expect tab.count(css(".clue")) == expected.size
  charged = plain.costs(plain.records_of(358))
  for (color, name, advice) in expected {
    (energy, riyals) = plain.priced(weak[name].sum(it => charged.of(it)), 90)
    expect tab.texts(css(".clue.tone-{color}"))
      == ["{name} {weak[name].size} {energy} · {riyals} {advice}"]
    expect tab.count(css(".dot.tone-{color}")) == weak[name].size
  }
}

// No season has a weak recovery by a blamed robot whose brush wasn't yet due, so these are made up.
test "a blamed robot with a sound brush is to be checked" {
  rows: List<Row> = [0, 1, 2]
  sweeps = rows.flat_map(row => [swept(:mizar, row, 20), swept(:vega, row, 90)])
  weak = causes.explain(sweeps).filter(it => it.cause == :robot).map(it => it.recovery)
  expect weak.size == 3
  expect (Cause.robot.label, tone(:robot)) == ("Robot, with a sound brush", "robot")
  expect advice(:robot, weak, [])
    == "Others did better on the same rows than Mizar, though the brush wasn't due. Check the robot."
}

test "when two robots each had rows to themselves, each is named with its own rows" {
  expect clue(open_tab("/?season=64"), "lone-robot", "advice")
    == "Wet and storm nights aside, only Suhail has been measured on B1–B4, and only Vega on H1–H6. "
      + "Is it the robot or the rows? Send another."
}

test "a worn brush's age is the greatest in its robot's log" {
  expect plain.records_of(1).passes.any(pass => pass.robot == :rigel and pass.brush_age == 74)
  expect clue(open_tab("/"), "worn-brush", "advice").contains("Rigel, whose brush reached 74 ")
}

test "whichever of its sweeps are selected, a worn brush is as old as the log says" {
  set_time_limit(120s)
  seed = each(1, 2, 895)
  tab = open_tab("/?season={seed}")
  worn = world.invent(seed).hidden.worn_robot else panic("this season should have a worn brush")
  var advised = Set<Text>()
  for label in ["30–44 nights", "45–59 nights", "60+ nights", "No dew", "1–2 hours"] {
    click_bar(tab, label)
    for sentence in tab.texts(css(".clue.tone-worn-brush .advice")) { advised.add(sentence) }
    tab.click("All weak recoveries")
  }

  expect advised.keys() == [
    "Others did better on the same rows than {worn.label}, whose brush reached {plain.oldest_brush(seed, worn)} nights. "
      + "Change it: it's made for 30.",
  ]
}

// No season blames two robots, so these are made up.
test "two robots with worn brushes are each named with their own brush's age" {
  log = [
    Pass { robot: :mizar, night: 0, brush_age: 41, route: [0] },
    Pass { robot: :rigel, night: 0, brush_age: 70, route: [1] },
  ]

  expect advice(:worn_brush, [swept(:mizar, 0, 10), swept(:rigel, 1, 10)], log)
    == "Others did better on the same rows than Mizar, whose brush reached 41 nights, "
      + "and than Rigel, whose brush reached 70 nights. Change them: they're made for 30."
}

test "a season with no worn brush doesn't mention one" {
  expect world.invent(11).hidden.worn_robot is none
  expect open_tab("/?season=11").texts(css(".clue strong")).sorted()
    == ["Can't tell", "Dew", "Stubborn patch"]
}

test "lassoing the dustiest weak recoveries points to stubborn patches first" {
  tab = open_tab("/")
  lasso_round(tab, 0, 28)
  expect tab.texts(css(".clue strong")).first() == "Stubborn patch"
  lasso_round(tab, 70, 100)
  expect tab.texts(css(".clue strong")) == ["Restored"]
  expect clue(tab, "restored", "count") == "{within(70, 100).size}"
}

test "a loop around nothing says what to do" {
  tab = open_tab("/")
  lasso_round(tab, 63, 68)
  expect showing(tab) == "0 lassoed sweeps"
  expect tab.is_visible(nothing_selected)
}

test "a cause that the chosen robot never had selects nothing, and the clues say so" {
  tab = open_tab("/")
  tab.click(css(".clue.tone-worn-brush"))
  click_bar(tab, "Altair")
  expect showing(tab) == "0 weak recoveries" and tab.is_visible(nothing_selected)
}

test "the clues say that nothing is selected just when that's so, for any cause and robot" {
  set_time_limit(3m)
  tab = open_tab("/")
  var wrong = List<Text>()
  for cause, sweeps in plain.weak_by_cause(plain.records_of(1)) {
    click_cause(tab, cause)
    for robot in Robot.all {
      click_bar(tab, robot.label)
      if tab.is_visible(nothing_selected) == sweeps.any(it => it.robot == robot) {
        wrong.push("{cause} and {robot.label}")
      }
    }

    tab.click("All weak recoveries")
  }

  expect wrong == []
}

test "pressing a clue filters by it, and the others stay in view" {
  tab = open_tab("/")
  before = tab.texts(css(".clue"))
  tab.click(css(".clue.tone-dew"))
  expect showing(tab) == "{clue(tab, "dew", "count")} weak recoveries"
  expect tab.count(css(".dot.lit")) == tab.count(css(".dot.tone-dew"))
  expect tab.texts(css(".clue")) == before
}

test "with one robot chosen, the clues are about its sweeps alone" {
  tab = open_tab("/")
  click_bar(tab, "Altair")
  charged = plain.costs(plain.records_of(1))
  counts = plain.weak_by_cause(plain.records_of(1)).map((name, sweeps) => {
    own = sweeps.filter(it => it.robot == :altair)
    (name, own.size, own.sum(it => charged.of(it)))
  })

  expected = counts.filter(it => it.1 > 0).sorted_by(it => -it.2)
  expect tab.texts(css(".clue strong")) == expected.map(it => it.0)
  expect tab.texts(css(".clue .count")) == expected.map(it => "{it.1}")
}

test "a blamed robot's weak sweep in a storm isn't put down to the robot" {
  tab = open_tab("/?season=578")
  expect clue(tab, "worn-brush", "advice").contains("than Altair")
  expect clue(tab, "robot", "advice") == ""
}

fn listed(tab: BrowserTab) -> Text { tab.texts(css(".clue :is(strong, .count)")).join(" ") }

test "each cause has the cost of the sweeps that it counts, and the dearest comes first" {
  tab = open_tab("/")
  expect clues_on(tab) == [
    "Stubborn patch 66 16,750 kWh · 1,507 SAR",
    "Dew 90 7,002 kWh · 630 SAR",
    "Worn brush 50 4,943 kWh · 445 SAR",
    "Can't tell 27 2,149 kWh · 193 SAR",
  ]

  click_bar(tab, "Rigel")
  expect clues_on(tab) == [
    "Worn brush 50 4,943 kWh · 445 SAR",
    "Stubborn patch 14 2,469 kWh · 222 SAR",
    "Dew 21 2,173 kWh · 196 SAR",
  ]
}

const strip = ".clues .stack-bar"

// The cause of each color that shows in a bar, from left to right, and its share of the width.
fn colors_in(tab: BrowserTab, bar: Str) -> List<(Text, F64)> {
  wait(1s)
  whole = tab.bounding_box(css(bar)).width
  var drawn = List<(F64, Text, F64)>()
  for cause in Cause.all.map(it => some(it)) + [none] {
    color = css("{bar} > .tone-{tone(cause)}")
    if tab.count(color) == 0 { continue }
    box = tab.bounding_box(color)
    if box.width > 0.0 {
      drawn.push((box.x, cause?.label else "Restored", box.width / whole))
    }
  }

  drawn.sorted_by(it => it.0).map(it => (it.1, it.2))
}

fn expect_strip(tab: BrowserTab, counts: [(Str, Int)]) {
  colors = colors_in(tab, strip)
  expect listed(tab) == counts.map(it => "{it.0} {it.1}").join(" ")
  expect colors.map(it => it.0) == tab.texts(css(".clue strong"))
  for at, color in colors {
    expect color.1.is_near(F64(counts[at].1) / F64(counts.sum(it => it.1)), 0.005)
  }
}

test "the strip's colors are in the list's order, and as wide as their share of the sweeps" {
  tab = open_tab("/")
  weak = [("Stubborn patch", 66), ("Dew", 90), ("Worn brush", 50), ("Can't tell", 27)]
  expect_strip(tab, weak)
  click_bar(tab, "Rigel")
  expect_strip(tab, [("Worn brush", 50), ("Stubborn patch", 14), ("Dew", 21)])
  tab.click("Every sweep")
  expect_strip(tab, weak + [("Restored", 429)])
}

test "a chart's bar keeps its colors in their usual order, whatever the list's is" {
  tab = open_tab("/")
  rigel = ".chart-robot .bar:nth-child(4) .stack-bar"
  expect colors_in(tab, rigel).map(it => it.0) == ["Worn brush", "Stubborn patch", "Dew"]
}

test "causes that cost the same go by their counts, and then in their usual order" {
  sweeps: List<(Cause, Int)> = [
    (:storm, 10), (:dew, 5), (:dew, 5), (:stubborn, 10), (:unexplained, 11),
  ]
  findings =
    List.filled_by(5, at => Finding { recovery: swept(:vega, Row(at), 0), cause: sweeps[at].0 })
  charged = Map.of(findings, it => (costs.Account.sweep(it), sweeps[it.recovery.row].1))
  expect clues_among(findings, charged).map(it => it.cause)
    == [:unexplained, :dew, :stubborn, :storm]
}

// The row, the night, the robot, the share won back and the cause of each selected sweep.
fn selected_sweeps(tab: BrowserTab) -> List<Text> {
  cells = ".tables tbody tr > :is(:nth-child(-n + 3), :nth-child(8), :nth-child(9))"
  tab.texts(css(cells)).chunks(5).map(line => line.join(", "))
}

test "a storm's weak sweeps are put down to it, unless their rows are stubborn anyway" {
  tab = open_tab("/?season=578")
  expect tab.texts(css(".totals dd")).last() == "209 of 663 measured"
  expect listed(tab) == "Stubborn patch 70 Worn brush 71 Dew 43 Can't tell 23 Dust storm 2"
  for row in ["C2", "C3", "C4"] {
    expect tab.count(css(".dot.tone-stubborn[data-tip^='{row}, 11 Sep: Rigel']")) == 1
  }

  tab.click(css(".clue.tone-storm"))
  expect tab.texts(css(".selection-bar .chip")) == ["Cause: Dust storm"]
  expect selected_sweeps(tab)
    == ["C5, 11 Sep, Rigel, 0%, Dust storm", "G4, 11 Sep, Altair, 47%, Dust storm"]
  expect tab.count(css(".dot.lit")) == 2 and tab.count(css(".cell.lit.tone-storm")) == 2
}

test "one storm explains the weak sweeps of its night in different blocks" {
  tab = open_tab("/?season=895")
  expect listed(tab) == "Stubborn patch 68 Dew 117 Worn brush 36 Can't tell 15 Dust storm 4"
  tab.click(css(".clue.tone-storm"))
  expect selected_sweeps(tab).map(line => line.first_bytes(10)).sorted()
    == ["B4, 14 Sep", "B6, 14 Sep", "F5, 14 Sep", "F6, 14 Sep"]
}

test "storms on wet nights aren't listed" {
  expect listed(open_tab("/")) == "Stubborn patch 66 Dew 90 Worn brush 50 Can't tell 27"
}

test "rows that a second robot only swept in a storm aren't a stubborn patch" {
  tab = open_tab("/?season=450")
  expect listed(tab) == "Dew 122 Can't tell 43 Worn brush 59 Stubborn patch 12 Dust storm 10"
  expect clue(tab, "lone-robot", "advice")
    .starts_with("Wet and storm nights aside, only Deneb has been measured on E3–E6,")
}

test "a storm's advice names the nights of the sweeps that it counts, and no others" {
  tab = open_tab("/?season=450")
  expect clue(tab, "storm", "advice") == "On 23 Sep and 11 Oct, new dust hid their work."
  click_bar(tab, "Suhail")
  expect clue(tab, "storm", "advice") == "On 11 Oct, new dust hid their work."
}

// The names, counts and advice that don't lie wholly inside the panel.
fn cut_off(tab: BrowserTab) -> List<Text> {
  (panel, parts) = (tab.bounding_box(css(".clues")), css(".clue > *"))
  texts = tab.texts(parts)
  var outside = List<Text>()
  for at, box in tab.bounding_boxes(parts) {
    is_inside = panel.y <= box.y
      and box.y + box.height <= panel.y + panel.height
      and panel.x <= box.x
      and box.x + box.width <= panel.x + panel.width
    if not is_inside { outside.push(texts[at]) }
  }

  outside
}

test "five causes fit their panel on a laptop" {
  expect cut_off(open_window(1366, 768, address: "/?season={each(895, 450)}")) == []
}

test "six causes and Restored fit their panel on a laptop, and are on the first screen" {
  tab = open_window(1366, 768, address: "/?season=358")
  tab.click("Every sweep")
  expect clues_on(tab) == [
    "Stubborn patch 72 13,829 kWh · 1,245 SAR",
    "Dew 80 5,089 kWh · 458 SAR",
    "Worn brush 50 3,770 kWh · 339 SAR",
    "Can't tell 28 2,170 kWh · 195 SAR",
    "Dust storm 6 529 kWh · 48 SAR",
    "No pattern 1 39 kWh · 4 SAR",
    "Restored 408",
  ]

  expect cut_off(tab) == []
  expect tab.bounding_boxes(css(".clue > *")).all(box => box.y + box.height <= 768.0)
}

// Of all the seasons, 6145 has the most causes with the most to say, and 1140 the longest advice.
test "whatever is pressed, in any wide window, no clue is cut off and no bar moves" {
  set_time_limit(5m)
  tab = open_tab("/?season={each(6145, 1140)}")
  var faults = List<Text>()
  for (width, height) in [(1024, 768), (1232, 700), (1366, 768), (1536, 864), (2560, 1440)] {
    tab.resize(width, height)
    tab.click("All weak recoveries")
    places = bar_places(tab)
    for target in [
      role(:button, "Every sweep"),
      css(".clue.tone-storm"),
      css(".bar .name", text: "Vega"),
      css(".bar .name", text: "5+ hours"),
    ] {
      tab.click(target)
      if not cut_off(tab).is_empty() { faults.push("cut off at {width}") }
      if bar_places(tab) != places { faults.push("moved at {width}") }
    }
  }

  expect faults == []
}
