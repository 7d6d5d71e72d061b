import test_tabs { BrowserTab, css, open_tab }
import ../rules/farm { Robot }
import ../testing/panels { click_bar, showing }
import ../testing/plain { Swept }
import ../testing/sweeps { lasso_round, within }

with test_tabs

fn line(label: Str, selected: [Swept], all: [Swept], belongs: fn(Swept) -> Bool) -> Text {
  "{label} {selected.count(it => belongs(it))} of {all.count(it => belongs(it))}"
}

fn robot_lines(selected: [Swept], all: [Swept]) -> List<Text> {
  Robot.all.map(robot => line(robot.label, selected, all, it => it.robot == robot))
}

fn brush_lines(selected: [Swept], all: [Swept]) -> List<Text> {
  [0, 15, 30, 45].map(from => {
    line("{from}–{from + 14} nights", selected, all, it => from <= it.age < from + 15)
  }) + [line("60+ nights", selected, all, it => it.age >= 60)]
}

fn dew_lines(selected: [Swept], all: [Swept]) -> List<Text> {
  [
    line("No dew", selected, all, it => it.dew == 0),
    line("1–2 hours", selected, all, it => it.dew is 1 | 2),
    line("3–4 hours", selected, all, it => it.dew is 3 | 4),
    line("5+ hours", selected, all, it => it.dew >= 5),
  ]
}

fn expect_charts(tab: BrowserTab, selected: [Swept], all: [Swept]) {
  expect tab.texts(css(".chart-robot .bar")) == robot_lines(selected, all)
  expect tab.texts(css(".chart-brush .bar")) == brush_lines(selected, all)
  expect tab.texts(css(".chart-dew .bar")) == dew_lines(selected, all)
}

test "the charts count the weak recoveries at first, and then what's lassoed" {
  tab = open_tab("/")
  records = plain.records_of(1)
  expect_charts(tab, plain.weak(records), plain.measured(records))
  lasso_round(tab, 0, 40)
  expect_charts(tab, within(0, 40), plain.measured(records))
}

test "a bar is as long as its share" {
  tab = open_tab("/")
  dry = plain.measured(plain.records_of(1)).filter(it => it.dew == 0)
  track = ".chart-dew .bar:first-child .stack-bar"
  filled = tab.bounding_boxes(css("{track} > span")).sum(box => box.width)
  share = F64(dry.count(it => it.percent() < 50)) / F64(dry.size)
  expect (filled / tab.bounding_box(css(track)).width).is_near(share, 0.005)
}

test "pressing a robot's bar narrows the other charts, until its chip is removed" {
  tab = open_tab("/")
  records = plain.records_of(1)
  (weak, all) = (plain.weak(records), plain.measured(records))
  (own_weak, own) = (weak.filter(it => it.robot == :rigel), all.filter(it => it.robot == :rigel))
  click_bar(tab, "Rigel")
  expect showing(tab) == "{own_weak.size} weak recoveries"
  expect tab.texts(css(".chart-robot .bar")) == robot_lines(weak, all)
  expect tab.texts(css(".chart-brush .bar")) == brush_lines(own_weak, own)
  tab.click("Remove filter Robot: Rigel")
  expect_charts(tab, weak, all)
}

test "a robot, a brush age and dew narrow the selection together, and each has its chip" {
  tab = open_tab("/")
  for label in ["Rigel", "60+ nights", "45–59 nights", "No dew"] { click_bar(tab, label) }
  left = plain.weak(plain.records_of(1))
    .count(it => it.robot == :rigel and 45 <= it.age < 60 and it.dew == 0)
  expect showing(tab) == "{left} weak recoveries"
  expect tab.texts(css(".selection-bar .chip"))
    == ["Robot: Rigel", "Brush: 45–59 nights", "Dew: No dew"]
}

test "a bar with no sweeps says 0 of 0, and can't be pressed" {
  tab = open_tab("/")
  click_bar(tab, "Altair")
  expect tab.texts(css(".chart-brush .bar:enabled"))
    == ["0–14 nights 28 of 78", "15–29 nights 29 of 65"]
  expect tab.texts(css(".chart-brush .bar:disabled"))
    == ["30–44 nights", "45–59 nights", "60+ nights"].map(age => "{age} 0 of 0")

  tab.click("All weak recoveries")
  click_bar(tab, "60+ nights")
  expect tab.texts(css(".chart-robot .bar:enabled")) == ["Rigel 27 of 27"]
  expect tab.texts(css(".chart-robot .bar:disabled"))
    == ["Altair", "Deneb", "Mizar", "Suhail", "Vega"].map(robot => "{robot} 0 of 0")
}

test "a fresh loop isn't hidden by an earlier filter" {
  tab = open_tab("/")
  click_bar(tab, "Vega")
  expect tab.count(css(".selection-bar .chip")) == 1
  lasso_round(tab, 0, 40)
  expect showing(tab) == "{within(0, 40).size} lassoed sweeps"
  expect tab.count(css(".selection-bar .chip")) == 0
}
