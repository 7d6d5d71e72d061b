import test_tabs { BrowserTab, css, open_tab }
import ../plain { Swept }

with test_tabs

// The dot for a sweep, found by how its tooltip begins.
pub fn dot_of(sweep: Swept) -> Text {
  css(
    ".dot[data-tip^='{row_name(sweep.row)}, {words.date(sweep.night)}: {sweep.robot.label} won back {sweep.percent()}%']"
  )
}

pub fn percent_at(tab: BrowserTab, target: Str, attribute: Str) -> F64 {
  text = tab.attribute(target, attribute) else panic("{target} has no {attribute}")
  text.strip_suffix("%")?.to_float() else panic("{text} isn't a percent")
}

fn tick_at(tab: BrowserTab, label: Str, axis: Str) -> F64 {
  percent_at(tab, css("#sweeps .tick.{axis}", text: label), axis)
}

test "each measured sweep has a dot, where the axes say that it should be" {
  tab = open_tab("/")
  sweeps = plain.measured(plain.records_of(1))
  expect tab.count(css(".dot")) == sweeps.size
  expect tab.count(css(".dot.tone-restored")) == sweeps.count(sweep => sweep.percent() >= 50)

  (bottom, top) = (tick_at(tab, "0%", "y"), tick_at(tab, "100%", "y"))
  (one, ten) = (tick_at(tab, "1%", "x"), tick_at(tab, "10%", "x"))
  for at in 0..sweeps.size by 41 {
    sweep = sweeps[at]
    y = bottom + (top - bottom) * F64(sweep.percent()) / 100.0
    x = one + (ten - one) * (F64(sweep.before) / 100.0).log10()
    expect percent_at(tab, dot_of(sweep), "cy").is_near(y, 0.05)
    expect percent_at(tab, dot_of(sweep), "cx").is_near(x, 0.05)
  }
}

test "laid out by night, a dot is between the two days that it compares" {
  tab = open_tab("/")
  tab.click("By night")
  sweeps = plain.measured(plain.records_of(1))
  (first, thirtieth) = (tick_at(tab, "1 Sep", "x"), tick_at(tab, "1 Oct", "x"))
  for at in 0..sweeps.size by 41 {
    day = (percent_at(tab, dot_of(sweeps[at]), "cx") - first) / (thirtieth - first) * 30.0
    expect day.floor() == F64(sweeps[at].night)
  }
}
