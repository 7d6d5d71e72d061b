import test_tabs { css, open_tab }
import ../testing/panels { all_weak, showing }
import ../testing/plain
import ../testing/sweeps { dot_of, lasso_round, tick_at, within }
import ../testing/window { percent_at }

with test_tabs

test "each measured sweep has a dot, where the axes say that it should be" {
  tab = open_tab("/")
  sweeps = plain.measured(plain.records_of(1))
  expect tab.count(css(".dot")) == sweeps.size
  expect tab.count(css(".dot.tone-restored")) == sweeps.count(sweep => sweep.percent() >= 50)

  (bottom, top) = (tick_at(tab, "0%", "y"), tick_at(tab, "100%", "y"))
  (one, ten) = (tick_at(tab, "1%", "x"), tick_at(tab, "10%", "x"))
  for at in 0..sweeps.size by 41 {
    sweep = sweeps[at]
    y = bottom + (top - bottom) * F64(sweep.percent()) / 100.0
    x = one + (ten - one) * (F64(sweep.before) / 100.0).log10()
    expect percent_at(tab, dot_of(sweep), "cy").is_near(y, 0.05)
    expect percent_at(tab, dot_of(sweep), "cx").is_near(x, 0.05)
    tip = tab.attribute(dot_of(sweep), "data-tip") else ""
    expect tip.ends_with("(loss {words.loss(sweep.before)} → {words.loss(sweep.after)})")
  }
}

test "laid out by night, a dot is between the two days that it compares" {
  tab = open_tab("/")
  tab.click("By night")
  sweeps = plain.measured(plain.records_of(1))
  (first, thirtieth) = (tick_at(tab, "1 Sep", "x"), tick_at(tab, "1 Oct", "x"))
  for at in 0..sweeps.size by 41 {
    day = (percent_at(tab, dot_of(sweeps[at]), "cx") - first) / (thirtieth - first) * 30.0
    expect day.floor() == F64(sweeps[at].night)
  }
}

test "a selection outlasts a change of layout, but not a change of season" {
  tab = open_tab("/")
  lasso_round(tab, 0, 40)
  tab.click("By night")
  expect showing(tab) == "{within(0, 40).size} lassoed sweeps" and tab.count(css(".loop")) == 0
  tab.click("Invent another season")
  expect showing(tab) == all_weak(2)
}

test "a loop stays drawn until the dots move, and doesn't come back with them" {
  tab = open_tab("/")
  lasso_round(tab, 0, 40)
  tab.click("By dust")
  expect tab.count(css(".loop")) == 1
  for choice in ["By night", "By dust"] { tab.click(choice) }
  expect tab.count(css(".loop")) == 0 and showing(tab) == "{within(0, 40).size} lassoed sweeps"
  for sweep in within(0, 40) {
    expect tab.attribute(dot_of(sweep), "class")?.contains("lit") == true
  }
}
