import test_tabs { BrowserTab, css, open_tab }
import ../testing/panels { all_weak, showing }
import ../testing/plain { Swept }
import ../testing/sweeps { dot_of, draw_round, lasso_round, tick_at, within }
import ../testing/window { percent_at }
import ../words

with test_tabs

test "each measured sweep has a dot, where the axes say that it should be" {
  tab = open_tab("/")
  sweeps = plain.measured(plain.records_of(1))
  expect tab.count(css(".dot")) == sweeps.size
  expect tab.count(css(".dot.tone-restored")) == sweeps.count(sweep => sweep.percent() >= 50)

  (bottom, top) = (tick_at(tab, "0%", "y"), tick_at(tab, "100%", "y"))
  (one, ten) = (tick_at(tab, "1%", "x"), tick_at(tab, "10%", "x"))
  for at in 0..sweeps.size by 41 {
    sweep = sweeps[at]
    y = bottom + (top - bottom) * F64(sweep.percent()) / 100.0
    x = one + (ten - one) * (F64(sweep.before) / 100.0).log10()
    expect percent_at(tab, dot_of(sweep), "cy").is_near(y, 0.05)
    expect percent_at(tab, dot_of(sweep), "cx").is_near(x, 0.05)
    tip = tab.attribute(dot_of(sweep), "data-tip") else ""
    expect tip.ends_with("(loss {words.loss(sweep.before)} → {words.loss(sweep.after)})")
  }
}

test "laid out by night, a dot is between the two days that it compares" {
  tab = open_tab("/")
  tab.click("By night")
  sweeps = plain.measured(plain.records_of(1))
  (first, thirtieth) = (tick_at(tab, "1 Sep", "x"), tick_at(tab, "1 Oct", "x"))
  for at in 0..sweeps.size by 41 {
    day = (percent_at(tab, dot_of(sweeps[at]), "cx") - first) / (thirtieth - first) * 30.0
    expect day.floor() == F64(sweeps[at].night)
  }
}

test "the weak recoveries are selected at first, and a loop selects just the dots in it" {
  tab = open_tab("/")
  expect showing(tab) == all_weak(1)
  lasso_round(tab, 0, 40)
  expect showing(tab) == "{within(0, 40).size} lassoed sweeps"
  expect tab.count(css(".dot.lit")) == within(0, 40).size
  expect tab.attribute(dot_of(within(0, 40)[0]), "class")?.contains("lit") == true

  tab.click("Every sweep")
  expect showing(tab) == "{plain.measured(plain.records_of(1)).size} sweeps"
  expect tab.count(css(".loop")) == 0
  tab.click("All weak recoveries")
  expect showing(tab) == all_weak(1)
}

test "a second loop replaces the first, or adds to it while Shift is held" {
  tab = open_tab("/")
  lasso_round(tab, 70, 100)
  lasso_round(tab, 0, 20)
  expect showing(tab) == "{within(0, 20).size} lassoed sweeps" and tab.count(css(".loop")) == 1
  tab.key_down("shift")
  lasso_round(tab, 10, 60)
  expect showing(tab) == "{within(0, 60).size} lassoed sweeps" and tab.count(css(".loop")) == 2
}

test "dots light up as a loop is drawn, and Escape abandons it" {
  tab = open_tab("/")
  draw_round(tab, 0, 40)
  expect tab.count(css(".dot.lit")) == within(0, 40).size
  tab.press("escape")
  tab.pointer_up()
  expect showing(tab) == all_weak(1) and tab.count(css(".loop")) == 0
}

test "Escape abandons a loop that Shift is adding" {
  tab = open_tab("/")
  lasso_round(tab, 0, 20)
  tab.key_down("shift")
  draw_round(tab, 70, 100)
  tab.press("escape")
  tab.pointer_up()
  expect showing(tab) == "{within(0, 20).size} lassoed sweeps" and tab.count(css(".loop")) == 1
}

test "Escape abandons a loop whichever other keys are held" {
  tab = open_tab("/")
  var kept = List<Text>()
  for held in ["shift", "ctrl", "alt", "meta", "ctrl+shift"] {
    draw_round(tab, 0, 40)
    tab.press("{held}+escape")
    tab.pointer_up()
    if showing(tab) != all_weak(1) { kept.push(held) }
    tab.click("All weak recoveries")
  }

  expect kept == []
}

test "a touch that's interrupted selects nothing, and the next one works" {
  tab = open_tab("/")
  tab.finger_down(css("#sweeps"), 20.0, 20.0)
  tab.finger_move(css("#sweeps"), 200.0, 100.0)
  expect tab.count(css(".loop")) == 1
  tab.cancel_touch()
  expect showing(tab) == all_weak(1) and tab.count(css(".loop")) == 0
  lasso_round(tab, 0, 40)
  expect showing(tab) == "{within(0, 40).size} lassoed sweeps"
}

test "a second finger doesn't end the first one's loop" {
  tab = open_tab("/")
  tab.finger_down(css("#sweeps"), 20.0, 20.0)
  tab.finger_move(css("#sweeps"), 200.0, 100.0)
  tab.finger_down(css("#sweeps"), 100.0, 200.0, finger: 2)
  tab.finger_up(finger: 2)
  expect tab.count(css(".loop.drawing")) == 1
}

test "a palm that brushes the screen doesn't throw away the loop that's being drawn" {
  tab = open_tab("/")
  draw_round(tab, 0, 40)
  tab.finger_down(css("#sweeps"), 20.0, 20.0)
  tab.cancel_touch()
  tab.pointer_up()
  expect showing(tab) == "{within(0, 40).size} lassoed sweeps"
}

test "nothing that another pointer does changes a loop" {
  set_time_limit(120s)
  tab = open_tab("/")
  var spoiled = List<Text>()
  for slides in [false, true] {
    for is_canceled in [false, true] {
      draw_round(tab, 0, 40)
      tab.finger_down(css("#sweeps"), 20.0, 20.0)
      if slides { tab.finger_move(css("#sweeps"), 200.0, 100.0) }
      if is_canceled { tab.cancel_touch() } else { tab.finger_up() }
      tab.pointer_up()
      if showing(tab) != "{within(0, 40).size} lassoed sweeps" {
        spoiled.push("slides: {slides}, canceled: {is_canceled}")
      }

      tab.click("All weak recoveries")
    }
  }

  expect spoiled == []
}

test "a click with a shaky hand isn't a loop" {
  tab = open_tab("/")
  tab.point_at(css("#sweeps"), 5.0, 5.0)
  tab.pointer_down()
  tab.point_at(css("#sweeps"), 8.0, 7.0)
  tab.pointer_up()
  expect showing(tab) == all_weak(1)
}

test "a selection outlasts a change of layout, but not a change of season" {
  tab = open_tab("/")
  lasso_round(tab, 0, 40)
  tab.click("By night")
  expect showing(tab) == "{within(0, 40).size} lassoed sweeps" and tab.count(css(".loop")) == 0
  tab.click("Invent another season")
  expect showing(tab) == all_weak(2)
}

test "a loop stays drawn until the dots move, and doesn't come back with them" {
  tab = open_tab("/")
  lasso_round(tab, 0, 40)
  tab.click("By dust")
  expect tab.count(css(".loop")) == 1
  for choice in ["By night", "By dust"] { tab.click(choice) }
  expect tab.count(css(".loop")) == 0 and showing(tab) == "{within(0, 40).size} lassoed sweeps"
  for sweep in within(0, 40) {
    expect tab.attribute(dot_of(sweep), "class")?.contains("lit") == true
  }
}

// Each step is a key, and how many times it's pressed.
fn press_keys(tab: BrowserTab, steps: [(Str, Int)]) {
  for (key, times) in steps {
    for _ in 0..times { tab.press(key) }
  }
}

test "a loop can be drawn with the keyboard alone" {
  set_time_limit(120s)
  tab = open_tab("/")
  tab.focus("By night")
  tab.press("tab")
  expect tab.is_focused(css("#sweeps"))

  // The pen starts in the middle, and a step is a fiftieth of the plot. This goes round the foot of
  // the whole plot, from just under 25%.
  press_keys(tab, [("down", 11), ("left", 25), ("space", 1), ("right", 50), ("down", 14)])
  press_keys(tab, [("left", 50), ("space", 1)])
  weakest = plain.measured(plain.records_of(1)).count(it => it.percent() < 25)
  expect showing(tab) == "{weakest} lassoed sweeps" and tab.count(css(".loop")) == 1
}

// Has the pen or the pointer go from the middle of the plot by these steps.
fn walk_pen(tab: BrowserTab, steps: [(Str, Int)], adds: Bool) {
  tab.press_in(css("#sweeps"), if adds { "shift+space" } else { "space" })
  press_keys(tab, steps)
  tab.press("enter")
}

fn walk_pointer(tab: BrowserTab, steps: [(Str, Int)], adds: Bool) {
  box = tab.bounding_box(css("#sweeps"))
  var x = 50, y = 50
  tab.point_at(css("#sweeps"), box.width / 2.0, box.height / 2.0)
  if adds { tab.key_down("shift") }
  tab.pointer_down()
  for (key, times) in steps {
    x += 2 * times * (Int(key == "right") - Int(key == "left"))
    y += 2 * times * (Int(key == "down") - Int(key == "up"))
    tab.point_at(css("#sweeps"), F64(x) * box.width / 100.0, F64(y) * box.height / 100.0)
  }

  tab.pointer_up()
  if adds { tab.key_up("shift") }
}

test "the keys select whatever the pointer would by the same path" {
  set_time_limit(3m)
  (choice, adds) = each(("By dust", false), ("By night", true))
  (by_keys, by_pointer) = (open_tab("/"), open_tab("/"))
  paths: List<List<(Str, Int)>> = [
    [("down", 18), ("left", 12), ("up", 6), ("right", 5), ("up", 8), ("right", 7), ("up", 4)],
    [("up", 21), ("right", 9), ("down", 7), ("left", 9), ("down", 14)],
  ]

  for tab in [by_keys, by_pointer] { tab.click(choice) }
  for path in paths {
    walk_pen(by_keys, path, adds)
    walk_pointer(by_pointer, path, adds)
    expect showing(by_keys) == showing(by_pointer) and showing(by_keys) != "0 lassoed sweeps"
    expect by_keys.texts(css(".bar")) == by_pointer.texts(css(".bar"))
    expect by_keys.count(css(".loop")) == by_pointer.count(css(".loop"))
  }
}

test "the pen shows while the keyboard is on the plot, and Escape or Tab abandons its loop" {
  tab = open_tab("/")
  expect not tab.is_visible(css(".pen circle"))
  tab.focus("By night")
  press_keys(tab, [("tab", 1), ("space", 1), ("down", 3), ("right", 3)])
  expect tab.is_visible(css(".pen circle")) and tab.count(css(".loop.drawing")) == 1
  tab.press(each("escape", "tab"))
  expect showing(tab) == all_weak(1) and tab.count(css(".loop")) == 0
}

test "the pen changes nothing if it's lifted where it was put down, or during a pointer's loop" {
  tab = open_tab("/")
  tab.focus(css("#sweeps"))
  press_keys(tab, [("space", 2)])
  expect showing(tab) == all_weak(1)
  draw_round(tab, 0, 40)
  press_keys(tab, [("up", 1), ("space", 1)])
  tab.pointer_up()
  expect showing(tab) == "{within(0, 40).size} lassoed sweeps"
}
