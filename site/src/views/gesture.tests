import test_tabs { BrowserTab, css, open_tab, wait }
import ../rules/farm { row_name }
import ../testing/panels { all_weak, click_bar, history_title, hours_title, showing }
import ../testing/plain { Swept }
import ../testing/sweeps { dot_named, dot_of, draw_round, lasso_round, name_of, spot_of, within }
import ../testing/window { click_at, open_touch_screen, open_window }
import ../words

with test_tabs

// Loops by mouse or finger.

test "the weak recoveries are selected at first, and a loop selects just the dots in it" {
  tab = open_tab("/")
  expect showing(tab) == all_weak(1)
  lasso_round(tab, 0, 40)
  expect showing(tab) == "{within(0, 40).size} lassoed sweeps"
  expect tab.count(css(".dot.lit")) == within(0, 40).size
  expect tab.attribute(dot_of(within(0, 40)[0]), "class")?.contains("lit") == true

  tab.click("Every sweep")
  expect showing(tab) == "{plain.measured(plain.records_of(1)).size} sweeps"
  expect tab.count(css(".loop")) == 0
  tab.click("All weak recoveries")
  expect showing(tab) == all_weak(1)
}

test "a second loop replaces the first, or adds to it while Shift is held" {
  tab = open_tab("/")
  lasso_round(tab, 70, 100)
  lasso_round(tab, 0, 20)
  expect showing(tab) == "{within(0, 20).size} lassoed sweeps" and tab.count(css(".loop")) == 1
  tab.key_down("shift")
  lasso_round(tab, 10, 60)
  expect showing(tab) == "{within(0, 60).size} lassoed sweeps" and tab.count(css(".loop")) == 2
}

test "dots light up as a loop is drawn, and Escape abandons it" {
  tab = open_tab("/")
  draw_round(tab, 0, 40)
  expect tab.count(css(".dot.lit")) == within(0, 40).size
  tab.press("escape")
  tab.pointer_up()
  expect showing(tab) == all_weak(1) and tab.count(css(".loop")) == 0
}

test "Escape abandons a loop that Shift is adding" {
  tab = open_tab("/")
  lasso_round(tab, 0, 20)
  tab.key_down("shift")
  draw_round(tab, 70, 100)
  tab.press("escape")
  tab.pointer_up()
  expect showing(tab) == "{within(0, 20).size} lassoed sweeps" and tab.count(css(".loop")) == 1
}

test "Escape abandons a loop whichever other keys are held" {
  tab = open_tab("/")
  var kept = List<Text>()
  for held in ["shift", "ctrl", "alt", "meta", "ctrl+shift"] {
    draw_round(tab, 0, 40)
    tab.press("{held}+escape")
    tab.pointer_up()
    if showing(tab) != all_weak(1) { kept.push(held) }
    tab.click("All weak recoveries")
  }

  expect kept == []
}

test "a touch that's interrupted selects nothing, and the next one works" {
  tab = open_tab("/")
  tab.finger_down(css("#sweeps"), 20.0, 20.0)
  tab.finger_move(css("#sweeps"), 200.0, 100.0)
  expect tab.count(css(".loop")) == 1
  tab.cancel_touch()
  expect showing(tab) == all_weak(1) and tab.count(css(".loop")) == 0
  lasso_round(tab, 0, 40)
  expect showing(tab) == "{within(0, 40).size} lassoed sweeps"
}

test "a second finger doesn't end the first one's loop" {
  tab = open_tab("/")
  tab.finger_down(css("#sweeps"), 20.0, 20.0)
  tab.finger_move(css("#sweeps"), 200.0, 100.0)
  tab.finger_down(css("#sweeps"), 100.0, 200.0, finger: 2)
  tab.finger_up(finger: 2)
  expect tab.count(css(".loop.drawing")) == 1
}

test "a palm that brushes the screen doesn't throw away the loop that's being drawn" {
  tab = open_tab("/")
  draw_round(tab, 0, 40)
  tab.finger_down(css("#sweeps"), 20.0, 20.0)
  tab.cancel_touch()
  tab.pointer_up()
  expect showing(tab) == "{within(0, 40).size} lassoed sweeps"
}

test "nothing that another pointer does changes a loop" {
  set_time_limit(120s)
  tab = open_tab("/")
  var spoiled = List<Text>()
  for slides in [false, true] {
    for is_canceled in [false, true] {
      draw_round(tab, 0, 40)
      tab.finger_down(css("#sweeps"), 20.0, 20.0)
      if slides { tab.finger_move(css("#sweeps"), 200.0, 100.0) }
      if is_canceled { tab.cancel_touch() } else { tab.finger_up() }
      tab.pointer_up()
      if showing(tab) != "{within(0, 40).size} lassoed sweeps" {
        spoiled.push("slides: {slides}, canceled: {is_canceled}")
      }

      tab.click("All weak recoveries")
    }
  }

  expect spoiled == []
}

// Clicks. test/mouse_buttons.py has the other buttons.

test "a click on a dot opens its row, and keeps the selection" {
  tab = open_tab("/")
  before = showing(tab)
  dustiest = plain.measured(plain.records_of(1)).max_by(it => it.before) else panic("no sweeps")
  tab.click(dot_of(dustiest))
  expect history_title(tab) == "Row {row_name(dustiest.row)}" and showing(tab) == before
}

fn day_after(sweep: Swept) -> Text {
  "{row_name(sweep.row)} on {words.date(sweep.night + 1)}, in kWh"
}

// Clicks `aside` pixels to the right of a sweep's dot. Returns the row and the day that the tooltip
// spoke of, and those that were opened.
fn named_and_opened(tab: BrowserTab, sweeps: [Swept], sweep: Swept, aside: F64) -> (Text, Text) {
  (x, y) = spot_of(tab, dot_of(sweep))
  tab.point_at(css("#sweeps"), x + aside, y)

  // The tooltip itself may be hidden, by the scroll back up from the last row that was opened.
  tip = tab.attribute(css(".dot:hover"), "data-tip") else panic("no dot is under the pointer")
  named = sweeps.first_where(it => tip.starts_with("{name_of(it)}:"))
    else panic("no sweep has this tooltip")
  tab.pointer_down()
  tab.pointer_up()
  (day_after(named), hours_title(tab))
}

test "where one dot covers another, a click opens the one on top" {
  sweeps = plain.measured(plain.records_of(1))
  covered = sweeps.first_where(it => sweeps.any(later => {
    later.night > it.night and later.percent() == it.percent() and later.before == it.before + 1
  })) else panic("no dot is covered")

  (named, opened) = named_and_opened(open_tab("/"), sweeps, covered, 0.0)
  expect opened == named
}

test "anywhere on the dots, in either layout, a click opens the sweep that the tooltip names" {
  set_time_limit(3m)
  tab = open_tab("/")
  tab.click(each("By dust", "By night"))
  wait(1s)
  sweeps = plain.measured(plain.records_of(1))
  var clicks = List<(Text, Text)>()
  for at in 0..sweeps.size by 53 {
    clicks.push(named_and_opened(tab, sweeps, sweeps[at], F64(at % 5 - 2)))
  }

  expect clicks.count(((named, opened)) => opened != named) == 0
}

test "a click just beside a dot still opens it" {
  tab = open_tab("/")
  dustiest = plain.measured(plain.records_of(1)).max_by(it => it.before) else panic("no sweeps")
  (x, y) = spot_of(tab, dot_of(dustiest))
  click_at(tab, css("#sweeps"), x + 6.5, y)
  expect hours_title(tab) == day_after(dustiest)
}

// Taps.

fn tap_dot(tab: BrowserTab, name: Str) {
  (x, y) = spot_of(tab, dot_named(name))
  tab.finger_down(css("#sweeps"), x, y)
  tab.finger_up()
  wait(1s)
}

fn loop_low_dots(tab: BrowserTab) {
  box = tab.bounding_box(css("#sweeps"))
  (left, right, top, bottom) = (5.0, box.width - 1.0, box.height * 0.7, box.height - 1.0)
  tab.finger_down(css("#sweeps"), left, top)
  for (x, y) in [(right, top), (right, bottom), (left, bottom)] {
    tab.finger_move(css("#sweeps"), x, y)
  }

  tab.finger_up()
  wait(2s)
}

fn expect_open(tab: BrowserTab, row: Str, day: Str, loss: Str) {
  expect tab.texts(css(".close-up h2"))
    == ["Row {row}, against the clean reference panel", "{row} on {day}, in kWh"]
  expect tab.has_text(css(".reckoning"), "Dust took {loss} ")
}

test "a tap on a dot opens its row and the day after, and nothing else" {
  set_time_limit(3m)
  (width, height, scrolled) = each((1024, 768, 0.0), (1024, 1366, 0.0), (390, 844, 300.0))
  (dot, row, day, loss) =
    each(("E4, 23 Oct", "E4", "24 Oct", "9.62%"), ("C6, 9 Oct", "C6", "10 Oct", "0.14%"))
  tab = open_touch_screen(width, height)
  tab.scroll_by(css("h1"), 0.0, scrolled)
  tap_dot(tab, dot)
  expect_open(tab, row, day, loss)
  expect showing(tab) == "233 weak recoveries" and tab.count(css(".chip")) == 0
}

test "a tap on a dot keeps a finger's loop, and a tap on a job replaces it" {
  set_time_limit(120s)
  tab = open_touch_screen(1024, 1366)
  loop_low_dots(tab)
  caught = showing(tab)
  expect caught.ends_with(" lassoed sweeps") and caught != "0 lassoed sweeps"
  tap_dot(tab, "E4, 15 Oct")
  expect_open(tab, "E4", "16 Oct", "10.47%")
  expect showing(tab) == caught and tab.count(css(".loop")) == 1

  tab.tap(css(".job .name", text: "Wait for dry glass"))
  expect showing(tab) == "90 sweeps for “Wait for dry glass”"
}

fn selection_on(tab: BrowserTab) -> (List<Text>, Int) {
  (tab.texts(css(".selection-bar")), tab.count(css(".loop")))
}

// The spots are on dots, on their edges and just off them. No finger is quite still, so it rolls by
// up to 12 pixels before it lifts.
test "anywhere among the dots, a tap does what a click does, and neither changes the selection" {
  set_time_limit(5m)
  (width, height, layout) = each((390, 844, "By dust"), (1024, 1366, "By night"))
  (by_finger, by_mouse) = (open_touch_screen(width, height), open_window(width, height))
  for tab in [by_finger, by_mouse] {
    tab.click(layout)
    loop_low_dots(tab)
    click_bar(tab, "Rigel")
  }

  selection = selection_on(by_finger)
  expect selection.1 == 1 and selection_on(by_mouse) == selection
  sweeps = plain.measured(plain.records_of(1))
  var opened = Set<Text>()
  for at in 0..sweeps.size by 29 {
    (x, center) = spot_of(by_finger, dot_of(sweeps[at]))
    (y, roll) = (center + F64(at % 13 - 6), F64(at % 4 * 4))
    by_finger.finger_down(css("#sweeps"), x, y)
    by_finger.finger_move(css("#sweeps"), x + roll, y)
    by_finger.finger_up()
    click_at(by_mouse, css("#sweeps"), x, y)
    wait(1s)
    expect hours_title(by_finger) == hours_title(by_mouse)
    expect selection_on(by_finger) == selection and selection_on(by_mouse) == selection
    opened.add(hours_title(by_mouse))
  }

  expect opened.size > 20
}

// Where a click or a tap becomes a loop.

test "a click with a shaky hand isn't a loop" {
  tab = open_tab("/")
  tab.point_at(css("#sweeps"), 5.0, 5.0)
  tab.pointer_down()
  tab.point_at(css("#sweeps"), 8.0, 7.0)
  tab.pointer_up()
  expect showing(tab) == all_weak(1)
}

fn expect_click_or_loop(tab: BrowserTab, is_click: Bool) {
  wait(1s)
  expect (hours_title(tab), showing(tab))
    == if is_click {
      ("E4 on 24 Oct, in kWh", "233 weak recoveries")
    } else {
      ("B3 on 4 Sep, in kWh", "0 lassoed sweeps")
    }
}

test "a mouse that moves 5 pixels has clicked, and one that moves 7 has drawn a loop" {
  set_time_limit(120s)
  (pixels, is_click) = each((5.0, true), (7.0, false))
  tab = open_window(1366, 768)
  (x, y) = spot_of(tab, dot_named("E4, 23 Oct"))
  tab.point_at(css("#sweeps"), x, y)
  tab.pointer_down()
  tab.point_at(css("#sweeps"), x - pixels, y)
  tab.pointer_up()
  expect_click_or_loop(tab, is_click)
}

test "a finger that moves 14 pixels has tapped, and one that moves 20 has drawn a loop" {
  set_time_limit(120s)
  (pixels, is_click) = each((14.0, true), (20.0, false))
  tab = open_touch_screen(1024, 1366)
  (x, y) = spot_of(tab, dot_named("E4, 23 Oct"))
  tab.finger_down(css("#sweeps"), x, y)
  tab.finger_move(css("#sweeps"), x - pixels, y)
  tab.finger_up()
  expect_click_or_loop(tab, is_click)
}

// Loops by keyboard.

// Each step is a key, and how many times it's pressed.
fn press_keys(tab: BrowserTab, steps: [(Str, Int)]) {
  for (key, times) in steps {
    for _ in 0..times { tab.press(key) }
  }
}

test "a loop can be drawn with the keyboard alone" {
  set_time_limit(120s)
  tab = open_tab("/")
  tab.focus("By night")
  tab.press("tab")
  expect tab.is_focused(css("#sweeps"))

  // The pen starts in the middle, and a step is a fiftieth of the plot. This goes round the foot of
  // the whole plot, from just under 25%.
  press_keys(tab, [("down", 11), ("left", 25), ("space", 1), ("right", 50), ("down", 14)])
  press_keys(tab, [("left", 50), ("space", 1)])
  weakest = plain.measured(plain.records_of(1)).count(it => it.percent() < 25)
  expect showing(tab) == "{weakest} lassoed sweeps" and tab.count(css(".loop")) == 1
}

// Has the pen or the pointer go from the middle of the plot by these steps.
fn walk_pen(tab: BrowserTab, steps: [(Str, Int)], adds: Bool) {
  tab.press_in(css("#sweeps"), if adds { "shift+space" } else { "space" })
  press_keys(tab, steps)
  tab.press("enter")
}

fn walk_pointer(tab: BrowserTab, steps: [(Str, Int)], adds: Bool) {
  box = tab.bounding_box(css("#sweeps"))
  var x = 50, y = 50
  tab.point_at(css("#sweeps"), box.width / 2.0, box.height / 2.0)
  if adds { tab.key_down("shift") }
  tab.pointer_down()
  for (key, times) in steps {
    x += 2 * times * (Int(key == "right") - Int(key == "left"))
    y += 2 * times * (Int(key == "down") - Int(key == "up"))
    tab.point_at(css("#sweeps"), F64(x) * box.width / 100.0, F64(y) * box.height / 100.0)
  }

  tab.pointer_up()
  if adds { tab.key_up("shift") }
}

test "the keys select whatever the pointer would by the same path" {
  set_time_limit(3m)
  (choice, adds) = each(("By dust", false), ("By night", true))
  (by_keys, by_pointer) = (open_tab("/"), open_tab("/"))
  paths: List<List<(Str, Int)>> = [
    [("down", 18), ("left", 12), ("up", 6), ("right", 5), ("up", 8), ("right", 7), ("up", 4)],
    [("up", 21), ("right", 9), ("down", 7), ("left", 9), ("down", 14)],
  ]

  for tab in [by_keys, by_pointer] { tab.click(choice) }
  for path in paths {
    walk_pen(by_keys, path, adds)
    walk_pointer(by_pointer, path, adds)
    expect showing(by_keys) == showing(by_pointer) and showing(by_keys) != "0 lassoed sweeps"
    expect by_keys.texts(css(".bar")) == by_pointer.texts(css(".bar"))
    expect by_keys.count(css(".loop")) == by_pointer.count(css(".loop"))
  }
}

test "the pen shows while the keyboard is on the plot, and Escape or Tab abandons its loop" {
  tab = open_tab("/")
  expect not tab.is_visible(css(".pen circle"))
  tab.focus("By night")
  press_keys(tab, [("tab", 1), ("space", 1), ("down", 3), ("right", 3)])
  expect tab.is_visible(css(".pen circle")) and tab.count(css(".loop.drawing")) == 1
  tab.press(each("escape", "tab"))
  expect showing(tab) == all_weak(1) and tab.count(css(".loop")) == 0
}

test "the pen changes nothing if it's lifted where it was put down, or during a pointer's loop" {
  tab = open_tab("/")
  tab.focus(css("#sweeps"))
  press_keys(tab, [("space", 2)])
  expect showing(tab) == all_weak(1)
  draw_round(tab, 0, 40)
  press_keys(tab, [("up", 1), ("space", 1)])
  tab.pointer_up()
  expect showing(tab) == "{within(0, 40).size} lassoed sweeps"
}
