import test_tabs { BrowserTab, css, wait }
import ../testing/panels { click_bar, hours_title, showing }
import ../testing/plain
import ../testing/sweeps { dot_named, dot_of, spot_of }
import ../testing/window { click_at, open_touch_screen, open_window }

with test_tabs

fn tap_dot(tab: BrowserTab, name: Str) {
  (x, y) = spot_of(tab, dot_named(name))
  tab.finger_down(css("#sweeps"), x, y)
  tab.finger_up()
  wait(1s)
}

fn loop_low_dots(tab: BrowserTab) {
  box = tab.bounding_box(css("#sweeps"))
  (left, right, top, bottom) = (5.0, box.width - 1.0, box.height * 0.7, box.height - 1.0)
  tab.finger_down(css("#sweeps"), left, top)
  for (x, y) in [(right, top), (right, bottom), (left, bottom)] {
    tab.finger_move(css("#sweeps"), x, y)
  }

  tab.finger_up()
  wait(2s)
}

fn expect_open(tab: BrowserTab, row: Str, day: Str, loss: Str) {
  expect tab.texts(css(".close-up h2"))
    == ["Row {row}, against the clean reference panel", "{row} on {day}, in kWh"]
  expect tab.has_text(css(".reckoning"), "Dust took {loss} ")
}

test "a tap on a dot opens its row and the day after, and nothing else" {
  set_time_limit(3m)
  (width, height, scrolled) = each((1024, 768, 0.0), (1024, 1366, 0.0), (390, 844, 300.0))
  (dot, row, day, loss) =
    each(("E4, 23 Oct", "E4", "24 Oct", "9.62%"), ("C6, 9 Oct", "C6", "10 Oct", "0.14%"))
  tab = open_touch_screen(width, height)
  tab.scroll_by(css("h1"), 0.0, scrolled)
  tap_dot(tab, dot)
  expect_open(tab, row, day, loss)
  expect showing(tab) == "233 weak recoveries" and tab.count(css(".chip")) == 0
}

test "a tap on a dot keeps a finger's loop, and the next tap works as usual" {
  set_time_limit(120s)
  tab = open_touch_screen(1024, 1366)
  loop_low_dots(tab)
  caught = showing(tab)
  expect caught.ends_with(" lassoed sweeps") and caught != "0 lassoed sweeps"
  tap_dot(tab, "E4, 15 Oct")
  expect_open(tab, "E4", "16 Oct", "10.47%")
  expect showing(tab) == caught and tab.count(css(".loop")) == 1

  tab.tap(css(".job .name", text: "Wait for dry glass"))
  expect showing(tab) == "90 sweeps for “Wait for dry glass”"
}

fn selection_on(tab: BrowserTab) -> (List<Text>, Int) {
  (tab.texts(css(".selection-bar")), tab.count(css(".loop")))
}

// The spots are on dots, on their edges and just off them. No finger is quite still, so it rolls by
// up to 12 pixels before it lifts.
test "anywhere among the dots, a tap does what a click does, and neither changes the selection" {
  set_time_limit(5m)
  (width, height, layout) = each((390, 844, "By dust"), (1024, 1366, "By night"))
  (by_finger, by_mouse) = (open_touch_screen(width, height), open_window(width, height))
  for tab in [by_finger, by_mouse] {
    tab.click(layout)
    loop_low_dots(tab)
    click_bar(tab, "Rigel")
  }

  selection = selection_on(by_finger)
  expect selection.1 == 1 and selection_on(by_mouse) == selection
  sweeps = plain.measured(plain.records_of(1))
  var opened = Set<Text>()
  for at in 0..sweeps.size by 29 {
    (x, center) = spot_of(by_finger, dot_of(sweeps[at]))
    (y, roll) = (center + F64(at % 13 - 6), F64(at % 4 * 4))
    by_finger.finger_down(css("#sweeps"), x, y)
    by_finger.finger_move(css("#sweeps"), x + roll, y)
    by_finger.finger_up()
    click_at(by_mouse, css("#sweeps"), x, y)
    wait(1s)
    expect hours_title(by_finger) == hours_title(by_mouse)
    expect selection_on(by_finger) == selection and selection_on(by_mouse) == selection
    opened.add(hours_title(by_mouse))
  }

  expect opened.size > 20
}

fn expect_click_or_loop(tab: BrowserTab, is_click: Bool) {
  wait(1s)
  expect (hours_title(tab), showing(tab))
    == if is_click {
      ("E4 on 24 Oct, in kWh", "233 weak recoveries")
    } else {
      ("B3 on 4 Sep, in kWh", "0 lassoed sweeps")
    }
}

test "a mouse that moves 5 pixels has clicked, and one that moves 7 has drawn a loop" {
  set_time_limit(120s)
  (pixels, is_click) = each((5.0, true), (7.0, false))
  tab = open_window(1366, 768)
  (x, y) = spot_of(tab, dot_named("E4, 23 Oct"))
  tab.point_at(css("#sweeps"), x, y)
  tab.pointer_down()
  tab.point_at(css("#sweeps"), x - pixels, y)
  tab.pointer_up()
  expect_click_or_loop(tab, is_click)
}

test "a finger that moves 14 pixels has tapped, and one that moves 20 has drawn a loop" {
  set_time_limit(120s)
  (pixels, is_click) = each((14.0, true), (20.0, false))
  tab = open_touch_screen(1024, 1366)
  (x, y) = spot_of(tab, dot_named("E4, 23 Oct"))
  tab.finger_down(css("#sweeps"), x, y)
  tab.finger_move(css("#sweeps"), x - pixels, y)
  tab.finger_up()
  expect_click_or_loop(tab, is_click)
}
