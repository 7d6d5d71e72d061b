import test_tabs { BrowserTab, css, role, wait }
import ./testing/panels { click_bar, click_cause, click_job, showing }
import ./testing/window { is_in_view, open_window }

with test_tabs

// A scroll may stop a pixel short. On a phone the robot log is taller than the window, so it's
// enough that it begins in view.
fn expect_focus_in_view(tab: BrowserTab, height: Int) {
  box = tab.bounding_box(css(":focus"))
  overhang = if box.height > F64(height) { box.height + 1.0 } else { 1.0 }
  expect is_in_view(tab, ":focus", height, overhang: overhang)
}

// The focus is in the panel and in view, and so it is after a Tab.
fn expect_focus_in(tab: BrowserTab, panel: Str, height: Int) {
  for _ in 0..2 {
    expect tab.count(css("{panel}:focus-within")) == 1
    expect_focus_in_view(tab, height)
    tab.press("tab")
  }
}

test "Enter on a row takes the focus to its chart, and Tab goes on from there" {
  tab = open_window(1366, 768)
  tab.press_in("Row A1", "enter")
  expect tab.has_text(css(".history h2"), "Row A1,")
  expect_focus_in(tab, ".history", 768)
  expect is_in_view(tab, "#row-output", 768)
}

test "Enter on a job takes the focus to the plan, or to the robot log" {
  set_time_limit(120s)
  (job, panel) = each(("Wash E3–E6 by hand", ".plan"), ("Finish interrupted passes", ".tables"))
  tab = open_window(1366, 768)
  tab.press_in(css(".job", showing: job), "enter")
  expect_focus_in(tab, panel, 768)
}

// This finds the buttons by Tab, so it also presses any that's added later.
test "whichever button a key presses, the focus is in view afterward" {
  set_time_limit(10m)
  (width, height, key) = each((1366, 768, "enter"), (390, 844, "space"))
  tab = open_window(width, height)
  var journeys = 0
  tab.focus("By dust")
  while tab.count(css(".tables:focus-within")) == 0 {
    // The rows are all alike, so a block's first one stands for the rest.
    if tab.count(css("button:focus:not(.strip + .strip)")) == 1 {
      name = tab.name_of(css(":focus"))
      tab.press(key)
      expect_focus_in_view(tab, height)
      if tab.count(css(":is(h2, [role=tab]):focus")) == 1 {
        journeys += 1
        tab.focus(role(:button, name))
      }
    }

    tab.press("tab")
  }

  // Those are the eight blocks and the six jobs.
  expect journeys == 14
}

test "a sweep in the table takes the focus up to its row's chart" {
  set_time_limit(120s)
  (width, height) = each((1366, 768), (390, 844), (844, 390))
  tab = open_window(width, height)
  tab.press_in("Open E4 after 15 Oct", "enter")
  expect_focus_in(tab, ".history", height)
}

fn walk_up_to_bar(tab: BrowserTab, start: Str, height: Int) {
  tab.focus(start)
  while tab.count(css(".selection-bar :focus")) == 0 {
    expect_focus_in_view(tab, height)
    tab.press("shift+tab")
  }
}

test "on the way up by Shift+Tab, no control is behind the bar" {
  set_time_limit(5m)
  (width, height) = each((1366, 768), (1024, 768), (390, 844))
  walk_up_to_bar(open_window(width, height), "Next page", height)
}

fn filter_four_ways(tab: BrowserTab) {
  for label in ["Rigel", "60+ nights", "No dew"] { click_bar(tab, label) }
  click_cause(tab, "Worn brush")
}

test "on a phone with four filters, an opened row's heading is below the bar" {
  tab = open_window(390, 844)
  filter_four_ways(tab)
  tab.click("Row B3")
  expect showing(tab) == "6 weak recoveries" and tab.count(css(".chip")) == 4
  expect tab.texts(css(".history h2")) == ["Row B3, against the clean reference panel"]
  expect tab.bounding_box(css(".selection-bar")).y == 0.0
  expect is_in_view(tab, ".history h2", 844)
}

// The selection is made on a wide window, so the bar gains its lines as the window narrows.
test "however many lines the bar has, it covers nothing that the page goes to" {
  set_time_limit(10m)
  (width, height) = each((320, 640), (600, 700))
  tab = open_window(1366, 768)
  click_job(tab, "Change Rigel's brush")
  filter_four_ways(tab)
  tab.resize(width, height)
  walk_up_to_bar(tab, css(".tables tr:first-child .link"), height)

  // The last of these also changes the bar as it goes.
  for (button, panel) in [
    (".tables tr:first-child .link", ".history"),
    (".block-0 .strip:first-child", ".history"),
    (".job.tone-interrupted", ".tables"),
    (".job.tone-lone-robot", ".plan"),
  ] {
    tab.press_in(css(button), "enter")
    expect_focus_in(tab, panel, height)
  }
}

test "a bar that grows as a key is pressed doesn't cover the focus" {
  set_time_limit(120s)
  tab = open_window(390, 844)
  for button in [
    ".chart-robot .bar:nth-child(4)",
    ".chart-brush .bar:last-child",
    ".job:nth-child(6)",
  ] {
    tab.press_in(css(button), "shift")

    // This brings the button right up to the bar.
    (box, bar) = (tab.bounding_box(css(button)), tab.bounding_box(css(".selection-bar")))
    tab.scroll_by(css(button), 0.0, box.y - bar.height - 1.0)
    tab.press("enter")
    wait(100ms)
    expect_focus_in_view(tab, 844)
  }
}

test "the page stays where it is as the focus goes through the bar's own buttons" {
  tab = open_window(390, 844)
  filter_four_ways(tab)
  tab.click("Row B3")
  place = tab.bounding_box(css(".history"))
  tab.focus("Every sweep")
  for _ in 0..5 { tab.press("shift+tab") }
  expect tab.is_focused("Remove filter Robot: Rigel") and tab.bounding_box(css(".history")) == place
}
