import test_tabs { BrowserTab, css, role, wait }
import ../testing/panels { hours_title, open_replay }

with test_tabs

// All the panels are in view, since a scroll would hide a tooltip whether or not it was right.
const whole_page = 2200

fn rest_on(tab: BrowserTab, target: Str, by_keyboard: Bool) {
  if by_keyboard {
    tab.press("tab")
    tab.focus(target)
  } else {
    tab.hover(target)
  }
}

fn tips(tab: BrowserTab) -> List<Text> { tab.texts(role(:tooltip)) }

fn expect_if_open(tab: BrowserTab, tip: Str) {
  expect tips(tab).filter(shown => shown != tip) == []
}

test "while the replay plays, a row's tooltip has that day's loss, or is closed" {
  set_time_limit(120s)
  tab = open_replay(width: 1366, height: whole_page)
  tab.click("Play")
  rest_on(tab, "Row A1", each(false, true))
  wait(500ms)
  expect tips(tab) == ["A1: 1.14% lost to dust"]
  for (day, loss) in [("5 Sep", "1.79%"), ("6 Sep", "0.27%")] {
    wait(1s)
    expect tab.texts(css(".date")) == [day]
    expect tab.texts(css("[aria-label='Row A1'] .figure")) == [loss]
    expect_if_open(tab, "A1: {loss} lost to dust")
  }

  tab.click("Pause")
  tab.hover("Row A1")
  wait(500ms)
  expect tips(tab) == ["A1: 0.27% lost to dust"]
}

test "while the replay plays, an hour's tooltip has that day's output, or is closed" {
  tab = open_replay(width: 1366, height: whole_page)
  tab.click("Play")
  tab.hover(css(".hour[data-tip^='12:00']"))
  wait(500ms)
  expect tips(tab) == ["12:00: made 93.6 kWh of 177.1 kWh, while limited"]
  wait(1s)
  expect hours_title(tab) == "B3 on 5 Sep, in kWh"
  expect_if_open(tab, "12:00: made 173.5 kWh of 175.7 kWh")
}

fn expect_agreement(tab: BrowserTab) {
  pointed_at = css("[data-tip]:is(:hover, :focus)")
  for tip in tips(tab) { expect tab.attribute(pointed_at, "data-tip") == tip }
}

// A press hides a tooltip, and the clock and Back are what change the page without one.
test "whatever it points at and however the page changes, a tooltip agrees or is closed" {
  set_time_limit(5m)
  (target, by_keyboard) = each(
    ("[aria-label='Row E3']", false),
    ("[aria-label='Row H6']", true),
    (".hour:nth-of-type(4)", false),
    (".hour:first-of-type", true),
    (".mark:nth-child(2 of .mark) text", false),
    (".robot-altair .shared-row:first-of-type", true),
    (".dot:last-of-type", false),
  )

  tab = open_replay(width: 1366, height: whole_page)
  tab.click("Invent another season")
  tab.click("Day by day")

  // The day turns a second after Play, so that's once the tooltip is open, and then during its
  // delay.
  for lead in [500ms, 60ms] {
    tab.click("Play")
    wait(1s - lead)
    rest_on(tab, css(target), by_keyboard)
    for _ in 0..12 {
      wait(50ms)
      expect_agreement(tab)
    }

    tab.click("Pause")
  }

  tab.hover(css("h1"))
  rest_on(tab, css(target), by_keyboard)
  wait(500ms)
  expect tips(tab).size == 1
  tab.back()
  for _ in 0..6 {
    expect_agreement(tab)
    wait(50ms)
  }
}

test "a tooltip that's still right stays open while the replay plays" {
  tab = open_replay(width: 1366, height: whole_page)
  tab.click("Play")
  tab.hover(css(".reference"))
  wait(2500ms)
  expect tab.texts(css(".date")) == ["6 Sep"] and tips(tab).size == 1
}
