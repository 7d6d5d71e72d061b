import test_tabs { BrowserTab, css, open_tab }
import ../testing/panels { hours_title }
import ../testing/plain
import ../testing/window { click_at, percent_at }

with test_tabs

fn open_day(tab: BrowserTab, day: Int) {
  box = tab.bounding_box(css("#row-output"))
  click_at(tab, css("#row-output"), box.width * (F64(day) + 0.5) / 60.0, box.height / 2.0)
}

fn reckoned(tab: BrowserTab) -> Text { tab.texts(css(".reckoning")).join("") }

test "a limited noon is hatched, and the day's dust comes from its other hours" {
  tab = open_tab("/")
  tab.click("Row E3")
  records = plain.records_of(1)
  days = records.readings[26]
  day = days.find_last_where(it => it[6].is_limited and not it[0].is_limited) else panic("no limit")
  open_day(tab, day)

  limited = days[day].filter(hour => hour.is_limited)
  missing = F64(limited.sum(hour => 360 * Int(hour.reference) - hour.output)) / 1000.0
  loss = plain.as_percent(plain.loss_on(records, 26, day) else 0)
  expect hours_title(tab) == "E3 on {words.date(day)}, in kWh"
  expect reckoned(tab)
    == "Dust took {loss} over {12 - limited.size} hours. "
      + "The {missing.to_fixed(1)} kWh missing from {limited.size} limited hours isn't counted."
  expect tab.count(css(".hour.limited")) == limited.size

  per_kwh = (100.0 - percent_at(tab, css("#hourly .tick.y", text: "100"), "y")) / 100.0
  for at, hour in days[day] {
    made = percent_at(tab, css(".hour:nth-of-type({at + 1}) .made"), "height")
    clean = percent_at(tab, css(".hour:nth-of-type({at + 1}) .clean"), "height")
    expect made.is_near(per_kwh * F64(hour.output) / 1000.0, 0.05)
    expect clean.is_near(per_kwh * F64(hour.reference) * 0.36, 0.05)

    bar = ".hour:nth-of-type({at + 1})"
    (output, possible) = (F64(hour.output) / 1000.0, F64(360 * Int(hour.reference)) / 1000.0)
    note = if hour.is_limited { ", while limited" } else { "" }
    expect tab.count(css("{bar}.limited")) == Int(hour.is_limited)
    expect tab.attribute(css(bar), "data-tip")
      == "{(6 + at).zero_pad(2)}:00: made {output.to_fixed(1)} kWh of {possible.to_fixed(1)} kWh{note}"
  }
}

test "a day with no limit counts all of its hours" {
  tab = open_tab("/")
  tab.click("Row E3")
  records = plain.records_of(1)
  day = records.readings[26].find_where(it => not it.any(hour => hour.is_limited))
    else panic("always limited")
  open_day(tab, day)
  loss = plain.as_percent(plain.loss_on(records, 26, day) else 0)
  expect reckoned(tab) == "Dust took {loss} over 12 hours. No hours were limited."
  expect tab.count(css(".hour.limited")) == 0
}

test "a day when the row was switched off reports no dust" {
  tab = open_tab("/")
  tab.click("Row E3")
  days = plain.records_of(1).readings[26]
  open_day(tab, days.find_where(day => day[0].is_limited) else panic("it was never off"))
  expect reckoned(tab) == "With 12 limited hours, there's too little left to measure dust."
}

test "the buttons and the arrow keys stop at the ends of the season" {
  tab = open_tab("/")
  tab.click("Row A1")
  open_day(tab, 1)
  tab.click("Previous day")
  tab.press_in(css("#row-output"), "left")
  expect hours_title(tab) == "A1 on 1 Sep, in kWh" and tab.is_disabled("Previous day")
  open_day(tab, 58)
  tab.press_in(css("#row-output"), "right")
  tab.press_in(css("#row-output"), "right")
  expect hours_title(tab) == "A1 on 30 Oct, in kWh" and tab.is_disabled("Next day")
}
