import test_tabs { BrowserTab, css, wait }
import ../testing/panels { click_bar, open_replay }
import ../testing/plain

with test_tabs

fn date_shown(tab: BrowserTab) -> Text { tab.texts(css(".controls .date")).join("") }

test "each row shows the day's loss, unless it was limited all day" {
  records = plain.records_of(1)
  day = records.readings[26].find_where(hours => hours[0].is_limited) else panic("it was never off")
  expected = List.filled_by(48, row => match plain.loss_on(records, row, day) {
    some(loss) => plain.as_percent(loss)
    none => "limited"
  })

  tab = open_replay(day: day)
  expect tab.texts(css(".strip .figure")) == expected
  expect tab.attribute("Row E3", "data-tip") == "E3: too limited to measure"
  expect tab.attribute("Row A1", "data-tip") == "A1: {expected[0]} lost to dust"
}

test "an interrupted pass shows where it stalled, and the log credits only the rows before that" {
  records = plain.records_of(1)
  pass = records.passes.first_where(it => it.stop?.rows_finished == 4) else panic("no such pass")
  tab = open_replay(day: pass.night + 1)
  (finished, stalled) = (words.rows(pass.route[..4]), row_name(pass.route[4]))
  expect tab.has_text(
    css(".night-log"),
    "{pass.robot.label} swept {finished} and stopped on {stalled}",
  )
  expect tab.count(css("[aria-label='Row {stalled}'] .stalled")) == 1
  expect tab.count(css("[aria-label='Row {row_name(pass.route[3])}'] .sweeper:not(.stalled)")) == 1
  expect tab.count(css("[aria-label='Row {row_name(pass.route[5])}'] .sweeper")) == 0
}

test "the log names a completed pass's rows, and none for a pass that stopped on its first" {
  log = plain.records_of(1).passes
  stalled = log.first_where(it => it.stop?.rows_finished == 0) else panic("no such pass")
  completed =
    log.first_where(it => it.night == stalled.night and it.stop is none) else panic("no such pass")
  tab = open_replay(day: stalled.night + 1)
  deeds = tab.texts(css(".night-log")).join("").cut(':').1 else ""
  expect deeds.replace(".", "").split(';').list().map(deed => "{deed.trim()}").sorted()
    == [
      "{stalled.robot.label} finished nothing and stopped on {row_name(stalled.route[0])}",
      "{completed.robot.label} swept {words.rows(completed.route)}",
    ].sorted()
}

test "the first day has no night before it" {
  expect open_replay(day: 0).is_visible("No robots were out the night before.")
}

test "the replay plays a day a second, stops at the end, and then starts over" {
  tab = open_replay(day: 57)
  tab.click("Play")
  wait(1100ms)
  expect date_shown(tab) == "29 Oct"
  wait(3s)
  expect date_shown(tab) == "30 Oct"
  tab.click("Play")
  tab.click("Pause")
  wait(3s)
  expect date_shown(tab) == "1 Sep"
}

test "a new selection stops the replay, and shows itself on the plan" {
  tab = open_replay(day: 10)
  tab.click("Play")
  click_bar(tab, "Rigel")
  wait(3s)
  expect tab.is_visible("Where they are")
  tab.click("Day by day")
  expect date_shown(tab) == "11 Sep" and tab.is_visible("Play")
}

test "the log gives the dew of the night before" {
  dew = plain.records_of(1).dew_hours
  night = List.filled_by(58, i => i).first_where(i => dew[i] >= 3 and dew[i + 1] == 0)
    else panic("no wet night is followed by a dry one")
  expect open_replay(day: night + 1).has_text(css(".night-log"), "with {dew[night]} hours of dew:")
}

test "the log has words for no dew, and for one hour of it" {
  tab = open_replay(day: 4)
  expect date_shown(tab) == "5 Sep"
  expect tab.is_visible("The night before, with no dew: Rigel swept D1–D6; Vega swept H1–H6.")
  tab.type("Day", "5")
  expect date_shown(tab) == "6 Sep"
  expect tab.is_visible(
    "The night before, with 1 hour of dew: Mizar swept A1–A6; Rigel swept E1–E6."
  )
}

test "a row looks as dusty as it is" {
  tab = open_replay(day: 40)
  for row in [Row(0), Row(26)] {
    loss = plain.loss_on(plain.records_of(1), row, 40) else panic("it wasn't measured")
    opacity = min(1.0, F64(loss) / 800.0).round_to(2)
    style = tab.attribute(css("[aria-label='Row {row_name(row)}'] .dust"), "style") else ""
    expect style.replace(" ", "").contains("opacity:{opacity};")
  }
}
