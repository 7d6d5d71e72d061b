// Presses what's in the panels, and reads back what they say, from the top of the page down.
import test_tabs { BrowserTab, css, wait }
import ../rules/passes { Pass }
import ../words
import ./plain
import ./window { open_window }

// The words after "Showing" in the selection's bar.
pub fn showing(tab: BrowserTab) -> Text { tab.texts(css(".selection-bar strong")).join("") }

// What `showing` should give when a season has just been opened.
pub fn all_weak(seed: Int) -> Text { "{plain.weak(plain.records_of(seed)).size} weak recoveries" }

// The replay starts on 4 Sep, unless it's given a day.
pub fn open_replay(day: Int? = none, width: Int = 1280, height: Int = 800) -> BrowserTab {
  tab = open_window(width, height)
  tab.click("Day by day")
  if day is some(number) { tab.type("Day", "{number}") }
  tab
}

pub fn click_cause(tab: BrowserTab, label: Str) { tab.click(css(".clue strong", text: label)) }

// Each clue's name, count and cost. Only the last, Restored, can be without a cost.
pub fn clues_on(tab: BrowserTab) -> List<Text> {
  tab.texts(css(".clue > :not(.advice)")).chunks(3).map(parts => parts.join(" "))
}

pub fn click_bar(tab: BrowserTab, label: Str) { tab.click(css(".bar .name", text: label)) }

// Where each bar is on the page, however far that has scrolled.
pub fn bar_places(tab: BrowserTab) -> List<(F64, F64)> {
  top = tab.bounding_box(css(".masthead")).y
  tab.bounding_boxes(css(".bar")).map(box => (box.x, (box.y - top).round_to(1)))
}

pub fn click_job(tab: BrowserTab, title: Str) { tab.click(css(".job .name", text: title)) }

pub fn jobs_on(tab: BrowserTab) -> List<Text> { tab.texts(css(".crew .job")) }

pub fn beneath_jobs(tab: BrowserTab) -> List<Text> { tab.texts(css(".crew .line:not(.job)")) }

// These are season 1's, at the usual price.
pub fn expect_first_jobs(tab: BrowserTab) {
  expect jobs_on(tab) == [
    "Wash E3–E6 by hand 12,816 kWh 1,153 SAR",
    "Wait for dry glass 7,002 kWh 630 SAR",
    "Change Rigel's brush 4,943 kWh 445 SAR",
    "Wash D1 by hand 3,934 kWh 354 SAR",
    "Finish interrupted passes 2,223 kWh 200 SAR",
    "Send another robot to H1–H6 2,149 kWh 193 SAR",
  ]

  expect beneath_jobs(tab) == ["Ordinary dust 42,620 kWh 3,836 SAR", "Total 75,687 kWh 6,812 SAR"]
}

pub fn enter_price(tab: BrowserTab, entry: Str) {
  tab.type("SAR per MWh", entry)
  tab.press("enter")
}

// Such as "Row B3".
pub fn history_title(tab: BrowserTab) -> Text { tab.texts(css(".history h2")).join("").cut(',').0 }

// Such as "B3 on 4 Sep, in kWh".
pub fn hours_title(tab: BrowserTab) -> Text { tab.texts(css(".hours h2")).join("") }

// The cells of a line in whichever table is open. The first line is 1.
pub fn table_line(tab: BrowserTab, number: Int) -> List<Text> {
  tab.texts(css(".tables tbody tr:nth-of-type({number}) :is(th, td)"))
}

// The night and the robot of each line in the robot log.
pub fn passes_listed(tab: BrowserTab) -> List<Text> {
  tab.texts(css(".tables tbody tr > :nth-child(-n + 2)")).chunks(2).map(cells => cells.join(" "))
}

// What `passes_listed` should give for a pass.
pub fn listed_as(pass: Pass) -> Text { "{words.date(pass.night)} {pass.robot.label}" }

pub fn search_log(tab: BrowserTab, wanted: Str) -> List<Text> {
  tab.type(css(".tables input[type=search]"), wanted)
  wait(1s)
  passes_listed(tab)
}

pub fn filter_log(tab: BrowserTab, robot: Str) {
  tab.click("Filter by Robot")
  tab.click(css(".tables label", showing: robot))
  tab.press("escape")
}
