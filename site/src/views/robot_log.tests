import test_tabs { BrowserTab, css, open_tab, role, wait }
import ../rules/season { Season }
import ../testing/panels {
  click_bar, click_job, enter_price, filter_log, listed_as, passes_listed, search_log, table_line,
}
import ../testing/plain

with test_tabs

test "the log credits an interrupted pass with only the rows that it finished" {
  tab = open_tab("/")
  tab.click(role(:tab, "Robot log"))
  tab.type(css(".tables input[type=search]"), "interrupted")
  wait(1s)
  records = plain.records_of(1)
  stopped = records.passes.filter(pass => pass.stop is not none)
  expect tab.count(css(".tables .badge")) == stopped.size
  for at, pass in stopped {
    stop = pass.stop else panic("it stopped")
    credited = if stop.rows_finished == 0 {
      "None"
    } else {
      words.rows(pass.route[..stop.rows_finished])
    }

    route = "{row_name(pass.route[0])} → {row_name(pass.route[5])}"
    expect table_line(tab, at + 1) == [
      words.date(pass.night),
      "{pass.robot.label}",
      route,
      credited,
      "Interrupted: {stop.reason.label}",
      figure_for(pass, records),
    ]
  }
}

fn open_whole_log() -> BrowserTab {
  tab = open_tab("/")
  tab.click(role(:tab, "Robot log"))
  tab.type("Rows per page", "100")
  tab
}

test "a search for a row finds the passes whose routes go through it" {
  expect search_log(open_whole_log(), "B3").size
    == plain.records_of(1).passes.count(pass => pass.route.has(8))
}

test "a search for any row lists just the passes that were sent to it" {
  set_time_limit(3m)
  tab = open_whole_log()
  log = plain.records_of(1).passes
  var missed = List<Text>()
  for row in farm.all_rows() {
    sent = log.filter(pass => pass.route.has(row))
    if search_log(tab, row_name(row)) != sent.map(listed_as) { missed.push(row_name(row)) }
  }

  expect missed.size == 0
}

test "searching the log for a date finds that night's passes" {
  tab = open_whole_log()
  for date in ["1 Oct", "1 oct"] {
    expect search_log(tab, date) == ["1 Oct Suhail", "1 Oct Altair"]
    expect tab.texts(css(".tables tbody tr > :nth-child(3)")) == ["C6 → C1", "G1 → G6"]
  }

  expect search_log(tab, "B3").size == 15
}

fn passes_on(night: Int, log: [Pass]) -> List<Text> {
  log.filter(pass => pass.night == night).map(listed_as)
}

test "a search for any date, in any letter case, lists just that night's passes" {
  set_time_limit(3m)
  tab = open_whole_log()
  log = plain.records_of(1).passes
  var missed = List<Text>()
  for night in 0..farm.day_count {
    date = words.date(night)
    typed = [date, date.lower_ascii(), date.upper_ascii(), " {date} "][night % 4]
    if search_log(tab, typed) != passes_on(night, log) { missed.push(date) }
  }

  expect missed.size == 0
}

test "a search for a date keeps to the log's filters" {
  tab = open_whole_log()
  filter_log(tab, "Suhail")
  log = plain.records_of(1).passes.filter(pass => pass.robot == :suhail)
  expect passes_on(30, log).size == 1 and passes_on(31, log).size + passes_on(32, log).size < 2
  for night in 28..36 {
    expect search_log(tab, words.date(night)) == passes_on(night, log)
  }
}

test "during a search for a date, the filters still offer all their choices" {
  tab = open_whole_log()
  _ = search_log(tab, "1 Oct")
  choices = css(".tables label:has([type=checkbox])")
  tab.click("Filter by Robot")
  expect tab.texts(choices) == ["Altair 1", "Deneb 0", "Mizar 0", "Rigel 0", "Suhail 1", "Vega 0"]
  tab.press("escape")
  tab.click("Filter by Ending")
  expect tab.texts(choices) == [
    "Completed 2",
    "Interrupted: flat battery 0",
    "Interrupted: high wind 0",
    "Interrupted: stuck at a gap 0",
  ]
}

test "a search for a date with no passes offers to clear the search" {
  tab = open_whole_log()
  expect search_log(tab, "30 Oct") == []
  tab.click("Clear filters")
  expect passes_listed(tab).size == 100
}

test "a search for a date works with other columns hidden" {
  tab = open_whole_log()
  tab.click("Columns")
  for name in ["Route", "Rows credited", "Ending"] { tab.click(role(:checkbox, name)) }
  tab.press("escape")
  expect search_log(tab, "1 Oct") == ["1 Oct Suhail", "1 Oct Altair"]
}

test "a search that isn't a whole date doesn't look at the nights" {
  tab = open_whole_log()
  for wanted in ["Oct", "Oct 1", "1 Oc", "01 Oct", "1 Oct Altair", "30", "31 Sep"] {
    expect search_log(tab, wanted) == []
  }
}

const won_back_heading = "Energy won back"

fn figure_for(pass: Pass, records: Season) -> Text {
  watt_hours = plain.won_back(records, pass) else return "Not measured"
  plain.priced(watt_hours, 90).0
}

fn figures_for(log: [Pass], records: Season) -> List<Text> {
  log.map(pass => "{listed_as(pass)} {figure_for(pass, records)}")
}

// The night, the robot and the energy won back of each pass that's listed.
fn figures(tab: BrowserTab) -> List<Text> {
  cells = ".tables tbody tr > :is(:nth-child(-n + 2), :nth-child(6))"
  tab.texts(css(cells)).chunks(3).map(parts => parts.join(" "))
}

// The whole log takes two pages of 100.
fn figures_on_both_pages(tab: BrowserTab) -> List<Text> {
  first = figures(tab)
  tab.click("Next page")
  first + figures(tab)
}

fn figures_found(tab: BrowserTab, wanted: Str) -> List<Text> {
  _ = search_log(tab, wanted)
  figures(tab)
}

test "what a pass won back is shown in whole kWh, with halves up" {
  expect [29_250, 2250, 2499, 2500, 0, not_measured].map(won_back_text)
    == ["29 kWh", "2 kWh", "2 kWh", "3 kWh", "0 kWh", "Not measured"]
}

test "the log's last column has the energy that each pass won back" {
  tab = open_whole_log()
  expect tab.texts(css(".tables thead th:last-child")) == [won_back_heading]
  expect figures_found(tab, "30 Sep") == ["30 Sep Mizar 247 kWh", "30 Sep Rigel 46 kWh"]
  expect table_line(tab, 1)[4] == "Completed" and table_line(tab, 2)[4] == "Completed"
}

test "a pass is rounded once and not row by row, and a storm night has its figures" {
  tab = open_whole_log()
  expect figures_found(tab, "15 Sep").has("15 Sep Rigel 91 kWh")
  expect search_log(tab, "15 Oct").size == 2
  expect table_line(tab, 1)[5] == "0 kWh" and table_line(tab, 2)[5] == "0 kWh"
}

test "a pass's figure has nothing off for rows that got dustier, and includes a nearly clean one" {
  tab = open_tab("/?season=2")
  tab.click(role(:tab, "Robot log"))
  expect figures_found(tab, "19 Oct").has("19 Oct Suhail 2 kWh")
  expect figures_found(tab, "1 Sep").has("1 Sep Rigel 96 kWh")
}

test "the log opens by night, and sorts by exact watt-hours with the unmeasured as least" {
  set_time_limit(120s)
  (tab, records) = (open_whole_log(), plain.records_of(1))
  expect figures_on_both_pages(tab) == figures_for(records.passes, records)

  unmeasured = records.passes.filter(pass => plain.won_back(records, pass) is none)
  measured = records.passes.filter_map(pass => (pass, try plain.won_back(records, pass)))
  expect unmeasured.size > 0 and measured.any(it => it.1 == 0)

  tab.click(role(:button, won_back_heading))
  least_first = unmeasured + measured.sorted_by(it => it.1).map(it => it.0)
  expect figures_on_both_pages(tab) == figures_for(least_first, records)

  tab.click(role(:button, won_back_heading))
  expect figures(tab).first() == "17 Oct Altair 374 kWh"
  most_first = measured.sorted_by(it => -it.1).map(it => it.0) + unmeasured
  expect figures_on_both_pages(tab) == figures_for(most_first, records)
}

test "one robot's passes keep their figures, and can be sorted by them" {
  (tab, records) = (open_whole_log(), plain.records_of(1))
  filter_log(tab, "Mizar")
  expect figures(tab) == figures_for(records.passes.filter(it => it.robot == :mizar), records)
  tab.click(role(:button, won_back_heading))
  expect figures(tab).first() == "15 Oct Mizar 0 kWh"
}

test "Reset keeps the log's order, and asking again for the interrupted passes doesn't" {
  tab = open_tab("/")
  click_job(tab, "Finish interrupted passes")
  for _ in 0..2 { tab.click(role(:button, won_back_heading)) }
  expect figures(tab).size == 9
  expect figures(tab).first() == "25 Oct Deneb 85 kWh"
  expect figures(tab).last() == "29 Oct Altair Not measured"

  tab.click("Reset")
  expect tab.has_text(css(".tables"), "1–10 of 118")
  expect figures(tab).first() == "17 Oct Altair 374 kWh"

  click_job(tab, "Finish interrupted passes")
  records = plain.records_of(1)
  expect figures(tab) == figures_for(records.passes.filter(it => it.stop is not none), records)
  expect figures(tab).size == 9 and figures(tab).first() == "2 Sep Altair 73 kWh"
}

test "the search ignores what a pass won back" {
  tab = open_whole_log()
  for wanted in ["247", "46093", "kWh", "Not measured", "-1"] {
    expect search_log(tab, wanted) == []
  }
}

test "the log's figures follow the season, and not the selection or the price" {
  tab = open_whole_log()
  before = figures(tab)
  click_bar(tab, "Rigel")
  expect figures(tab) == before
  enter_price(tab, "120")
  expect figures(tab) == before
  tab.click("Invent another season")
  next = plain.records_of(2)
  expect figures(tab) == figures_for(next.passes[..10], next)
}

// How many of these are drawn between the panel's two sides.
fn count_within_panel(tab: BrowserTab, selector: Str) -> Int {
  panel = tab.bounding_box(css(".tables"))
  tab.bounding_boxes(css(selector)).count(
    box => box.width > 0.0 and panel.x <= box.x and box.x + box.width <= panel.x + panel.width
  )
}

test "the log's six columns are in view on a laptop, and its figures on a phone" {
  tab = open_whole_log()
  tab.resize(1366, 768)
  expect count_within_panel(tab, ".tables thead th") == 6
  expect not tab.overflows_horizontally(css("html"))
  tab.resize(390, 800)
  expect count_within_panel(tab, ".tables tbody tr > :nth-child(6)") == 100
  expect not tab.overflows_horizontally(css("html"))
}
