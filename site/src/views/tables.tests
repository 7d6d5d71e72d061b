import test_tabs { BrowserTab, css, open_tab, role, wait }
import ../plain
import ./scatter { lasso_round, within }

with test_tabs

fn line(tab: BrowserTab, number: Int) -> List<Text> {
  tab.texts(css(".tables tbody tr:nth-of-type({number}) :is(th, td)"))
}

fn percent(hundredths: Int) -> Text { "{(F64(hundredths) / 100.0).to_fixed(2)}%" }

test "the table lists the lassoed sweeps from the weakest, and one opens its row" {
  tab = open_tab("/")
  lasso_round(tab, 15, 40)
  expected = within(15, 40).sorted_by(it => (it.percent(), -it.before))
  for at, it in expected[..10] {
    expect line(tab, at + 1)[..8] == [
      row_name(Row(it.row)),
      words.date(it.night),
      "{it.robot.label}",
      it.age.with_noun("night", "nights"),
      "{it.dew} h",
      percent(it.before),
      percent(it.after),
      "{it.percent()}%",
    ]
  }

  (row, night) = (row_name(Row(expected[0].row)), expected[0].night)
  tab.click("Open {row} after {words.date(night)}")
  expect tab.texts(css(".hours h2")) == ["{row} on {words.date(night + 1)}, in kWh"]
}

test "a new selection turns the table back to its first page" {
  tab = open_tab("/")
  first = line(tab, 1)
  tab.click("Next page")
  expect line(tab, 1) != first
  tab.click("Every sweep")
  expect line(tab, 1) == first
}

test "the log credits an interrupted pass with only the rows that it finished" {
  tab = open_tab("/")
  tab.click(role(:tab, "Robot log"))
  tab.type(css(".tables input[type=search]"), "interrupted")
  wait(1s)
  stopped = plain.records_of(1).passes.filter(pass => pass.stop is not none)
  expect tab.count(css(".tables .badge")) == stopped.size
  for at, pass in stopped {
    stop = pass.stop else panic("it stopped")
    credited = if stop.rows_finished == 0 {
      "None"
    } else {
      words.rows(pass.route[..stop.rows_finished])
    }

    route = "{row_name(pass.route[0])} → {row_name(pass.route[5])}"
    expect line(tab, at + 1) == [
      words.date(pass.night),
      "{pass.robot.label}",
      route,
      credited,
      "Interrupted: {stop.reason.label}",
    ]
  }
}

test "the table says what each sweep points to" {
  tab = open_tab("/")
  tab.click(css(".clue.tone-worn-brush"))
  expect line(tab, 1)[2] == "Rigel" and line(tab, 1)[8] == "Worn brush"
}

test "a sweep that restored its row points to no fault" {
  tab = open_tab("/")
  lasso_round(tab, 70, 100)
  expect line(tab, 1)[8..] == ["Restored", "0 kWh"]
}

test "the sweeps can be sorted by their cost" {
  tab = open_tab("/")
  records = plain.records_of(1)
  charged = plain.costs(records)
  by_cost = plain.weak(records).sorted_by(it => charged.of(it))
  for expected in [by_cost, by_cost.reversed()] {
    tab.click(role(:button, "Cost"))
    for at, it in expected[..10] {
      cells = line(tab, at + 1)
      expect cells[..2] == [row_name(Row(it.row)), words.date(it.night)]
      expect cells[9] == plain.priced(charged.of(it), 90).0
    }
  }

  expect line(tab, 1)[..3] == ["E4", "23 Oct", "Altair"] and line(tab, 1)[9] == "454 kWh"
}

test "a sweep's cost is in view on a small laptop" {
  tab = open_tab("/")
  tab.resize(1024, 768)
  (cost, panel) =
    (tab.bounding_box(css(".tables thead th:last-child")), tab.bounding_box(css(".tables")))
  expect cost.x + cost.width <= panel.x + panel.width
}

pub fn search_log(tab: BrowserTab, wanted: Str) -> List<Text> {
  tab.type(css(".tables input[type=search]"), wanted)
  wait(1s)
  passes_listed(tab)
}

pub fn passes_listed(tab: BrowserTab) -> List<Text> {
  tab.texts(css(".tables tbody tr > :nth-child(-n + 2)")).chunks(2).map(cells => cells.join(" "))
}

fn open_whole_log() -> BrowserTab {
  tab = open_tab("/")
  tab.click(role(:tab, "Robot log"))
  tab.type("Rows per page", "100")
  tab
}

test "searching the log for a row in the middle of a block finds all its passes" {
  expect search_log(open_whole_log(), "B3").size
    == plain.records_of(1).passes.count(pass => pass.route.has(8))
}

test "a search for any row lists just the passes that were sent to it" {
  set_time_limit(3m)
  tab = open_whole_log()
  log = plain.records_of(1).passes
  var missed = List<Text>()
  for row in farm.all_rows() {
    sent = log.filter(pass => pass.route.has(row))
    expected = sent.map(pass => "{words.date(pass.night)} {pass.robot.label}")
    if search_log(tab, row_name(row)) != expected { missed.push(row_name(row)) }
  }

  expect missed.size == 0
}

test "searching the log for a date finds that night's passes" {
  tab = open_whole_log()
  for date in ["1 Oct", "1 oct"] {
    expect search_log(tab, date) == ["1 Oct Suhail", "1 Oct Altair"]
    expect tab.texts(css(".tables tbody tr > :nth-child(3)")) == ["C6 → C1", "G1 → G6"]
  }

  expect search_log(tab, "B3").size == 15
}

fn passes_on(night: Int, log: [Pass]) -> List<Text> {
  log.filter(pass => pass.night == night).map(pass => "{words.date(night)} {pass.robot.label}")
}

test "a search for any date, in any letter case, lists just that night's passes" {
  set_time_limit(3m)
  tab = open_whole_log()
  log = plain.records_of(1).passes
  var missed = List<Text>()
  for night in 0..farm.day_count {
    date = words.date(night)
    typed = [date, date.lower_ascii(), date.upper_ascii(), " {date} "][night % 4]
    if search_log(tab, typed) != passes_on(night, log) { missed.push(date) }
  }

  expect missed.size == 0
}

test "a search for a date keeps to the log's filters" {
  tab = open_whole_log()
  tab.click("Filter by Robot")
  tab.click(css(".tables label", showing: "Suhail"))
  tab.press("escape")
  log = plain.records_of(1).passes.filter(pass => pass.robot == :suhail)
  expect passes_on(30, log).size == 1 and passes_on(31, log).size + passes_on(32, log).size < 2
  for night in 28..36 {
    expect search_log(tab, words.date(night)) == passes_on(night, log)
  }
}

test "a search for a date needs none of the columns that can be hidden" {
  tab = open_whole_log()
  tab.click("Columns")
  for name in ["Route", "Rows credited", "Ending"] { tab.click(role(:checkbox, name)) }
  tab.press("escape")
  expect search_log(tab, "1 Oct") == ["1 Oct Suhail", "1 Oct Altair"]
}

test "a search that isn't a whole date doesn't look at the nights" {
  tab = open_whole_log()
  for wanted in ["Oct", "Oct 1", "1 Oc", "01 Oct", "1 Oct Altair", "30", "31 Sep"] {
    expect search_log(tab, wanted) == []
  }
}
