import test_tabs { BrowserTab, css, open_tab }
import ../testing/panels { history_title, hours_title }
import ../testing/plain
import ../testing/window { percent_at }

with test_tabs

test "a row on the plan opens its history, with its decline and its recovery" {
  tab = open_tab("/")
  records = plain.records_of(1)
  for row in [Row(6), Row(26), Row(47)] {
    tab.click("Row {row_name(row)}")
    sweeps = plain.measured(records).filter(it => it.row == row)
    expect history_title(tab) == "Row {row_name(row)}"
    expect tab.texts(css(".summary strong"))
      == [plain.decline_of(records, row), "{plain.mean(sweeps)}%"]
    expect tab.count(css(".rise")) == sweeps.size
  }
}

test "each measured day is drawn at its output, and each limited day is marked" {
  tab = open_tab("/")
  tab.click("Row E3")
  records = plain.records_of(1)
  expected = List.filled_by(60, day => plain.loss_on(records, 26, day)).filter_map(loss => loss)
  expect expected.size < 60 and tab.count(css("#row-output .day")) == expected.size

  top = percent_at(tab, css("#row-output .tick.y", text: "100%"), "y")
  ninety = percent_at(tab, css("#row-output .tick.y", text: "90%"), "y")
  for at, loss in expected {
    y = percent_at(tab, css("#row-output > circle:nth-of-type({at + 1})"), "cy")
    expect y.is_near(top + (ninety - top) * F64(loss) / 1000.0, 0.05)
  }

  limited = records.readings[26].count(day => day.any(hour => hour.is_limited))
  expect tab.count(css("#row-output .limited")) == limited
  limited_days = List
    .filled_by(60, day => day)
    .filter(day => records.readings[26][day].any(hour => hour.is_limited))
  for at, day in limited_days {
    left = percent_at(tab, css("#row-output > :nth-child({at + 1} of .limited)"), "x")
    expect left.is_near(100.0 * F64(day) / 60.0, 0.05)
  }
}

test "every row's chart marks both storm nights, whether or not it was swept on them" {
  set_time_limit(3m)
  tab = open_tab("/")
  expect tab.texts(css(".history .key li:has(.tone-storm)")) == ["Storm night"]
  for row in farm.all_rows() {
    tab.type("Row to show", row_name(row))
    expect tab.count(css("#row-output .storm")) == 2

    // These are 23 Sep and 15 Oct. A night's band runs from one noon to the next.
    for at, night in [22.0, 44.0] {
      band = css("#row-output > :nth-child({at + 1} of .storm)")
      expect percent_at(tab, band, "x").is_near(100.0 * (night + 0.5) / 60.0, 0.05)
      expect percent_at(tab, band, "width").is_near(100.0 / 60.0, 0.05)
    }
  }
}

test "a pass that didn't finish the row is crossed out" {
  tab = open_tab("/")
  tab.click("Row B1")
  log = plain.records_of(1).passes.filter(pass => pass.route.has(6))
  marks = log.map(pass => {
    is_finished = plain.finished_rows(pass).has(6)
    if is_finished { "{pass.robot.label.first_bytes(1)}" } else { "×" }
  })

  expect marks.has("×") and tab.texts(css(".mark text")) == marks
}

test "each pass's note says who came, and what they get credit for" {
  tab = open_tab("/")
  records = plain.records_of(1)
  sweeps = plain.measured(records)
  var endings = Set<Text>()
  for row in [Row(6), Row(7), Row(26)] {
    tab.click("Row {row_name(row)}")
    for at, pass in records.passes.filter(it => it.route.has(row)) {
      (place, finished) = (pass.route.find(row) else 0, plain.finished_count(pass))
      sweep = sweeps.first_where(it => it.row == row and it.night == pass.night)
      ending = if sweep is some(it) {
        "won back {it.percent()}%"
      } else if place < finished {
        "finished the row, but the readings can't show what it won back"
      } else if place == finished {
        "stopped partway along, and gets no credit"
      } else {
        "stopped before this row, and gets no credit"
      }

      mark = "#row-output > g:nth-child({at + 1} of .mark)"
      expect tab.attribute(css(mark), "data-tip")
        == "{words.date(pass.night)}: {pass.robot.label} {ending}"
      expect tab.count(css("{mark}.hollow")) == Int(sweep is none)
      expect (tab.texts(css("{mark} text")) == ["×"]) == (place >= finished)
      if sweep is none { endings.add(ending) }
    }
  }

  expect endings.size == 3
}

test "the row picker steps round the farm" {
  tab = open_tab("/")
  tab.type("Row to show", "H6")
  tab.click("Next row")
  expect history_title(tab) == "Row A1"
  tab.click("Previous row")
  expect history_title(tab) == "Row H6"
}

fn ends(tab: BrowserTab, line: Str) -> List<F64> {
  ["x1", "y1", "x2", "y2"].map(name => percent_at(tab, css("#row-output {line}"), name))
}

// Where two days' dots are, on a row that has no unmeasured day before them.
fn dots(tab: BrowserTab, first: Int, last: Int) -> List<F64> {
  [first, last].flat_map(day => {
    ["cx", "cy"].map(
      name => percent_at(tab, css("#row-output > circle:nth-of-type({day + 1})"), name)
    )
  })
}

test "a recovery joins the days around its sweep, and a decline the days between two sweeps" {
  tab = open_tab("/")
  tab.click("Row C1")
  expect plain.measured(plain.records_of(1)).filter(it => it.row == 12)[..2].map(it => it.night)
    == [2, 6]
  expect ends(tab, "> g:first-of-type .rise") == dots(tab, 2, 3)
  expect ends(tab, "> .decline:nth-child(2 of .decline)") == dots(tab, 3, 6)
}

test "another season opens as it would from its own address" {
  tab = open_tab("/")
  tab.click("Row H6")
  tab.click("Next day")
  tab.click("Invent another season")
  expect hours_title(tab) == hours_title(open_tab("/?season=2"))
}
