import test_tabs { css, open_tab, role }
import ../testing/panels { click_cause, hours_title, showing, table_line }
import ../testing/plain
import ../testing/sweeps { lasso_round, within }
import ../testing/window { open_window }

with test_tabs

test "the table lists the lassoed sweeps from the weakest, and one opens its row" {
  tab = open_tab("/")
  lasso_round(tab, 15, 40)
  expected = within(15, 40).sorted_by(it => (it.percent(), -it.before))
  for at, it in expected[..10] {
    expect table_line(tab, at + 1)[..8] == [
      row_name(Row(it.row)),
      words.date(it.night),
      "{it.robot.label}",
      it.age.with_noun("night", "nights"),
      "{it.dew} h",
      plain.as_percent(it.before),
      plain.as_percent(it.after),
      "{it.percent()}%",
    ]
  }

  (row, night) = (row_name(Row(expected[0].row)), expected[0].night)
  tab.click("Open {row} after {words.date(night)}")
  expect hours_title(tab) == "{row} on {words.date(night + 1)}, in kWh"
}

test "a new selection turns the table back to its first page" {
  tab = open_tab("/")
  first = table_line(tab, 1)
  tab.click("Next page")
  expect table_line(tab, 1) != first
  tab.click("Every sweep")
  expect table_line(tab, 1) == first
}

test "the table says what each sweep points to" {
  tab = open_tab("/")
  tab.click(css(".clue.tone-worn-brush"))
  expect table_line(tab, 1)[2] == "Rigel" and table_line(tab, 1)[8] == "Worn brush"
}

test "a cause with a single sweep leaves one line in the table" {
  tab = open_tab("/?season=358")
  click_cause(tab, "No pattern")
  expect showing(tab) == "1 weak recovery" and tab.count(css(".tables tbody tr")) == 1
  expect table_line(tab, 1).join(", ")
    == "C4, 23 Sep, Mizar, 38 nights, 2 h, 1.72%, 0.91%, 47%, No pattern, 39 kWh"
}

test "a sweep that restored its row points to no fault" {
  tab = open_tab("/")
  lasso_round(tab, 70, 100)
  expect table_line(tab, 1)[8..] == ["Restored", "0 kWh"]
}

test "the sweeps can be sorted by their cost" {
  tab = open_tab("/")
  records = plain.records_of(1)
  charged = plain.costs(records)
  by_cost = plain.weak(records).sorted_by(it => charged.of(it))
  for expected in [by_cost, by_cost.reversed()] {
    tab.click(role(:button, "Cost"))
    for at, it in expected[..10] {
      cells = table_line(tab, at + 1)
      expect cells[..2] == [row_name(Row(it.row)), words.date(it.night)]
      expect cells[9] == plain.priced(charged.of(it), 90).0
    }
  }

  expect table_line(tab, 1)[..3] == ["E4", "23 Oct", "Altair"]
    and table_line(tab, 1)[9] == "454 kWh"
}

test "a sweep's cost is in view on a small laptop" {
  tab = open_window(1024, 768)
  (cost, panel) =
    (tab.bounding_box(css(".tables thead th:last-child")), tab.bounding_box(css(".tables")))
  expect cost.x + cost.width <= panel.x + panel.width
}
