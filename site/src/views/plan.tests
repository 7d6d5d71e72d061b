import test_tabs { BrowserTab, css, open_tab }
import ../testing/plain { Swept }
import ../testing/sweeps { lasso_round, within }

with test_tabs

fn cells(tab: BrowserTab, row: Row, kind: Str) -> Int {
  tab.count(css(".strip[aria-label='Row {row_name(row)}'] .cell{kind}"))
}

fn expect_lit(tab: BrowserTab, selected: [Swept]) {
  for row in farm.all_rows() {
    expect cells(tab, row, ".lit") == selected.count(it => it.row == row)
  }

  expect tab.count(css(".strip:not(.quiet)")) == Set.of(selected.map(it => it.row)).size
}

test "the plan lights the selected sweeps of each row" {
  tab = open_tab("/")
  expect_lit(tab, plain.weak(plain.records_of(1)))
  lasso_round(tab, 0, 40)
  expect_lit(tab, within(0, 40))
}

test "an interrupted pass leaves a gap in each row that it didn't finish" {
  tab = open_tab("/")
  tab.click("Every sweep")
  log = plain.records_of(1).passes
  missed = log.flat_map(pass => pass.route[plain.finished_count(pass)..].list())
  for row in farm.all_rows() {
    expect cells(tab, row, ".gap") == missed.count(it => it == row)
  }

  expect tab.count(css(".cell.gap.lit")) == 0
}

test "the plan's colors agree with the dots'" {
  tab = open_tab("/")
  for name in ["worn-brush", "stubborn", "dew", "lone-robot"] {
    expect tab.count(css(".cell.lit.tone-{name}")) == tab.count(css(".dot.tone-{name}"))
  }
}

test "a row's tooltip counts its selected sweeps, out of those that were finished" {
  records = plain.records_of(1)
  weak = plain.weak(records).count(it => it.row == 6)
  finished = records.passes.count(pass => plain.finished_rows(pass).has(6))
  expect open_tab("/").attribute("Row B1", "data-tip") == "B1: {weak} of {finished} sweeps selected"
}
