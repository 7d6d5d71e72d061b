import test_tabs { BrowserTab, css, open_tab, wait }
import ../testing/panels {
  beneath_jobs, click_job, clues_on, enter_price, expect_first_jobs, jobs_on, showing,
}
import ../testing/sweeps { lasso_round }

with test_tabs

const field = "SAR per MWh"

fn refusal(tab: BrowserTab) -> Text { tab.texts(css(".price [role=alert]")).join("") }

fn expect_120(tab: BrowserTab) {
  expect jobs_on(tab).first() == "Wash E3–E6 by hand 12,816 kWh 1,538 SAR"
  expect beneath_jobs(tab).last() == "Total 75,687 kWh 9,082 SAR"
  expect tab.address() == "/?season=1&price=120"
}

test "a new price changes just the riyals, and a bad one is refused" {
  tab = open_tab("/")
  expect tab.value(field) == "90" and refusal(tab) == ""
  click_job(tab, "Wash E3–E6 by hand")
  others = css(".crew :is(.name, .energy), .totals, .bar, .hours h2, .tables tbody")
  before = tab.texts(others)
  enter_price(tab, "120")
  expect_120(tab)
  expect clues_on(tab) == ["Stubborn patch 52 12,816 kWh · 1,538 SAR"]
  expect showing(tab).starts_with("52 sweeps") and tab.texts(others) == before

  for entry in ["0", "2001", "7.5", ""] {
    enter_price(tab, entry)
    expect refusal(tab) == "Enter a whole number from 1 to 2,000. It's still 120."
    expect tab.attribute(field, "aria-invalid") == "true"
    expect_120(tab)
    enter_price(tab, "120")
    expect refusal(tab) == ""
  }

  expect showing(tab).starts_with("52 sweeps")
}

test "the numbers on the way to a bad price are never used" {
  tab = open_tab("/?season=1&price=120")
  for entry in ["", "2", "20", "200", "2001"] { tab.type(field, entry) }
  tab.press("tab")
  expect refusal(tab) != ""
  expect_120(tab)
}

test "the price survives a reload and another season" {
  tab = open_tab("/")
  enter_price(tab, "120")
  tab.reload()
  expect_120(tab)
  enter_price(tab, "0")
  tab.click("Invent another season")
  expect tab.address() == "/?season=2&price=120"
  expect jobs_on(tab).first() == "Wash B3–B6 by hand 13,319 kWh 1,598 SAR"
  expect tab.value(field) == "120" and refusal(tab) == ""

  enter_price(tab, "2,000")
  expect tab.address() == "/?season=2&price=2000"
  tab.back()
  expect_120(tab)
  expect tab.value(field) == "120"
}

test "a price that's typed just before another season is taken along" {
  tab = open_tab("/")
  tab.type(field, "120")
  tab.click("Invent another season")
  expect tab.address() == "/?season=2&price=120"
}

test "a bad price in the address means 90" {
  set_time_limit(120s)
  tab = open_tab("/?season=1&price={each("abc", "", "0", "2001", "7.5")}")
  expect_first_jobs(tab)
  expect tab.value(field) == "90" and refusal(tab) == ""
}

test "a price, good or bad, keeps the loop and the focus, and moves nothing" {
  set_time_limit(120s)
  tab = open_tab("/")
  lasso_round(tab, 0, 40)
  for (width, good) in [(1366, "91"), (340, "92")] {
    tab.resize(width, 768)
    tab.click(field)
    wait(1s)
    (place, selected) = (tab.bounding_box(css(".job:first-child")).y, showing(tab))
    for entry in ["2001", good] {
      enter_price(tab, entry)
      wait(1s)
      expect tab.bounding_box(css(".job:first-child")).y == place and tab.is_focused(field)
      expect showing(tab) == selected and tab.count(css("polygon.loop")) == 1
      expect not tab.overflows_horizontally(css(".crew"))
    }
  }
}
