import test_tabs { css, open_tab, role, wait }
import ../testing/panels { click_job, filter_log, listed_as, passes_listed, search_log, showing }
import ../testing/plain
import ../testing/window { is_in_view, open_window }

with test_tabs

const wash = "Wash E3–E6 by hand"
const finish = "Finish interrupted passes"

fn interrupted_passes() -> List<Text> {
  plain.records_of(1).passes.filter(pass => pass.stop is not none).map(listed_as)
}

test "interrupted passes are shown in the log in place of its search, and the selection stays" {
  tab = open_tab("/")
  click_job(tab, wash)
  tab.click(role(:tab, "Robot log"))
  expect search_log(tab, "B3").size == 10
  click_job(tab, finish)
  listed = passes_listed(tab)
  expect listed == interrupted_passes() and listed.size == 9
  expect listed.first() == "2 Sep Altair" and listed.last() == "29 Oct Altair"
  expect tab.value(css(".tables input[type=search]")) == ""
  expect showing(tab) == "52 sweeps for “{wash}”"
}

test "nothing that was done to the log hides an interrupted pass, or adds another" {
  tab = open_tab("/")
  click_job(tab, finish)
  filter_log(tab, "Altair")
  expect passes_listed(tab) == interrupted_passes().filter(it => it.ends_with("Altair"))
  tab.click("Columns")
  tab.click(role(:checkbox, "Ending"))
  tab.press("escape")
  tab.type(css(".tables input[type=search]"), "B3")
  click_job(tab, finish)
  wait(1s)
  expect passes_listed(tab) == interrupted_passes() and tab.count(css(".tables .badge")) == 9
}

test "the log comes into view, and is whole again after the other table or another season" {
  set_time_limit(120s)
  tab = open_window(1366, 768)
  tab.press_in(css(".job.tone-interrupted"), "enter")
  wait(1s)
  expect is_in_view(tab, ".tables table", 768)
  tab.click(role(:tab, "Robot log"))
  expect passes_listed(tab) == interrupted_passes()

  tab.click(role(:tab, "Selected sweeps"))
  tab.click(role(:tab, "Robot log"))
  expect tab.has_text(css(".tables"), "1–10 of 118")
  click_job(tab, finish)
  tab.click("Invent another season")
  expect tab.has_text(css(".tables"), "1–10 of 118")
}
