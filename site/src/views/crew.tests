import test_tabs { BrowserTab, css, open_tab }
import ../plain
import ../rules/farm { Robot }
import ./bars { click_bar }

with test_tabs

fn jobs_on(tab: BrowserTab) -> List<Text> { tab.texts(css(".crew .job")) }

fn beneath(tab: BrowserTab) -> List<Text> { tab.texts(css(".crew .line:not(.job)")) }

fn expect_first_season(tab: BrowserTab) {
  expect jobs_on(tab) == [
    "Wash E3–E6 by hand 12,816 kWh 1,153 SAR",
    "Wait for dry glass 7,002 kWh 630 SAR",
    "Change Rigel's brush 4,943 kWh 445 SAR",
    "Wash D1 by hand 3,934 kWh 354 SAR",
    "Finish interrupted passes 2,223 kWh 200 SAR",
    "Send another robot to H1–H6 2,149 kWh 193 SAR",
  ]

  expect beneath(tab) == ["Ordinary dust 42,620 kWh 3,836 SAR", "Total 75,687 kWh 6,812 SAR"]
}

test "the jobs cover the whole season, whatever is selected" {
  tab = open_tab("/")
  expect_first_season(tab)
  click_bar(tab, "Rigel")
  expect_first_season(tab)
}

test "a storm, no pattern and ordinary dust come beneath the jobs, and then the total" {
  tab = open_tab("/?season=358")
  lines = plain.lines(plain.records_of(358))
  expect tab.texts(css(".crew .line"))
    == (lines + [("Total", lines.sum(it => it.1))]).map(((title, cost)) => {
      (energy, riyals) = plain.priced(cost, 90)
      "{title} {energy} {riyals}"
    })

  expect tab.texts(css(".crew .nobodys .name")) == ["Dust storm", "No pattern", "Ordinary dust"]
}

test "two blocks that each had one robot are two jobs" {
  listed = jobs_on(open_tab("/?season=64"))
  expect listed.first() == "Send another robot to B1–B4 12,261 kWh 1,104 SAR"
  expect listed.last() == "Send another robot to H1–H6 1,506 kWh 136 SAR"
  expect listed.count(it => it.starts_with("Send")) == 2
}

test "when no robot is blamed, no job names one" {
  listed = jobs_on(open_tab("/?season=11"))
  expect listed.size == 5
  expect not listed.any(job => Robot.all.any(robot => job.contains(robot.label)))
}

test "a job's bar has its cause's color, and is as long as its share of the dearest" {
  tab = open_tab("/")
  tones = ["stubborn", "dew", "worn-brush", "stubborn", "interrupted", "lone-robot"]
  for at, tone in tones {
    expect tab.count(css(".job.tone-{tone}:nth-child({at + 1})")) == 1
  }

  expect job_tone(:check(:rigel)) == "robot"

  lines = plain.lines(plain.records_of(1))
  for width in [390, 1366] {
    tab.resize(width, 768)
    full = tab.bounding_box(css(".job:first-child .track")).width
    for at, bar in tab.bounding_boxes(css(".job .track > span")) {
      expect (bar.width / full).is_near(F64(lines[at].1) / F64(lines[0].1), 0.005)
    }
  }
}

test "a phone doesn't scroll sideways, with every line or with the longest job" {
  tab = open_tab("/?season={each(358, 493)}")
  tab.click("Every sweep")
  for width in [340, 390] {
    tab.resize(width, 800)
    expect not tab.overflows_horizontally(css("html"))
      and not tab.overflows_horizontally(css(".crew"))
  }
}
