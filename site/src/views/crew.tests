import test_tabs { css, open_tab, role, wait }
import ../rules/farm { Robot }
import ../testing/panels {
  bar_places, beneath_jobs, click_bar, click_job, clues_on, expect_first_jobs, jobs_on, showing,
}
import ../testing/plain
import ../testing/sweeps { lasso_round }
import ../testing/window { is_in_view, open_window }

with test_tabs

test "the jobs cover the whole season, whatever is selected" {
  tab = open_tab("/")
  expect_first_jobs(tab)
  click_bar(tab, "Rigel")
  expect_first_jobs(tab)
}

test "a storm, no pattern and ordinary dust come beneath the jobs, and then the total" {
  tab = open_tab("/?season=358")
  lines = plain.lines(plain.records_of(358))
  expect tab.texts(css(".crew .line"))
    == (lines + [("Total", lines.sum(it => it.1))]).map(((title, cost)) => {
      (energy, riyals) = plain.priced(cost, 90)
      "{title} {energy} {riyals}"
    })

  expect tab.texts(css(".crew .nobodys .name")) == ["Dust storm", "No pattern", "Ordinary dust"]
}

test "two blocks that each had one robot are two jobs" {
  listed = jobs_on(open_tab("/?season=64"))
  expect listed.first() == "Send another robot to B1–B4 12,261 kWh 1,104 SAR"
  expect listed.last() == "Send another robot to H1–H6 1,506 kWh 136 SAR"
  expect listed.count(it => it.starts_with("Send")) == 2
}

test "when no robot is blamed, no job names one" {
  listed = jobs_on(open_tab("/?season=11"))
  expect listed.size == 5
  expect not listed.any(job => Robot.all.any(robot => job.contains(robot.label)))
}

test "a job's bar has its cause's color, and is as long as its share of the dearest" {
  tab = open_tab("/")
  tones = ["stubborn", "dew", "worn-brush", "stubborn", "interrupted", "lone-robot"]
  for at, tone in tones {
    expect tab.count(css(".job.tone-{tone}:nth-child({at + 1})")) == 1
  }

  expect job_tone(:check(:rigel)) == "robot"

  lines = plain.lines(plain.records_of(1))
  for width in [390, 1366] {
    tab.resize(width, 768)
    full = tab.bounding_box(css(".job:first-child .track")).width
    for at, bar in tab.bounding_boxes(css(".job .track > span")) {
      expect (bar.width / full).is_near(F64(lines[at].1) / F64(lines[0].1), 0.005)
    }
  }
}

test "a phone doesn't scroll sideways, with every line or with the longest job" {
  set_time_limit(120s)
  tab = open_tab("/?season={each(358, 493)}")
  tab.click("Every sweep")
  for width in [340, 390] {
    tab.resize(width, 800)
    expect not tab.overflows_horizontally(css("html"))
      and not tab.overflows_horizontally(css(".crew"))
  }
}

const wash = "Wash E3–E6 by hand"

test "a job replaces the selection and its filters, and the charts narrow it" {
  tab = open_tab("/")
  click_bar(tab, "Rigel")
  click_job(tab, wash)
  expect showing(tab) == "52 sweeps for “{wash}”" and tab.count(css(".chip")) == 0
  expect tab.texts(css(".job[aria-pressed=true] .name")) == [wash]
  expect tab.count(css(".dot.lit")) == 52 and tab.count(css(".cell.lit")) == 52
  expect tab.count(css(".dot.lit[data-tip^='D1,']")) == 0
  expect clues_on(tab) == ["Stubborn patch 52 12,816 kWh · 1,153 SAR"]

  click_bar(tab, "Rigel")
  own = plain.weak(plain.records_of(1)).count(it => it.robot == :rigel and 26 <= it.row <= 29)
  expect showing(tab) == "{own} sweeps for “{wash}”"
  expect_first_jobs(tab)
  click_job(tab, "Wash D1 by hand")
  expect showing(tab) == "14 sweeps for “Wash D1 by hand”"
  expect tab.count(css(".dot.lit[data-tip^='D1,']")) == 14
}

test "each job selects sweeps that cost just what it does" {
  set_time_limit(120s)
  seed = each(64, 493)
  tab = open_tab("/?season={seed}")
  for (title, cost) in plain.lines(plain.records_of(seed)) {
    if title is "Finish interrupted passes" | "Dust storm" | "No pattern" | "Ordinary dust" {
      continue
    }

    click_job(tab, title)
    (energy, riyals) = plain.priced(cost, 90)
    expect tab.texts(css(".clue .cost")) == ["{energy} · {riyals}"]
  }
}

test "a job replaces a loop, and another season drops the job" {
  tab = open_tab("/")
  lasso_round(tab, 0, 40)
  expect tab.count(css("polygon.loop")) == 1
  click_job(tab, "Wait for dry glass")
  expect showing(tab) == "90 sweeps for “Wait for dry glass”"
    and tab.count(css("polygon.loop")) == 0
  tab.click("Invent another season")
  expect showing(tab) == "{plain.weak(plain.records_of(2)).size} weak recoveries"
}

test "by mouse or keyboard, a job brings the plan into view, even from behind the replay" {
  set_time_limit(120s)
  tab = open_window(each(390, 1366), 768, address: "/?season=493")
  longest = css(".job.tone-lone-robot")
  for key in ["", "enter", "space"] {
    tab.click("Day by day")
    tab.click(role(:tab, "Selected sweeps"))
    expect not is_in_view(tab, ".plan", 768)
    if key == "" { tab.click(longest) } else { tab.press_in(longest, key) }
    wait(1s)
    expect tab.texts(css(".plan h2")) == ["Where they are"] and is_in_view(tab, ".plan", 768)
    expect showing(tab).ends_with("“Send another robot to H1, H3 and H6”")
  }
}

test "the download has the jobs alone, in a form that a spreadsheet opens" {
  tab = open_tab("/?season=493")
  expect beneath_jobs(tab).first() == "Dust storm 1,758 kWh 158 SAR"
  tab.click("Download jobs")
  [file] = tab.downloads() else panic("there should be one")
  expect file.name == "jobs-season-493.csv"
  expect file.body[..3] == [0xef, 0xbb, 0xbf]
  expect file.body[3..].utf8_lossy()
    == [
      "job,kwh,sar",
      "Wash A3–A6 by hand,12701,1143",
      "Wait for dry glass,10690,962",
      "Finish interrupted passes,9776,880",
      "Wash E4 by hand,3963,357",
      "Change Mizar's brush,2505,225",
      `"Send another robot to H1, H3 and H6",439,40`,
      "",
    ].join("\r\n")
}

test "the download is at the price that was just typed, whatever is selected" {
  tab = open_tab("/")
  click_job(tab, "Wash D1 by hand")
  tab.type("SAR per MWh", "120")
  tab.click("Download jobs")
  [file] = tab.downloads() else panic("there should be one")
  lines = file.text().lines()
  expect file.name == "jobs-season-1.csv" and lines.size == 7
  expect lines[1] == "Wash E3–E6 by hand,12816,1538"
}

test "a long job's name doesn't make the bars move as they're pressed" {
  tab = open_window(1024, 768, address: "/?season=493")
  click_job(tab, "Send another robot to H1, H3 and H6")
  places = bar_places(tab)
  for label in ["Vega", "15–29 nights", "1–2 hours"] {
    click_bar(tab, label)
    expect bar_places(tab) == places
  }
}
