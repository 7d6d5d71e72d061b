import test_tabs { css, open_tab, role }
import ./testing/panels { jobs_on, showing }
import ./testing/plain
import ./testing/sweeps { draw_round }

with test_tabs

test "README.md's example says which rows to wash, and whose brush to change" {
  tab = open_tab("/?season=1")
  draw_round(tab, 0, 49, any_loss: true)
  tab.pointer_up()
  expect showing(tab) == "233 lassoed sweeps" and tab.count(css(".clue")) == 4
  expect tab.texts(css(".clue:is(.tone-stubborn, .tone-worn-brush)")) == [
    "Stubborn patch 66 16,750 kWh · 1,507 SAR "
      + "No robot gets D1 and E3–E6 clean, even on dry nights with no storm. Wash by hand.",
    "Worn brush 50 4,943 kWh · 445 SAR "
      + "Others did better on the same rows than Rigel, whose brush reached 74 nights. "
      + "Change it: it's made for 30.",
  ]
}

test "the totals agree with the raw readings" {
  tab = open_tab("/")
  expect tab.texts(css(".totals dd")) == plain.totals_of(1)
  expect tab.texts(css(".totals dt"))
    == ["Lost to dust", "Limited, so not dust", "Sweeps credited", "Weak recoveries"]
}

test "another season has its own address, and Back returns to the last one" {
  tab = open_tab("/?season=7")
  tab.click("Invent another season")
  expect tab.address() == "/?season=8"
  expect tab.texts(css(".totals dd")) == plain.totals_of(8)
  tab.back()
  expect tab.texts(css(".totals dd")) == plain.totals_of(7)
}

test "an address that names no real season shows the first" {
  set_time_limit(120s)
  season = each("", "dust", "0", "-4", "99999999999999999999")
  expect open_tab("/?season={season}").texts(css(".totals dd")) == plain.totals_of(1)
}

test "after the last season comes the first, at the same price" {
  set_time_limit(120s)
  tab = open_tab("/?season=9999&price=120")
  expect jobs_on(tab).first() == "Wash D2–D5 by hand 14,741 kWh 1,769 SAR"
  tab.click("Invent another season")
  expect tab.address() == "/?season=1&price=120"
  expect jobs_on(tab).first() == "Wash E3–E6 by hand 12,816 kWh 1,538 SAR"
  tab.visit("/?season=10000")
  expect showing(tab) == "233 weak recoveries"
    and tab.texts(css(".totals dd")) == plain.totals_of(1)
}

test "the explanation keeps the season's faults hidden until they're asked for" {
  tab = open_tab("/")
  tab.click("How it's measured")
  expect not tab.is_visible("Rigel's brush was never changed.")
  tab.click("What was really wrong in season 1?")
  expect tab.is_visible("Rigel's brush was never changed.")
  expect tab.is_visible("Dust had set hard on D1 and E3–E6.")
  tab.press("escape")
  expect tab.count(css("dialog")) == 0
}

test "the explanation gives the rules' own thresholds, and names no robot when no brush was worn" {
  tab = open_tab("/?season=11")
  tab.click("How it's measured")
  tab.click("What was really wrong in season 11?")
  for sentence in [
    "Under 50% is weak. A row that had lost under 0.80% is too clean to judge.",
    "A day needs 3 other hours to be measured at all.",
    "They have to be 10 points ahead on at least 3 rows,",
    "Nights with 3 or more hours of dew are held against nobody.",
    "If their losses rose by 1.50 points or more on average, it's a storm night.",
    "times this day's clean output in unlimited hours, rounded down to a watt-hour.",
    "it's the cost of interrupted passes, even on a stubborn patch.",
    "A cost is what was lost, not a promised saving: a sweep at 50% or more costs nothing.",
    "For each row that it finished, take the loss on the day before, less the loss on the day after,",
    "One that had lost under 0.80% still counts, and so do wet nights and storm nights.",
    "With no row to add, the log says “Not measured”.",
    "Every brush was changed on time.",
  ] {
    expect tab.has_text(css("dialog"), sentence)
  }
}

test "the explanation lists the season's storm nights" {
  (seed, nights) =
    each((1, "23 Sep and 15 Oct"), (578, "11 Sep and 8 Oct"), (895, "14 Sep and 19 Oct"))
  tab = open_tab("/?season={seed}")
  tab.click("How it's measured")
  expect tab.has_text(css("dialog"), "This season's storm nights are {nights}.")
}

// The table of sweeps and the log repeat the tips of the dots and of a history's marks, and "How
// it's measured" repeats the reference panel's. Any other tooltip has to open from the keyboard.
test "Tab and the arrow keys reach every tooltip that isn't repeated elsewhere" {
  set_time_limit(5m)
  tab = open_tab("/")
  wanted = "[data-tip]:not(.dot, .mark, .reference)"
  var reached = 0
  tab.focus("How it's measured")
  while not tab.is_focused(role(:tab, "Selected sweeps")) {
    tab.press("tab")
    var last: Text? = none
    while tab.count(css("{wanted}:focus")) == 1 {
      tip = tab.attribute(css("{wanted}:focus"), "data-tip")
      if tip == last { break }
      reached += 1
      last = tip
      tab.press("right")
    }
  }

  expect reached == tab.count(css(wanted))
}

test "the page fits a phone, a tablet and a laptop" {
  tab = open_tab("/")
  for width in [340, 390, 768, 1024, 1280] {
    tab.resize(width, 800)
    expect not tab.overflows_horizontally(css("html"))
  }
}

test "random use breaks nothing" {
  set_time_limit(5m)
  open_tab("/").run_random_steps(60)
}
