# Reviews

## 9 January 2027, at 0f039cb

Two bugs, both in how the page shows things. No figure was worked out wrongly.

### What was tried

- In 20 seasons, every line of both tables, the verdicts, and the jobs' kWh and riyals were read from
  Chromium and held against a separate model, written from README.md and fed the raw readings. All
  agreed, so the proved rules held on the page too.
- All 9,999 seasons were searched for a verdict near the 10-point line, a crusted row charged to a
  brush, a sound row called "Can't tell", and a worn brush with no job. There were none.
- By mouse, keyboard and touch: loops that repeat, leave the plot or are abandoned, jobs with
  filters, the replay, the log's search and sorting with a column hidden, a price typed just before
  a download or another season, Back, bad addresses, and windows from 320 to 1920 wide.

### Bugs, worst first

**1. While the replay plays, an open tooltip keeps an earlier day's figures.**

- Input: in season 1, press "Day by day" and then Play, and at once rest the pointer on row A1.
- Right: the tooltip agrees with the day on show, or closes. It has no date, so it reads as today's.
- Seen: on 6 Sep, just after it was swept, the row shows 0.27% and its tooltip says "A1: 1.14% lost
  to dust", which was 4 Sep's loss. It stays so for as long as the pointer is on the row. A row that
  has the keyboard's focus does the same.
- The hours' chart does it too. Rest on 12:00 while it shows "B3 on 4 Sep". Under "B3 on 5 Sep" the
  tooltip still says "made 93.6 kWh of 177.1 kWh, while limited", though that hour made 173.5 of
  175.7 and wasn't limited.

**2. The "Showing …" bar at the top covers what the page has just moved to.** This one is minor.

- Input: in season 1 at 1366 by 768, go back up from the table's "Next page" with Shift+Tab.
- Right: the control that has the focus can be seen, as README.md offers the page without a mouse.
- Seen: "Download jobs" and then the price field take the focus while wholly behind the bar. They're
  11 to 43 pixels from the top, and the bar ends at 46. At 1024 by 768, so does row H2 on the plan.
- On a phone 390 wide, press Rigel, "60+ nights", "No dew" and "Worn brush", and then row B3. The
  page scrolls to the row's chart, and the bar hides its whole heading.

### For the owner to decide

Each of these follows README.md or one reading of it, but could mislead someone.

1. **Should a limited next day lower "Energy won back"?** The ticket says "clean output on the day
   after", and the page takes only its unlimited hours. That lowers 19 of season 1's 118 passes.
   Rigel's on 16 Oct shows 33 kWh, and would be 84 by the whole day. Suhail's on 21 Oct shows 218,
   and at 352 would be the season's second best. Nothing in the log marks these, so sorting makes
   good passes look poor.
2. **Is a pass that finished no row "Not measured", or 0 kWh?** Altair's on 29 Oct in season 1 reads
   just like its completed pass on 29 Sep, which the readings couldn't judge.
3. **Should a worn brush's late sweeps be "No pattern"?** In season 4433, Mizar is blamed, and on
   24 Oct won back 34% of F5 and F6 with a brush 69 nights old. The page says "no robot or row stands
   out", since its earlier sweeps keep its average there within 10 points. Their 106 kWh is left out
   of "Change Mizar's brush". Every "No pattern" sweep is the worn robot's: 22, in 21 seasons.
4. **Should a row that was nearly clean be said to be unmeasurable?** In season 2, A5's chart says of
   1 Sep that "the readings can't show what it won back", yet the log's 96 kWh for that pass counts it.
5. **Should Back keep the price?** README.md says "Back doesn't undo it". Open season 1, invent
   another, enter 120 and go Back: season 1 is at 90 again.
6. **Should Shift add a loop to a job's sweeps, or to the weak ones?** It adds only to earlier loops.
   With "Wash E3–E6 by hand" pressed, a loop drawn with Shift drops those 52 sweeps, with no undo.
7. **Should a date be searchable with other words?** "30 Sep" finds Rigel's pass, but "Rigel 30 Sep"
   and "Sep" say "No results", though "Rigel B3" works.

## 9 January 2027, a second look, at 5c516cf

Two more bugs, one on touch screens and one in high-contrast mode. No figure was worked out wrongly.
The code hasn't changed since the review above, so its bugs and questions are still open.

### What was tried

All of it was in Chromium, with touch and high contrast emulated. No real phone or tablet was used.

- All 9,999 seasons were opened on the page itself. None gave an error, a blank panel or a dot off its
  chart, and the totals, dots, plan, bars, causes and jobs agreed with each other.
- In seasons 1, 64, 358 and 4433, about 400 random loops, bars, causes, jobs, layouts and window
  sizes were held against a separate model of the selection. Every row's chart was held against the
  replay's figures on all 60 days. All agreed.
- Taps on dots, on screens of eight sizes. Double clicks, a loop of 1,500 points, every column's
  sorting, odd prices, leaving the page and coming back, and Back with the dialog open.
- Dark mode, high contrast, large type, printing, and a phone on its side.

### Bugs, worst first

**1. A tap on a dot also presses whatever the page scrolls under the finger.** That opens the wrong
day or row, or throws a loop away, with no warning.

- Input: open season 1 on a touch screen of 1024 by 768, and tap the rightmost dot, which is "E4,
  23 Oct".
- Right: row E4, with the hours of the day after that sweep, as a mouse gives on the same spot: "E4 on
  24 Oct", where "Dust took 9.62%". The selection stays as it was.
- Seen: "E4 on 11 Oct", where "Dust took 8.85%". A tap on the dot "C6, 9 Oct" opens another row, D1.
  At that size, 17 of 42 dots that were tried went wrong. On a phone of 390 by 844, scrolled down 300
  pixels to see all the dots, 35 of 42 did.
- On a larger tablet it loses work. At 1024 by 1366, draw a loop round the low dots, and tap "E4,
  15 Oct", which is at 0% and a loss of 9.30%. The loop is gone, with no undo, and the page is back at
  the plan, "Showing 90 sweeps for “Wait for dry glass”". A tap on "C6, 9 Oct" there turns on the
  filter "Can't tell" instead.

**2. In high-contrast mode, the farm plan and all the bars are blank.**

- Input: turn on forced colors, as a contrast theme in Windows does. In season 1, press "Wash E3–E6 by
  hand".
- Right: E3 to E6 are lit on the plan. SPEC.md has the selection filter the plan and the charts.
- Seen: 47 of the 48 rows are empty boxes, whatever is selected. The only one that's filled is B3,
  which has none of those sweeps but is open below, so the plan seems to point there. The three bar
  charts and the jobs keep their figures but have no bars. The strip and the keys' colors are gone
  too, so nothing says what the dots' colors mean. Light and dark themes both do it.

### For the owner to decide

1. **Should a storm's dust be charged to "Wait for dry glass"?** README.md puts a wet night before a
   storm night, so when a night is both, dew gets the whole cost. That happens in 2,622 seasons. In
   season 1 both storms are wet, so "Dust storm" is on no list, and 1,057 of that job's 7,002 kWh
   come from storm nights. In season 5656 it's 1,029 of 1,266.
2. **Should a row's rate of decline count storms?** It counts one only if the row wasn't swept that
   night, so rows can't be compared by it. In season 1, F6 "Loses 0.56% a day" and A1 0.55%. Without
   the storms they'd be 0.47% and 0.51%.
3. **Should "Every sweep" say that it leaves some out?** In season 1 it shows "662 sweeps", under a
   total of 680 credited, and E4's tooltip says "13 of 15 sweeps selected". The rest couldn't be
   judged, and on the plan they look like any sweep that isn't selected.
4. **Should the keyboard's focus follow the page?** Enter on row A1 of the plan scrolls down to its
   chart, but leaves the focus on the plan. The next Tab goes to A2 and scrolls back to the top.
5. **Should the page print?** With the browser's usual settings, the plan prints as 48 empty boxes.
