# Reviews

## 9 January 2027, at 0f039cb

Two bugs, both in how the page shows things. No figure was worked out wrongly.

### What was tried

- In 20 seasons, every line of both tables, the verdicts, and the jobs' kWh and riyals were read from
  Chromium and held against a separate model, written from README.md and fed the raw readings. All
  agreed, so the proved rules held on the page too.
- All 9,999 seasons were searched for a verdict near the 10-point line, a crusted row charged to a
  brush, a sound row called "Can't tell", and a worn brush with no job. There were none.
- By mouse, keyboard and touch: loops that repeat, leave the plot or are abandoned, jobs with
  filters, the replay, the log's search and sorting with a column hidden, a price typed just before
  a download or another season, Back, bad addresses, and windows from 320 to 1920 wide.

### Bugs, worst first

**1. While the replay plays, an open tooltip keeps an earlier day's figures.**

- Input: in season 1, press "Day by day" and then Play, and at once rest the pointer on row A1.
- Right: the tooltip agrees with the day on show, or closes. It has no date, so it reads as today's.
- Seen: on 6 Sep, just after it was swept, the row shows 0.27% and its tooltip says "A1: 1.14% lost
  to dust", which was 4 Sep's loss. It stays so for as long as the pointer is on the row. A row that
  has the keyboard's focus does the same.
- The hours' chart does it too. Rest on 12:00 while it shows "B3 on 4 Sep". Under "B3 on 5 Sep" the
  tooltip still says "made 93.6 kWh of 177.1 kWh, while limited", though that hour made 173.5 of
  175.7 and wasn't limited.

**2. The "Showing …" bar at the top covers what the page has just moved to.** This one is minor.

- Input: in season 1 at 1366 by 768, go back up from the table's "Next page" with Shift+Tab.
- Right: the control that has the focus can be seen, as README.md offers the page without a mouse.
- Seen: "Download jobs" and then the price field take the focus while wholly behind the bar. They're
  11 to 43 pixels from the top, and the bar ends at 46. At 1024 by 768, so does row H2 on the plan.
- On a phone 390 wide, press Rigel, "60+ nights", "No dew" and "Worn brush", and then row B3. The
  page scrolls to the row's chart, and the bar hides its whole heading.

### For the owner to decide

Each of these follows README.md or one reading of it, but could mislead someone.

1. **Should a limited next day lower "Energy won back"?** The ticket says "clean output on the day
   after", and the page takes only its unlimited hours. That lowers 19 of season 1's 118 passes.
   Rigel's on 16 Oct shows 33 kWh, and would be 84 by the whole day. Suhail's on 21 Oct shows 218,
   and at 352 would be the season's second best. Nothing in the log marks these, so sorting makes
   good passes look poor.
2. **Is a pass that finished no row "Not measured", or 0 kWh?** Altair's on 29 Oct in season 1 reads
   just like its completed pass on 29 Sep, which the readings couldn't judge.
3. **Should a worn brush's late sweeps be "No pattern"?** In season 4433, Mizar is blamed, and on
   24 Oct won back 34% of F5 and F6 with a brush 69 nights old. The page says "no robot or row stands
   out", since its earlier sweeps keep its average there within 10 points. Their 106 kWh is left out
   of "Change Mizar's brush". Every "No pattern" sweep is the worn robot's: 22, in 21 seasons.
4. **Should a row that was nearly clean be said to be unmeasurable?** In season 2, A5's chart says of
   1 Sep that "the readings can't show what it won back", yet the log's 96 kWh for that pass counts it.
5. **Should Back keep the price?** README.md says "Back doesn't undo it". Open season 1, invent
   another, enter 120 and go Back: season 1 is at 90 again.
6. **Should Shift add a loop to a job's sweeps, or to the weak ones?** It adds only to earlier loops.
   With "Wash E3–E6 by hand" pressed, a loop drawn with Shift drops those 52 sweeps, with no undo.
7. **Should a date be searchable with other words?** "30 Sep" finds Rigel's pass, but "Rigel 30 Sep"
   and "Sep" say "No results", though "Rigel B3" works.
