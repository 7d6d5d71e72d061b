# Dust and Cleaning Robots

A dashboard for an invented Saudi solar farm, whose robots sweep the panels at night. It finds the
dust in each row's power readings, by comparing them with a panel that's kept clean, and shows which
sweeps really brought the output back. It runs in the browser, with no server.

It's written in Stet, whose pages are experimental. It has only been tried in Chromium.

    stet run --watch    # serves it at http://127.0.0.1:8080, and needs Node 22.15 or later
    stet test
    stet prove

## Using it

- **Draw a loop around some dots.** Each is a sweep, and the low ones won back little. The farm plan
  and the charts of robots, brush age and dew follow the loop, and the page says what those sweeps
  point to. Shift adds another loop, and Escape abandons one.
- **Press a bar or a cause** to narrow the selection. These work from the keyboard too.
- **Click a row or a dot** for that row's decline and recoveries, and then a day for its hours.
- **Day by day** replays the dust and the robots on the plan.
- **Invent another season** hides new faults, and **How it's measured** will tell you what they were.
  The season is in the address, as in `?season=7`.

## The rules that it keeps

**Hours when output was deliberately limited never count as dust loss.** It's proved that a day's
loss comes from its other hours alone, that a limited hour changes nothing whatever it read, and
that a row which keeps up whenever it's allowed to loses nothing. It's also proved that the daily
losses and the season's total are made of those measurements.

**An interrupted pass credits only the rows it finished.** It's proved that every finished row is
credited, and that each credited sweep and each recovery is of a row that the log shows that robot
finishing that night.

**A robot is blamed only when other robots have done better on the same rows.** It's proved that a
blamed robot was beaten by another on at least three different rows, on dry nights, and that a weak
recovery is put down to a robot or its brush only if that robot was beaten on that very row.

The rest is only tested:

- which sweeps can be measured, each row's rate of decline, the exact averages that robots are
  compared by, and the finding of stubborn patches and dew
- that the faults hidden in the first 60 seasons are found, and that no sound robot is blamed in them
- the lasso, the filters and what's drawn. The page tests read the figures and the charts back, and
  compare them with `site/src/plain.tests`, which works from the raw readings.

## Where the brief was silent

- A recovery is the share of the day before's loss that's gone on the day after, and is weak under
  50%. Dust that fell between the two days counts against it, and it's never below 0%.
- A day needs three hours that weren't limited. A sweep isn't judged if a day beside it has fewer,
  if the row had lost under 0.8%, or if two robots were on the row that night.
- To be blamed, a robot has to be 10 points behind the others on three rows, and on average over all
  the rows that it shared. Nights with three or more hours of dew are held against nobody.
- A blamed robot's brush is called worn from 30 nights old.
- A row is a stubborn patch if two or more robots have swept it on dry nights, and each was weak on
  average. If only one has, the page says that it can't tell.
- Verdicts and causes come from the whole season. A selection of weak sweeps would leave out the
  good ones that they're compared with.

## The code

In `site/src`, `invent/` makes up a season, `rules/` measures it without seeing the hidden faults,
and `views/` draws it. `state.stet` and `inspector.stet` hold what the panels share.

It uses Stet's look, data table, tabs, dialog, tooltips and icons. The charts are drawn by hand, as
Stet has no part for them. It leaves out `extra/gestures` and `extra/zoomable`, which pan and zoom
where a drag here has to draw a loop, and `extra/panes`, since the panels wrap on a small screen.
