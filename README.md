# Dust and Cleaning Robots

A dashboard for an invented Saudi solar farm, whose robots sweep the panels at night. It finds the
dust in each row's power readings, by comparing them with a panel that's kept clean, and shows which
sweeps really brought the output back. It runs in the browser, with no server.

It's written in Stet, whose pages are experimental. It has only been tried in Chromium.

    stet run --watch    # serves it at http://127.0.0.1:8080, and needs Node 22.15 or later
    stet test --scripts
    stet prove

## Questions for the owner

The brief is silent on these, so each is left as it was built. The first can mislead someone.

1. **Should a dust storm's night be held against a robot?** It is now, since dust that falls between
   two days counts against the sweep. In 27 of the 9,999 seasons, such as 578, the page says "Check
   the robot" of a sweep with a sound brush. Each time the real cause is a storm, and only the
   robot's brush was ever at fault. In 554 seasons a storm's weak sweeps are called "No pattern".
   Storms could be told from the rows that weren't swept, and set aside as wet nights are.
2. **Should "10 points behind" be judged before rounding?** It's judged on the whole percents that
   the page shows, so a true gap as small as 8.6 counts, on some row of some season. In 7 seasons,
   such as 1064, a sweep is put down to a robot or its brush on a row where the gap is under 10.
3. **Is one better robot enough?** The others' sweeps are averaged together, so a robot at 60% is
   behind three at 99%, 56% and 55%. Blame could require that most of them did better. No season
   blames the wrong robot as it is.
4. **Should a selection be kept?** A reload, another season or a new loop drops it, and there's no
   undo. It could be kept in the address, as the season is.

## Using it

- **Draw a loop around some dots.** Each is a sweep, and the low ones won back little. The farm plan
  and the charts of robots, brush age and dew follow the loop, and the page says what those sweeps
  point to. Shift adds another loop, and Escape abandons one.
- **Without a mouse,** Tab to the dots. The arrow keys move a pen, Space or Enter starts and ends a
  loop, and Shift+Space starts one that adds. The arrows also go through a day's hours, and the rows
  on a robot's card.
- **Press a bar or a cause** to narrow the selection. These work from the keyboard too.
- **Click a row or a dot** for that row's decline and recoveries, and then a day for its hours.
- **Day by day** replays the dust and the robots on the plan.
- **Invent another season** hides new faults, and **How it's measured** will tell you what they were.
  The season is in the address, as in `?season=7`.

## The rules that it keeps

The page draws from one study of the season. The proofs are about that study, for any readings and
any log. Their claims spell out the thresholds below, so changing one in the code alone fails.

**Hours when output was deliberately limited never count as dust loss.** It's proved that:

- each row's loss on each day comes from that day's other hours alone, and is missing only if there
  are under three of them, or no sun
- the season's totals of energy lost to dust and of clean output add up just those hours, and the
  energy set aside and the count of limited hours add up just the limited ones
- a limited hour changes nothing in a day's dust, whatever it read, and a row or a farm that keeps
  up whenever it's allowed to loses nothing

**An interrupted pass credits only the rows it finished.** It's proved that:

- the credited sweeps are exactly the finished rows of the log's passes
- the recoveries are exactly those sweeps that can be judged. Each has its pass's robot and brush
  age, its night's dew, and its own row's losses on the days before and after
- a row's history has every pass that was sent there, rightly says whether it finished, stopped on
  the row or never reached it, and never gives it another robot's recovery
- a line of decline joins two of that row's measured days, and never crosses a night when a brush
  was on the row, even partway. Any two measured days with no brush between them are on one line,
  and no day is on two

**A robot is blamed only when other robots have done better on the same rows.** It's proved that:

- a robot is compared on every row that it shared on dry nights, and on no other. The two figures
  are its average there and the average of all the other robots' sweeps there
- it's blamed if, and only if, it was 10 points behind on three rows and on average over all that it
  shared. The verdict is "Can't tell" just when it shared fewer than three
- on a row that counts against it, it was over 9 points behind before the two averages were
  rounded, taking each sweep as the whole percent that's shown. Wet nights, and rows that it never
  swept, have no bearing on its blame
- every weak recovery, and no other, has the cause that the rules below give it. So one is put down
  to a robot or its brush only if that robot is blamed, was 10 points behind on that very row, and
  the night was dry and the row isn't a stubborn patch

It's also proved that a loop's sweeps replace the selection's, or with Shift join those of earlier
loops, and that pressing a bar or a cause changes only its own chart's filter.

The proofs stop there. They take the records as true, including which hours are marked as limited,
and say nothing of records so ill-formed that the study panics. A route that named a row twice would
be credited twice, though no invented one does. The rest is only tested:

- inventing a season. `test/every_season.stet` studies all 9,999 that the address can name. None
  panics or has an unmarked limit that shows in its readings. The robot with the worn brush is blamed
  and no other is, and only crusted rows are called stubborn. A crusted row that isn't, as in season
  64, is one where the page says that it can't tell.
- a row's rate of decline, and the two overall averages on a robot's card
- which dots are inside a loop, which sweeps pass a filter, and all that's drawn or put into words,
  including the advice and which figure goes where. The page tests read these back in a few seasons,
  and compare them with `site/src/plain.tests`, which works from the raw readings. Season 895 has all
  six causes.

## Where the brief was silent

- A recovery is the share of the day before's loss that's gone on the day after, and is weak under
  50%. Dust that fell between the two days counts against it, and it's never below 0%. It's
  rounded down to a whole percent.
- A day needs three hours that weren't limited. A sweep isn't judged if a day beside it has fewer,
  if the row had lost under 0.8%, or if two robots were on the row that night.
- To be blamed, a robot has to be 10 points behind the others on three rows, and on average over all
  the rows that it shared. A row's averages are rounded to whole percents first, as the page shows
  them. Nights with three or more hours of dew are held against nobody.
- A blamed robot's brush is called worn from 30 nights old. The advice gives the greatest age in
  that robot's log, whatever is selected.
- A row is a stubborn patch if two or more robots have swept it on dry nights, and each was weak on
  average. If only one has, the page says that it can't tell.
- A weak recovery's cause is the first of these that fits: a stubborn patch, a wet night, a blamed
  robot that was behind on that row, a row that only one robot was measured on, or no pattern.
- Verdicts and causes come from the whole season. A selection of weak sweeps would leave out the
  good ones that they're compared with.
- A search of the robot log for a row finds every pass that was sent there, finished or not. Dates
  aren't searched.

## The code

In `site/src`, `invent/` makes up a season, `rules/` measures it without seeing the hidden faults,
and `views/` draws it. `state.stet` and `inspector.stet` hold what the panels share.

It uses Stet's look, data table, tabs, dialog, tooltips, list keys and icons. The charts are drawn
by hand, as Stet has no part for them. It leaves out `extra/gestures` and `extra/zoomable`, which pan
and zoom where a drag here has to draw a loop, and `extra/panes`, since the panels wrap on a small
screen.
