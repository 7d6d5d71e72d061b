# Dust and Cleaning Robots

Robots sweep the panels of an invented Saudi solar farm at night, but they don't always leave them
clean. This page finds the dust in the farm's power readings, shows which sweeps brought the output
back, and tells the crew what to fix first. It runs in the browser, with no server.

It uses these words:

- A **season** is 60 invented days of readings from 48 **rows** of panels, in blocks A to H.
- A row's **clean output** is what it would make if it were like the reference panel, which is kept
  clean. Its **loss** is the share of that which dust took in a day.
- An hour is **limited** if output was held down on purpose.
- A **pass** is a robot's work for one night. Each row that it finished is a **sweep**, for which
  the robot is **credited**.
- A sweep's **recovery** is the share of the day before's loss that's gone on the day after. It's
  **weak** under 50%, and the page then names its likeliest **cause**.
- A **stubborn patch** is a row that no robot gets clean.

## Find out what to fix

You need Stet, whose pages are experimental, and Node 22.15 or later. The page has only been tried
in Chromium, and isn't made for printing.

1. Run `stet run --watch`, and open <http://127.0.0.1:8080/?season=1>.
2. Each dot in "What sweeps won back" is a sweep. Drag a loop round all those in the shaded part
   that's marked "Weak". The page says "Showing 233 lassoed sweeps", or a few more or fewer if your
   hand strays at the top.
3. Read "What they point to". Two of its four causes are these:

   > **Stubborn patch** 66, 16,750 kWh · 1,507 SAR\
   > No robot gets D1 and E3–E6 clean, even on dry nights with no storm. Wash by hand.
   >
   > **Worn brush** 50, 4,943 kWh · 445 SAR\
   > Others did better on the same rows than Rigel, whose brush reached 74 nights. Change it: it's
   > made for 30.

So wash D1 and E3 to E6, and change Rigel's brush. "Jobs for the crew" ranks this work by its cost.

To look closer, click a row or a dot for that row's history, and then a day for its hours. "Day by
day" replays the dust and the robots on the farm's plan. "Invent another season" hides new faults,
and "How it's measured" will tell you what they were.

## What's proved, and what's only tested

    stet prove --thorough            # takes about a minute
    stet test --thorough --scripts   # takes about 6 minutes

The tests need Chromium, and Python 3.10 or later.

These are **proved** of the figures that the page works out, for any readings and any log.
[The rules](#the-rules) below have the details. The claims spell out the thresholds that they use,
so changing one in the code alone fails.

- **Limited hours never count as dust.** Each day's loss and the season's totals come from the right
  hours. What a limited hour read changes no loss, storm night, cause, cost or energy won back. A
  row or a farm that keeps up with the reference panel whenever it's allowed to loses nothing.
- **An interrupted pass credits only the rows it finished.** Each sweep that can be judged has its
  own recovery, and no other has one. A row's history says rightly what came of every pass that was
  sent there, and its lines of decline break where they should.
- **A robot is blamed only when others have done better on the same rows.** Every comparison,
  verdict and cause follows its rule. Rounding two averages never turns a gap of 9 points or less
  into 10. A job names a robot only if it's blamed, and charges it only for its own sweeps of rows
  where it was 10 points behind.
- **A dust storm is held against nobody,** and the storm nights are just those that the rule gives.
- **Every watt-hour lost to dust is on exactly one line of "Jobs for the crew".** The costs, the
  jobs' order and the rounding follow their rules, and no cost is negative.
- **A pass wins back just what the rule gives.** That's never negative, and never more than its
  finished rows' clean output on the next day.
- **An added loop loses nothing that earlier loops caught.** Any other loop starts afresh, and
  pressing a bar or a cause keeps what the loops caught.

The proofs take the records as true, including which hours are marked as limited, and say nothing of
records so broken that the page can't work through them. A route that named a row twice would be
credited twice, and one robot's two passes in a night would count as two robots', though no invented
log has either.

The rest is **only tested**:

- `test/every_season.stet` studies all 9,999 seasons, and holds what's found against what was
  hidden. None panics or shows an unmarked limit. Both storms are found, just the robot with the
  worn brush is blamed, and only crusted rows are called stubborn. Of any other crusted row, as in
  season 64, the page says that it can't tell.
- Page tests read back what's drawn or put into words in a few seasons, and compare it with a
  separate model that works from the raw readings. That covers a row's rate of decline, a robot's
  overall averages, which sweeps a loop or a filter selects, the advice and the order of the causes,
  and the robot or rows in a job's title. No season has the cause "Robot, with a sound brush", so
  that's tested on made-up records.
- They also work the controls, the price, the tables, the tooltips and the focus. Touch and contrast
  themes are emulated, with no real phone or Windows theme. The download's bytes are checked, but it
  hasn't been tried in a spreadsheet.

## The rules

### Losses and recoveries

- A day's loss comes from its unlimited hours alone, in whole hundredths of a percent. The day isn't
  measured if it has under three of those, or no sun. What limited hours missed is totaled apart, so
  a partly limited day adds less to a cost or to energy won back.
- A recovery is rounded down to a whole percent, and is never below 0%. Dust that fell between the
  two days counts against it.
- A sweep isn't judged if a day beside it wasn't measured, if the row had lost under 0.8%, or if two
  robots were on the row that night.
- A row's lines of decline join its measured days, and break wherever a brush was on it, even
  partway.

### Dew and storms

- A night is wet if it had three or more hours of dew.
- A storm is found from the rows that no brush was on that night, even partway, and that were
  measured on both days beside it. It's a storm night if there are any, and their losses rose by
  1.50 points or more on average. That average isn't rounded. Every row's chart marks these nights.
- Any other night has fair weather. Only sweeps in fair weather say anything of a robot or of a
  row's kind. The rest are still credited, measured and drawn, and count in the totals and a row's
  average.

### Blame and causes

- A robot is compared on just the rows where both it and another robot have a recovery in fair
  weather. On each, its average is set against that of all the others' sweeps together, so one much
  better robot can be enough. Both are the whole percents that the page shows.
- It's blamed if it was at least 10 points behind on three of those rows, and on average over them
  all. With fewer than three rows to compare, its verdict is "Can't tell".
- A weak recovery's cause is the first of these that fits:
  1. It's "Stubborn patch" if two or more robots swept the row in fair weather, and each was weak on
     average.
  2. It's "Dew" on a wet night, and otherwise "Dust storm" on a storm night.
  3. If the robot is blamed, and was 10 points behind on this very row, it's "Worn brush" from 30
     nights old, and "Robot, with a sound brush" before that. The advice gives the greatest age in
     the robot's log, whatever is selected.
  4. It's "Can't tell" if only one robot was measured on the row in fair weather.
  5. Otherwise it's "No pattern".
- Verdicts and causes come from the whole season, since a selection of weak sweeps would leave out
  the good ones that they're compared with.

### Costs and jobs

A cost is what was lost, and not a promised saving. Each row's lost energy on each day is split by
the last night before that day when a pass was sent to the row.

- The **dust left** is the row's loss on the day after that night, times this day's clean output in
  unlimited hours, rounded down to a watt-hour. It's capped at this day's lost energy, and is
  nothing if the day after wasn't measured.
- If that night's recovery was weak, the dust left adds to that sweep's cost. If no pass finished
  the row that night, it's the cost of interrupted passes, even on a stubborn patch. Everything else
  is "Ordinary dust", so a sweep at 50% or more costs nothing.
- The jobs cover the whole season. There's one for each block's stubborn rows, each block's "Can't
  tell" rows, each robot to check, each brush to change, dew, and interrupted passes. "Dust storm",
  "No pattern" and "Ordinary dust" are nobody's job, and come beneath.
- A line is left out only if it cost nothing at all, so one under half a kWh shows as 0. A job names
  all its sweeps' rows, even where a sweep cost nothing.
- Jobs, causes and sweeps are ranked by their exact watt-hours. Jobs and causes start from the
  dearest. Tied jobs are alphabetical, and of tied causes the one with more sweeps comes first.
- Each figure in kWh or riyals is rounded on its own from exact watt-hours, with halves up, so the
  lines may not quite add up to the total.
- "Download jobs" saves the jobs as CSV. It's UTF-8 with a byte-order mark, which Excel needs to
  show the dashes.

### The price and the season

- The price is a whole number of SAR per MWh from 1 to 2,000, and is 90 at first. It changes only
  the riyals.
- It's taken at Enter or on leaving the field, so the 200 on the way to 2001 is never used. Spaces
  round it are ignored, and it may be written as 1500 or 1,500.
- Both are kept in the address, as in `?season=7&price=120`. Setting the price adds no step for Back
  to undo, but Back to an earlier season brings back that season's price.

### The robot log

- "Energy won back" is what a pass gained on the next day. For each row that it finished, take the
  loss on the day before, less the loss on the day after. Multiply that by the row's clean output in
  unlimited hours on the day after, and round down to a watt-hour. Add up the rows, and only then
  round to kWh.
- A row whose loss rose gains nothing. One that had lost under 0.8% still counts, and so does any
  weather. A row is left out if either day wasn't measured, or if another robot was on it that
  night, even partway.
- A pass with no row to add, such as one that finished none, is "Not measured". The column sorts by
  exact watt-hours, with that as less than 0 kWh. The search ignores it, and the selection doesn't
  change it.
- You can search for a robot, a row or a date. A row finds every pass that was sent there, finished
  or not. A whole date, such as "1 Oct" in either letter case, finds just that night's passes within
  the log's filters. Part of a date, or a date with other words, isn't taken for one.
- The job "Finish interrupted passes" keeps the selection, and starts the log afresh with just those
  passes, even the ones that cost nothing. Reset, the other table or another season brings back the
  whole log.

### Selecting sweeps

- The plan, the charts and the causes follow the selection. A loop replaces it and clears the
  filters, or adds to earlier loops if Shift is held. Escape abandons a loop.
- Pressing a bar or a cause narrows the selection, and changes only its own chart's filter. Any job
  but "Finish interrupted passes" selects all its sweeps and shows them on the plan.
- "Every sweep" selects every measured one, which in season 1 is 662 of the 680 credited.
- A reload or another season drops the selection, and there's no undo.
- A press on the dots is a click until it has moved 6 pixels, or 15 for a finger, and then it's a
  loop. A tap does just what a click on that spot does, and neither changes the selection.

### The keyboard and the screen

- The bars and the causes work from the keyboard. On the dots, the arrow keys move a pen, Space or
  Enter starts and ends a loop, and Shift+Space starts one that adds. The arrows also go through a
  day's hours, and the rows on a robot's card.
- When a press takes the page to a row's chart, the plan or the robot log, the focus goes there too.
- The "Showing …" bar stays at the top, and the page scrolls to keep the focus, or the heading of a
  panel that it has gone to, below it. Only something too tall for the rest of the window can be
  left partly behind it.
- "What they point to" never scrolls or cuts a cause off, and pressing a bar or a cause doesn't move
  the bars. Its strip has the colors in its list's order, each as wide as its share of the sweeps.
  The bar charts' colors are in one fixed order.
- A tooltip closes when its words stop being true, as when the replay reaches another day. It opens
  again when the pointer or the focus comes back.
- In a contrast theme, the plan, the charts, the bars and the keys keep their usual colors, since
  those say what the causes are. A pressed job, bar or cause, and the open row, have a ring in the
  theme's highlight color.

## The code

In `site/src`, `invent/` makes up a season, `rules/` measures it without seeing the hidden faults,
and `views/` draws it. The lemmas are in `rules/proofs/`. `state.stet` and `inspector.stet` hold
what the panels share, and `viewport.stet` does all the scrolling.

Tests sit beside their code, and any helper that two files use is in `testing/`. There `made_up`
builds small records, `window` opens the page and measures it, `sweeps` finds dots and draws loops,
and `panels` presses and reads the rest. `plain` is the tests' model. Like the spec functions, it
looks like a copy of the rules, and has to stay apart from them.

The page uses Stet's look, data table, tabs, dialog, tooltips, list keys and icons. The charts are
drawn by hand, as Stet has no part for them. It leaves out `extra/gestures` and `extra/zoomable`,
which pan and zoom where a drag here has to draw a loop, and `extra/panes`, since the panels wrap on
a small screen. "Jobs for the crew" isn't a data table, since it's a bar chart in a fixed order,
whose whole lines are buttons.
