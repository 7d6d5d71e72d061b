# Dust and Cleaning Robots

A dashboard for an invented Saudi solar farm, whose robots sweep the panels at night. It finds the
dust in each row's power readings, by comparing them with a panel that's kept clean, and shows which
sweeps really brought the output back. It runs in the browser, with no server.

It's written in Stet, whose pages are experimental. It has only been tried in Chromium. It isn't made
for printing.

    stet run --watch    # serves it at http://127.0.0.1:8080, and needs Node 22.15 or later
    stet test --scripts # needs Chromium, and Python 3.10 or later
    stet prove

## Using it

- **Draw a loop around some dots.** Each is a sweep, and the low ones won back little. The farm plan
  and the charts of robots, brush age and dew follow the loop, and the page says what those sweeps
  point to. Shift adds another loop, and Escape abandons one.
- **Without a mouse,** Tab to the dots. The arrow keys move a pen, Space or Enter starts and ends a
  loop, and Shift+Space starts one that adds. The arrows also go through a day's hours, and the rows
  on a robot's card. When a press takes the page to a row's chart, the plan or the robot log, the
  focus goes there too.
- **Press a bar or a cause** to narrow the selection. These work from the keyboard too.
- **"Every sweep"** selects every measured one. That leaves out the credited sweeps that couldn't be
  judged, so in season 1 it's 662 of 680.
- **Press a job for the crew** to select just its sweeps and see them on the plan. "Finish
  interrupted passes" shows those passes in the robot log instead, and keeps the selection.
  **Download jobs** saves the list for a spreadsheet.
- **Set the price,** a whole number of SAR per MWh from 1 to 2,000. It's 90 at first, and is kept in
  the address, as in `?season=1&price=120`. It changes only the riyals.
- **Click a row or a dot** for that row's decline and recoveries, and then a day for its hours.
  Its chart marks the storm nights, swept or not. A tap does just what a click on that spot does, and
  neither changes the selection.
- **Day by day** replays the dust and the robots on the plan.
- **Search the robot log** for a robot, a row or a date, or sort it by the energy that each pass won
  back.
- **Invent another season** hides new faults, and **How it's measured** will tell you what they were.
  The season is in the address, as in `?season=7`.

## What a fault costs

Each row's energy lost to dust on each day is split by the last night before that day when a pass was
sent to the row.

- The **dust left** is the row's loss on the day after that night, as shown, times this day's clean
  output in unlimited hours, rounded down to a watt-hour. It's capped at this day's lost energy, and
  is nothing if the day after wasn't measured.
- If that night's recovery on the row was weak, the dust left adds to that sweep's **cost**.
- If no pass finished the row that night, it's the cost of interrupted passes, even on a stubborn
  patch.
- Everything else is "Ordinary dust".

A cost is what was lost, not a promised saving: a sweep at 50% or more costs nothing. Each figure in
kWh or riyals is rounded on its own from exact watt-hours, halves up, so the lines may not quite add
up to the total that's shown.

"Jobs for the crew" covers the whole season. It has a job for each block with a stubborn patch or with
rows where the page can't tell, for each robot to check or to give a new brush, for dew, and for
interrupted passes. "Dust storm", "No pattern" and "Ordinary dust" are nobody's job.

## What a pass won back

The robot log's "Energy won back" is the energy that a pass gained on the next day.

- For each row that the pass finished, take its loss on the day before, less its loss on the day
  after, both as shown. Multiply that by the row's clean output in unlimited hours on the day after,
  and round down to a watt-hour.
- A row whose loss rose gains nothing. One that had lost under 0.8% still counts, and so do wet
  nights and storm nights.
- A row is left out if either day wasn't measured, or if another robot was on it that night, even
  partway.
- The rows are added up, and then rounded to whole kWh, halves up. With no row to add, the log says
  "Not measured".

The column sorts by exact watt-hours, with "Not measured" as less than 0 kWh, and the search ignores
it. Its figures don't depend on the selection or the price.

## The rules that it keeps

A pass is a robot's work for one night, a sweep is one row that it finished, and a recovery is the
share of that row's loss that the sweep won back. "Where the brief was silent", below, has the exact
rules.

The proofs are about the figures that the page works out, for any readings and any log. They spell
out the rules' thresholds, so changing one in the code alone fails. How those figures are drawn and
put into words is only tested.

**Hours when output was deliberately limited never count as dust loss.** It's proved that:

- each row's loss on each day comes from that day's other hours alone, and is missing only if there
  are under three of them, or no sun
- the season's energy lost to dust and its clean output add up just those hours, and "Limited, so
  not dust" adds up just the limited ones
- a row or a farm that keeps up with the reference panel whenever it's allowed to loses nothing
- what a limited hour read never changes a loss, a storm night, a cause, a cost or what a pass won
  back

Which hours were limited does matter. They're left out, so a partly limited day adds less to a cost
or to what a pass won back.

**An interrupted pass credits only the rows it finished.** It's proved that:

- the credited sweeps are exactly the rows that the log's passes finished
- each sweep that can be judged has a recovery, and no other does. It has its pass's robot and brush
  age, its night's dew, and its own row's losses on the days before and after
- a row's history has every pass that was sent there, rightly says whether it finished, stopped on
  the row or never reached it, and never gives it another robot's recovery
- a row's lines of decline join its measured days, and break just where a brush was on the row, even
  partway

**A robot is blamed only when other robots have done better on the same rows.** Only recoveries in
fair weather are compared, which is a night that was neither wet nor a storm night. It's proved that:

- a robot is compared on just the rows where both it and another robot have such a recovery. On
  each, its own average is set against the average of all the others'
- it's blamed if, and only if, it was at least 10 points behind on three of those rows, and on
  average over them all. The verdict is "Can't tell" just when there are fewer than three
- rounding the two averages never turns a gap of 9 points or less into 10
- sweeps on wet nights, on storm nights, or of rows that it never swept don't count for or against it
- every weak recovery, and no other, has the cause that the rules below give it. So one is put down
  to a robot or its brush only if that robot is blamed and was 10 points behind on that very row,
  the weather was fair, and the row isn't a stubborn patch

**A dust storm is held against nobody.** It's proved that:

- the storm nights are exactly those that the rule below gives
- a sweep on a storm night is never put down to a robot or its brush
- such sweeps have no bearing on a robot's comparisons or its blame, on whether a row is a stubborn
  patch, or on whether only one robot was measured there

**Every watt-hour lost to dust is on exactly one line of "Jobs for the crew".** It's proved that:

- the costs of each sweep, of interrupted passes and of ordinary dust are just what "What a fault
  costs" says. None is negative, and a sweep at 50% or more costs nothing
- each cost is on the one line for its cause and its block or robot. A line is there just when it
  cost something, and before rounding the lines add up to "Lost to dust"
- the jobs come first, from the dearest, with ties alphabetical
- a cost is rounded to the nearest whole kWh or riyal, with halves up

**A job names a robot only if it's blamed.** It's proved that only a blamed robot has a job to check
it or change its brush. That job is charged only for the robot's own sweeps, of rows where it was 10
points behind the others. That any job's title names the right robot or rows is only tested.

**A pass wins back energy only on the rows that it finished.** It's proved that:

- its watt-hours are just what "What a pass won back" says, and it has no figure just when there's
  no row to add
- they're never negative, and never more than its finished rows' clean output on the next day

**A loop that's added loses nothing that earlier loops caught.** That's proved, and so is that any
other loop starts afresh and clears the filters, and that pressing a bar or a cause keeps what the
loops caught. That a press changes only its own chart's filter is only tested.

The proofs stop there. They take the records as true, including which hours are marked as limited,
and say nothing of records so broken that the page can't work through them. A route that named a row
twice would be credited twice, and one robot's two passes in a night would count as two robots',
though no invented log has either. The rest is only tested:

- inventing a season. `test/every_season.stet` studies all 9,999 that the address can name. None
  panics or has an unmarked limit that shows in its readings. The storm nights found are the two that
  were invented. The robot with the worn brush is blamed and no other is, and only crusted rows are
  called stubborn. A crusted row that isn't, as in season 64, is one where the page says that it
  can't tell. No job names a sound robot. Any pass with a recovery whose loss fell won something
  back.
- a row's rate of decline, and the two overall averages on a robot's card
- which dots are inside a loop, which sweeps the loops and filters then select, and all that's drawn
  or put into words, including the advice and which figure goes where. The page tests read these
  back in a few seasons, and compare them with `site/src/testing/plain.tests`, which works from the raw
  readings. Season 358 has six of the seven causes. No season has "Robot, with a sound brush", so
  that's tested on made-up records.
- adding up and ordering the costs in "What they point to", reading the price, the download, and what
  pressing a job shows. The download's bytes are checked, but it hasn't been tried in a spreadsheet
- the log's search and sorting, and that a pass's figure stays the same through those, the filters,
  the selection and the price
- the order and widths of the colors in the strip, and that no cause is cut off
- that a tap does what a click does, that a tooltip agrees with what it points at, and that the focus
  follows the page and stays below the bar. Touch is emulated, and no real phone or tablet was used
- contrast themes. A page test can't turn one on, so `test/contrast.py` drives Chromium itself, and
  reads the pixels. It hasn't been tried with a real theme in Windows

## Where the brief was silent

- A recovery is the share of the day before's loss that's gone on the day after, and is weak under
  50%. Dust that fell between the two days counts against it, and it's never below 0%. It's
  rounded down to a whole percent.
- A day needs three hours that weren't limited. A sweep isn't judged if a day beside it has fewer,
  if the row had lost under 0.8%, or if two robots were on the row that night.
- A night is wet if it had three or more hours of dew.
- A night is a storm night if the rows that no brush was on, even partway, and that were measured on
  both days beside it, lost on average 1.50 points or more extra from the one day to the next. Each
  day's loss is in whole hundredths, as the page shows it, and the average isn't rounded. With no
  such row, it isn't a storm night.
- Wet nights and storm nights are held against nobody. Their sweeps, good or weak, have no bearing on
  a robot's comparisons or on the kind of row. They're still credited, measured and drawn, and count
  in the season's totals and in a row's average.
- To be blamed, a robot has to be 10 points behind the others on three rows, and on average over all
  the rows that it shared. That's judged on the whole percents that the page shows, so that an
  operator can check it.
- The other robots' sweeps of a row are averaged together, so one much better robot can be enough.
- A blamed robot's brush is called worn from 30 nights old. The advice gives the greatest age in
  that robot's log, whatever is selected.
- A row is a stubborn patch if two or more robots have swept it in fair weather, and each was weak
  on average. If only one has, the page says that it can't tell.
- A weak recovery's cause is the first of these that fits: a stubborn patch, a wet night, a storm
  night, a blamed robot that was behind on that row, a row that only one robot was measured on in
  fair weather, or no pattern.
- Verdicts and causes come from the whole season. A selection of weak sweeps would leave out the
  good ones that they're compared with.
- A search of the robot log for a row finds every pass that was sent there, finished or not. A
  search that's a whole date, such as "1 Oct" in either letter case, finds just that night's passes,
  within the log's filters. Part of a date, or a date with other words, isn't taken for one.
- An interrupted pass wins nothing back on the row that it stopped on, or on those that it never
  reached. So one that finished no row is "Not measured", and not 0 kWh.
- Jobs, causes and sweeps are put in order by their exact watt-hours, so only equal watt-hours are a
  tie. Tied jobs are alphabetical, and of tied causes the one with more sweeps comes first.
- A job is left out only if it cost no energy at all, so one under half a kWh shows as 0. It names
  and selects all its sweeps, even those that cost nothing.
- A price is taken at Enter or on leaving the field, so the 200 on the way to 2001 is never used.
  Spaces round it are ignored, and it may be written as 1500 or 1,500. Setting it adds no step for Back
  to undo, but Back to an earlier season brings back that season's price.
- "Finish interrupted passes" starts the log afresh, filtered by its endings, and shows even the
  passes that cost nothing. Reset, the other table or another season brings back the whole log.
- The download is UTF-8 with a byte-order mark, which Excel needs to show the dashes.
- A press on the dots is a click until it has moved 6 pixels, or 15 for a finger. Then it's a loop.
- The "Showing …" bar stays at the top, and the page scrolls to keep the keyboard's focus, or the
  heading of a panel that it has gone to, below the bar. Only something too tall for the rest of the
  window can be left partly behind it.
- A tooltip closes when its words stop being true, as when the replay reaches another day. It opens
  again when the pointer or the focus comes back.
- In a contrast theme, the plan, the charts, the bars and the keys keep their usual light or dark
  colors, since those say what the causes are. A pressed job, bar or cause, and the open row, have a
  ring in the theme's highlight color.
- A selection isn't kept. A reload, another season or a new loop drops it, and there's no undo.
- "What they point to" never scrolls, and pressing a bar or a cause doesn't move the bars. Its strip
  has the colors in its list's order, each as wide as its share of the sweeps. The bar charts' colors
  are in one fixed order.

## The code

In `site/src`, `invent/` makes up a season, `rules/` measures it without seeing the hidden faults,
and `views/` draws it. `state.stet` and `inspector.stet` hold what the panels share, and
`viewport.stet` does all the scrolling.

It uses Stet's look, data table, tabs, dialog, tooltips, list keys and icons. The charts are drawn
by hand, as Stet has no part for them. It leaves out `extra/gestures` and `extra/zoomable`, which pan
and zoom where a drag here has to draw a loop, and `extra/panes`, since the panels wrap on a small
screen. "Jobs for the crew" isn't a data table, since it's a bar chart in a fixed order, whose whole
lines are buttons.
