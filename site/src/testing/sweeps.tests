// Finds the sweeps' dots, and draws loops round them.
import test_tabs { BrowserTab, css }
import ../rules/farm { row_name }
import ../words
import ./plain { Swept }
import ./window { percent_at }

// How a sweep's tooltip begins, such as "E4, 23 Oct".
pub fn name_of(sweep: Swept) -> Text { "{row_name(sweep.row)}, {words.date(sweep.night)}" }

pub fn dot_named(name: Str) -> Text { css(".dot[data-tip^='{name}:']") }

// This finds the dot only if its tooltip has the right robot and share too.
pub fn dot_of(sweep: Swept) -> Text {
  css(".dot[data-tip^='{name_of(sweep)}: {sweep.robot.label} won back {sweep.percent()}%']")
}

// A dot's center, in pixels from the plot's corner.
pub fn spot_of(tab: BrowserTab, dot: Str) -> (F64, F64) {
  box = tab.bounding_box(css("#sweeps"))
  (percent_at(tab, dot, "cx") * box.width / 100.0, percent_at(tab, dot, "cy") * box.height / 100.0)
}

pub fn tick_at(tab: BrowserTab, label: Str, axis: Str) -> F64 {
  percent_at(tab, css("#sweeps .tick.{axis}", text: label), axis)
}

// Presses, and goes round the dots that won back from `low` to `high` percent and had lost more
// than 5% beforehand, or with `any_loss` round all of those. It doesn't let go.
pub fn draw_round(tab: BrowserTab, low: Int, high: Int, any_loss: Bool = false) {
  box = tab.bounding_box(css("#sweeps"))
  (zero, all) = (tick_at(tab, "0%", "y"), tick_at(tab, "100%", "y"))
  top = (zero + (all - zero) * (F64(high) + 0.5) / 100.0) * box.height / 100.0
  bottom = (zero + (all - zero) * (F64(low) - 0.5) / 100.0) * box.height / 100.0
  left = if any_loss { 1.0 } else { (tick_at(tab, "5%", "x") + 0.03) * box.width / 100.0 }
  tab.point_at(css("#sweeps"), left, top)
  tab.pointer_down()
  for (x, y) in [(box.width - 1.0, top), (box.width - 1.0, bottom), (left, bottom)] {
    tab.point_at(css("#sweeps"), x, y)
  }
}

pub fn lasso_round(tab: BrowserTab, low: Int, high: Int) {
  draw_round(tab, low, high)
  tab.pointer_up()
}

// The sweeps that such a loop should catch in the first season.
pub fn within(low: Int, high: Int) -> List<Swept> {
  plain.measured(plain.records_of(1)).filter(it => it.before > 500 and low <= it.percent() <= high)
}
