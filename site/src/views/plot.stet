// The frame that the charts share. Everything in it is placed in percents, so a chart can take any
// shape while its text and its dots keep their size.
import widgets/list_keys
import ../rules/farm { day_count }
import ../words

pub data Tick { value: F64, label: Text }

pub data Axis { low: F64, high: F64, ticks: List<Tick>, is_logarithmic: Bool = false }

// How far a value is from the left of the plot, in percent.
pub fn Axis.across(self, value: F64) -> F64 {
  share = if @is_logarithmic {
    (value / @low).ln() / (@high / @low).ln()
  } else {
    (value - @low) / (@high - @low)
  }

  (100.0 * share).round_to(2)
}

// How far a value is from the top of the plot, in percent.
pub fn Axis.down(self, value: F64) -> F64 { (100.0 - @across(value)).round_to(2) }

pub fn percent_ticks(values: [Int]) -> List<Tick> {
  values.map(value => Tick { value: F64(value), label: "{value}%" })
}

// Day 3 runs from 3 to 4 on this axis, so its noon is at 3.5 and the night after it is at 4.
pub fn season_axis() -> Axis {
  ticks = [0, 14, 30, 44].map(day => Tick { value: F64(day) + 0.5, label: words.date(day) })
  Axis { low: 0.0, high: F64(day_count), ticks }
}

// Tab goes to the first mark in a plot, and this lets the arrow keys go on through the others. Each
// shows its tooltip while it has the focus.
pub fn step_through_marks(plot_id: Str, event: KeyEvent) {
  if event.ctrl or event.alt or event.meta { return }
  move = list_keys.move_for(event.key, :row) else return
  selector = "#{plot_id} [data-tip]"
  marks = Window.find(selector, "data-tip")
  current = marks.find_where(((_, has_focus)) => has_focus)
  next = list_keys.item_after(move, current, marks.size, :stop, _ => true) else return
  event.prevent_default()
  Window.focus_match(selector, next)
}

pub view Plot(x: Axis, y: Axis, children: view(), ...svg) {
  <div class="plot">
    <svg ...>
      for tick in y.ticks key tick.label {
        <line class="grid" x2="100%" y1="{y.down(tick.value)}%" y2="{y.down(tick.value)}%"/>
        <text class="tick y" x="-8" y="{y.down(tick.value)}%">{tick.label}</text>
      }
      for tick in x.ticks key tick.label {
        <text class="tick x" x="{x.across(tick.value)}%" y="100%" dy="16">{tick.label}</text>
      }
      children()
    </svg>
  </div>
}
