// All that a mouse, a finger or the keyboard does on the dots, which is to draw a loop or to open a
// sweep. A click or a tap goes through `press`, `release` and `click`, in that order.
import ../inspector
import ../rules/lasso { Point }
import ../rules/recovery { Recovery }
import ../state
import ./dots
import ./plot { Plot }

// A press that stays within this many pixels is a click, since no hand is quite still.
const click_slack = 6.0

// A fingertip rolls further, and Chromium takes a touch that stays within this for a tap.
const tap_slack = 15.0

// An arrow key moves the pen by this percent of the plot.
const pen_step = 2.0

// `outline` is in percents of the plot. With `adds`, the earlier loops are kept.
data Loop { outline: List<Point>, adds: Bool }

// `start` is in pixels, and `sweep` is the one to open if the press never becomes a loop.
data Press { pointer: Int, start: Point, sweep: Recovery?, path: Loop, is_loop: Bool = false }

type Gesture = idle | pressed(Press) | awaiting_click(Recovery) | pen_down(Loop)

var current = Gesture.idle

// The keyboard's stand-in for the pointer, in percents of the plot.
var pen = Point { x: 50.0, y: 50.0 }

// The loop that's being drawn, once the pointer or the pen has moved far enough to begin one.
live drawing: Loop? = match @current {
  :pressed(held) if held.is_loop => held.path
  :pen_down(path) if path.outline.size > 1 => path
  else => none
}

// While a loop is being drawn, the dots show what letting go would select.
pub live preview = if @drawing is some(path) {
  var trial = copy state.chosen
  trial.lasso(dots.caught_by(path.outline), path.adds)
  trial
} else {
  state.chosen
}

// The plot that takes the gestures. It draws the backdrop, the loops, its children and the pen, in
// that order.
pub view LoopPlot(backdrop: view(), children: view()) {
  // Stet's accessibility check allows no `on.click` on the plot, so this hears it as it bubbles. A
  // new press here means that the last one's click never came.
  <div
    class="clicks"
    role="presentation"
    on.click={click()}
    on.pointerdown={if @current is :awaiting_click(_) { cancel() }}
  >
    <Plot
      x={dots.x_axis}
      y={dots.y_axis}
      id="sweeps"
      role="application"
      tabindex="0"
      aria-label="Every measured sweep"
      aria-describedby="pen-keys"
      on.pointerdown={press(event)}
      on.pointermove={drag(event)}
      on.pointerup={release(event)}
      on.pointercancel={if is_held_by(event) { cancel() }}
      on.keydown={steer_pen(event)}
      on.blur={if @current is :pen_down(_) { cancel() }}
    >
      backdrop()
      <Loops/>
      children()
      <g class="pen" class.down={@current is :pressed(_) | :pen_down(_)}>
        <circle cx="{@pen.x}%" cy="{@pen.y}%" r="6"/>
        <text id="pen-keys" x="8" y="100%" dy="-5">
          "Arrows move. Space starts and ends a loop."
        </text>
      </g>
    </Plot>
  </div>
}

// A second finger is ignored. If the same pointer presses again, its release was lost.
fn press(event: PointerEvent) {
  if event.button != 0 or (@current is :pressed(_) and not is_held_by(event)) { return }
  @current = :pressed(Press {
    pointer: event.id,
    start: Point { x: event.x, y: event.y },
    sweep: dots.aimed_at(event),
    path: Loop { outline: [in_percents(event)], adds: event.shift },
  })
}

fn drag(event: PointerEvent) {
  if edit @current is :pressed(held) and held.pointer == event.id {
    held.path.outline.push(in_percents(event))
    slack = if event.touch { tap_slack } else { click_slack }
    if (event.x - held.start.x).hypot(event.y - held.start.y) > slack { held.is_loop = true }
  }
}

// A sweep isn't opened until the click that follows. Opening it scrolls the page, and a finger's
// click goes to whatever is under the finger by then.
fn release(event: PointerEvent) {
  if not is_held_by(event) { return }
  if @current is :pressed(Press { is_loop: false, sweep: some(sweep), .. }) {
    @current = :awaiting_click(sweep)
  } else {
    finish_loop()
  }
}

fn click() {
  :awaiting_click(sweep) = @current else return
  inspector.open_sweep(sweep.row, sweep.night)
  @current = :idle
}

fn is_held_by(event: PointerEvent) -> Bool {
  @current is :pressed(held) and held.pointer == event.id
}

// The browser keeps its shortcuts, and a pointer keeps the loop that it's drawing.
fn steer_pen(event: KeyEvent) {
  if event.ctrl or event.alt or event.meta or @current is :pressed(_) { return }
  if pen_after(event.key) is some(place) {
    event.prevent_default()
    @pen = place
    if edit @current is :pen_down(path) { path.outline.push(place) }
  } else if event.key is " " | "Enter" {
    event.prevent_default()
    if not event.repeat { lower_or_lift_pen(event.shift) }
  }
}

// Where an arrow key takes the pen. This is none for any other key.
fn pen_after(key: Str) -> Point? {
  match key {
    "ArrowLeft" => within_edges(@pen.x - pen_step, @pen.y)
    "ArrowRight" => within_edges(@pen.x + pen_step, @pen.y)
    "ArrowUp" => within_edges(@pen.x, @pen.y - pen_step)
    "ArrowDown" => within_edges(@pen.x, @pen.y + pen_step)
    else => none
  }
}

fn lower_or_lift_pen(adds: Bool) {
  if @current is :pen_down(_) {
    finish_loop()
  } else {
    @current = :pen_down(Loop { outline: [@pen], adds })
  }
}

// If no loop was begun, the selection stays as it is.
fn finish_loop() {
  if @drawing is some(path) {
    state.select_loop(path.outline, dots.caught_by(path.outline), path.adds)
  }

  @current = :idle
}

pub fn cancel() { @current = :idle }

fn in_percents(event: PointerEvent) -> Point {
  within_edges(100.0 * event.x / event.width, 100.0 * event.y / event.height)
}

// A loop may stray past the plot's edge, and is then drawn along it.
fn within_edges(x: F64, y: F64) -> Point {
  Point { x: x.clamp(0.0, 100.0), y: y.clamp(0.0, 100.0) }
}

view Loops() {
  <svg viewBox="0 0 100 100" preserveAspectRatio="none" class="loops">
    for i, outline in state.loops key i { <polygon class="loop" points={points(outline)}/> }
    if @drawing is some(path) {
      <polygon class="loop drawing" points={points(path.outline)}/>
    }
  </svg>
}

fn points(outline: [Point]) -> Text {
  outline.map(point => "{point.x.to_fixed(2)},{point.y.to_fixed(2)}").join(" ")
}
