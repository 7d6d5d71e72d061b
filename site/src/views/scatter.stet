// Every measured sweep as a dot, as high as the share that it won back, and the lasso to catch
// them.
import browser
import icons { Icon }
import ../inspector
import ../rules/causes { Finding }
import ../rules/farm { row_name, rows_per_block }
import ../rules/lasso { Point }
import ../rules/recovery { Recovery, weak_below }
import ../state
import ../words
import ./gesture { Stroke }
import ./plot { Axis, Plot, percent_ticks }
import ./tones { tone }

// A click this many pixels from a dot's center still opens its row.
const click_reach = 8.0

table Layout | label: Str | caption: Str {
  dust       | "By dust"  | "Output lost to dust on the day before the sweep"
  night      | "By night" | "Night of the sweep"
}

var layout = Layout.dust

// The loop that's being drawn.
var stroke: Stroke? = none

// The keyboard's stand-in for the pointer, in percents of the plot.
var pen = Point { x: 50.0, y: 50.0 }

// The sweep that a release chose, which is opened by the click that follows. Opening it scrolls the
// page, and a finger's click goes to whatever is under the finger by then.
var sweep_to_open: Recovery? = none

live x_axis = match @layout {
  :dust => dust_axis(state.results.findings)
  :night => plot.season_axis()
}

// There's room above and below, so that a loop can get round the outermost dots.
const y_axis = Axis { low: -7.0, high: 105.0, ticks: percent_ticks([0, 25, 50, 75, 100]) }

fn dust_axis(findings: [Finding]) -> Axis {
  dustiest = findings.map(finding => finding.recovery.before).max() else 0
  high = max(6.0, F64(dustiest) / 100.0 * 1.2)
  ticks = percent_ticks([1, 2, 5, 10, 20].filter(percent => F64(percent) < high))
  Axis { low: 0.7, high, ticks, is_logarithmic: true }
}

fn position(found: Recovery) -> Point {
  // The rows of one pass are spread across their night, or they'd hide each other.
  spread = (F64(found.row % rows_per_block) + 0.5) / F64(rows_per_block) - 0.5
  value = match @layout {
    :dust => F64(found.before) / 100.0
    :night => F64(found.night + 1) + spread
  }

  Point { x: @x_axis.across(value), y: y_axis.down(F64(found.won_back)) }
}

fn caught_by(outline: [Point]) -> List<Int> {
  state.results.findings
    .filter(finding => lasso.encloses(outline, position(finding.recovery)))
    .map(finding => finding.recovery.id())
}

// While a loop is being drawn, the dots show what letting go would select.
live preview = if @stroke is some(drawing) and drawing.is_loop {
  var trial = copy state.chosen
  trial.lasso(caught_by(drawing.outline), drawing.adds)
  trial
} else {
  state.chosen
}

// A second finger is ignored. If the same pointer presses again, its release was lost.
fn press(event: PointerEvent) {
  is_free = (@stroke?.pointer else event.id) == event.id
  if event.button == 0 and is_free { @stroke = Stroke(event, dot_under(event)) }
}

// Where dots overlap, the browser knows which is on top. The event's own target won't do, since the
// browser may give a finger's press to any dot that the fingertip covers.
fn dot_under(event: PointerEvent) -> Recovery? {
  element = try document.element_from_point(event.client_x, event.client_y)
  id = try element.get_attribute("data-sweep")?.to_int()
  state.results.findings.first_where(finding => finding.recovery.id() == id)?.recovery
}

fn interrupt(event: PointerEvent) {
  if @stroke?.pointer == event.id { cancel_loop() }
}

fn drag(event: PointerEvent) {
  if edit @stroke is some(drawing) and drawing.pointer == event.id { drawing.extend(event) }
}

fn release(event: PointerEvent) {
  drawing = @stroke else return
  if drawing.pointer != event.id { return }
  if drawing.is_loop { select_within(drawing) } else { @sweep_to_open = clicked(drawing) }
  @stroke = none
}

fn open_sweep() {
  found = @sweep_to_open.take() else return
  inspector.open_sweep(found.row, found.night)
}

fn select_within(drawing: Stroke) {
  state.select_loop(drawing.outline, caught_by(drawing.outline), drawing.adds)
}

// The browser keeps its shortcuts, and a pointer keeps the loop that it's drawing.
fn steer_pen(event: KeyEvent) {
  if event.ctrl or event.alt or event.meta or @stroke?.pointer is not none { return }
  if gesture.pen_after(event.key, @pen) is some(place) {
    event.prevent_default()
    @pen = place
    if edit @stroke is some(drawing) { drawing.follow_pen(place) }
  } else if event.key is " " | "Enter" {
    event.prevent_default()
    if not event.repeat { lower_or_lift_pen(event.shift) }
  }
}

fn lower_or_lift_pen(adds: Bool) {
  match @stroke.take() {
    none => @stroke = Stroke.with_pen(@pen, adds)
    some(drawing) => if drawing.is_loop { select_within(drawing) }
  }
}

// The dot that was pressed, or else the nearest, if that was only just missed.
fn clicked(click: Stroke) -> Recovery? {
  if click.dot is some(dot) { return dot }
  nearest = try state.results.findings.min_by(it => click.distance_to(position(it.recovery)))
  if click.distance_to(position(nearest.recovery)) > click_reach { return none }
  nearest.recovery
}

pub fn cancel_loop() { @stroke = none }

fn lay_out(choice: Layout) {
  if choice != @layout { state.forget_loops() }
  @layout = choice
}

pub view Scatter() {
  live weak_line = y_axis.down(F64(weak_below))

  <section class="panel scatter">
    <header>
      <h2>"What sweeps won back"</h2>
      <div class="segmented" role="group" aria-label="Lay out the dots">
        for choice in Layout.all {
          <button class="small" aria-pressed={@layout == choice} on.click={lay_out(choice)}>
            {choice.label}
          </button>
        }
      </div>
    </header>
    <p class="hint">
      <Icon name={icons.lasso}/>
      <span>
        <strong>"Draw a loop around some dots."</strong>
        <span class="wide-only">" Shift adds another."</span>
      </span>
    </p>
    <div
      class="clicks"
      role="presentation"
      on.pointerdown={@sweep_to_open = none}
      on.click={open_sweep()}
    >
      <Plot
        x={@x_axis}
        y={y_axis}
        id="sweeps"
        role="application"
        tabindex="0"
        aria-label="Every measured sweep"
        aria-describedby="pen-keys"
        on.keydown={steer_pen(event)}
        on.blur={if @stroke?.pointer is none { cancel_loop() }}
        on.pointerdown={press(event)}
        on.pointermove={drag(event)}
        on.pointerup={release(event)}
        on.pointercancel={interrupt(event)}
      >
        <rect class="weak-zone" y="{@weak_line}%" width="100%" height="{100.0 - @weak_line}%"/>
        <text class="zone-name" x="8" y="{@weak_line}%" dy="16">"Weak"</text>
        <Loops/>
        for finding in state.results.findings key finding.recovery.id() {
          <Dot finding={finding} is_lit={@preview.has(finding)}/>
        }
        <g class="pen" class.down={@stroke is not none}>
          <circle cx="{@pen.x}%" cy="{@pen.y}%" r="6"/>
          <text id="pen-keys" x="8" y="100%" dy="-5">
            "Arrows move. Space starts and ends a loop."
          </text>
        </g>
      </Plot>
    </div>
    <p class="caption">{@layout.caption}</p>
  </section>
}

view Loops() {
  <svg viewBox="0 0 100 100" preserveAspectRatio="none" class="loops">
    for i, outline in state.loops key i { <polygon class="loop" points={points(outline)}/> }
    if @stroke is some(drawing) and drawing.is_loop {
      <polygon class="loop drawing" points={points(drawing.outline)}/>
    }
  </svg>
}

fn points(outline: [Point]) -> Text {
  outline.map(point => "{point.x.to_fixed(2)},{point.y.to_fixed(2)}").join(" ")
}

view Dot(finding: Finding, is_lit: Bool) {
  live place = position(finding.recovery)

  <circle
    class="dot tone-{tone(finding.cause)}"
    class.lit={is_lit}
    cx="{@place.x}%"
    cy="{@place.y}%"
    r="3.6"
    data-tip={describe(finding.recovery)}
    data-sweep={finding.recovery.id()}
  />
}

fn describe(found: Recovery) -> Text {
  "{row_name(found.row)}, {words.date(found.night)}: {found.robot.label} won back {found.won_back}%"
    + " (loss {words.loss(found.before)} → {words.loss(found.after)})"
}
