// Every measured sweep as a dot, as high as the share that it won back, and which dots are where.
// A Point is in percents of the plot.
import browser
import ../rules/causes { Finding }
import ../rules/farm { row_name, rows_per_block }
import ../rules/lasso { Point }
import ../rules/recovery { Recovery }
import ../state
import ../words
import ./plot { Axis, percent_ticks }
import ./tones { tone }

// A click this many pixels from a dot's center still opens its row.
const click_reach = 8.0

pub table Layout | label: Str | caption: Str {
  dust           | "By dust"  | "Output lost to dust on the day before the sweep"
  night          | "By night" | "Night of the sweep"
}

pub var layout = Layout.dust

pub live x_axis = match @layout {
  :dust => dust_axis(state.results.findings)
  :night => plot.season_axis()
}

// There's room above and below, so that a loop can get round the outermost dots.
pub const y_axis = Axis { low: -7.0, high: 105.0, ticks: percent_ticks([0, 25, 50, 75, 100]) }

pub fn lay_out(choice: Layout) {
  if choice != @layout { state.forget_loops() }
  @layout = choice
}

fn dust_axis(findings: [Finding]) -> Axis {
  dustiest = findings.map(finding => finding.recovery.before).max() else 0
  high = max(6.0, F64(dustiest) / 100.0 * 1.2)
  ticks = percent_ticks([1, 2, 5, 10, 20].filter(percent => F64(percent) < high))
  Axis { low: 0.7, high, ticks, is_logarithmic: true }
}

fn position(found: Recovery) -> Point {
  // The rows of one pass are spread across their night, or they'd hide each other.
  spread = (F64(found.row % rows_per_block) + 0.5) / F64(rows_per_block) - 0.5
  value = match @layout {
    :dust => F64(found.before) / 100.0
    :night => F64(found.night + 1) + spread
  }

  Point { x: @x_axis.across(value), y: y_axis.down(F64(found.won_back)) }
}

// The ids of the recoveries inside a loop.
pub fn caught_by(outline: [Point]) -> List<Int> {
  state.results.findings
    .filter(finding => lasso.encloses(outline, position(finding.recovery)))
    .map(finding => finding.recovery.id())
}

// The dot that a press is on, or else the nearest, if that was only just missed.
pub fn aimed_at(press: PointerEvent) -> Recovery? {
  if dot_under(press) is some(dot) { return dot }
  nearest = try state.results.findings.min_by(it => pixels_to(it.recovery, press))
  if pixels_to(nearest.recovery, press) > click_reach { return none }
  nearest.recovery
}

// Where dots overlap, the browser knows which is on top. The event's own target won't do, since the
// browser may give a finger's press to any dot that the fingertip covers.
fn dot_under(event: PointerEvent) -> Recovery? {
  element = try document.element_from_point(event.client_x, event.client_y)
  id = try element.get_attribute("data-sweep")?.to_int()
  state.results.findings.first_where(finding => finding.recovery.id() == id)?.recovery
}

fn pixels_to(found: Recovery, press: PointerEvent) -> F64 {
  place = position(found)
  (place.x * press.width / 100.0 - press.x).hypot(place.y * press.height / 100.0 - press.y)
}

pub view Dot(finding: Finding, is_lit: Bool) {
  live place = position(finding.recovery)

  <circle
    class="dot tone-{tone(finding.cause)}"
    class.lit={is_lit}
    cx="{@place.x}%"
    cy="{@place.y}%"
    r="3.6"
    data-tip={describe(finding.recovery)}
    data-sweep={finding.recovery.id()}
  />
}

fn describe(found: Recovery) -> Text {
  "{row_name(found.row)}, {words.date(found.night)}: {found.robot.label} won back {found.won_back}%"
    + " (loss {words.loss(found.before)} → {words.loss(found.after)})"
}
