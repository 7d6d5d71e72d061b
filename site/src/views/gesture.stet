// Follows one pointer from its press to its release, or the pen that the arrow keys move.
import ../rules/lasso { Point }
import ../rules/recovery { Recovery }

// A press that stays within this many pixels is a click, since no hand is quite still.
const click_slack = 6.0

// A fingertip rolls further, and Chromium takes a touch that stays within this for a tap.
const tap_slack = 15.0

// An arrow key moves the pen by this percent of the element.
const pen_step = 2.0

// `outline` is in percents of the element, and `start` and `size` are in pixels. `dot` is the one
// that the press landed on. The pen has no pointer, and never clicks.
pub type Stroke {
  pub readonly pointer: Int?,
  pub readonly adds: Bool,
  pub readonly dot: Recovery? = none,
  pub readonly outline: List<Point>,
  pub readonly is_loop: Bool = false,
  start: Point = Point { x: 0.0, y: 0.0 },
  size: Point = Point { x: 0.0, y: 0.0 },
}

pub fn Stroke.new(press: PointerEvent, dot: Recovery?) -> Stroke {
  start = Point { x: press.x, y: press.y }
  size = Point { x: press.width, y: press.height }
  Stroke { pointer: press.id, adds: press.shift, dot, outline: [in_percents(press)], start, size }
}

pub fn Stroke.extend(edit self, move: PointerEvent) {
  @outline.push(in_percents(move))
  slack = if move.touch { tap_slack } else { click_slack }
  if (move.x - @start.x).hypot(move.y - @start.y) > slack { @is_loop = true }
}

pub fn Stroke.with_pen(pen: Point, adds: Bool) -> Stroke {
  Stroke { pointer: none, adds, outline: [pen] }
}

pub fn Stroke.follow_pen(edit self, pen: Point) {
  @outline.push(pen)
  @is_loop = true
}

// Where an arrow key takes the pen. This is none for any other key.
pub fn pen_after(key: Str, pen: Point) -> Point? {
  match key {
    "ArrowLeft" => within_edges(pen.x - pen_step, pen.y)
    "ArrowRight" => within_edges(pen.x + pen_step, pen.y)
    "ArrowUp" => within_edges(pen.x, pen.y - pen_step)
    "ArrowDown" => within_edges(pen.x, pen.y + pen_step)
    else => none
  }
}

// How many pixels the press was from a point that's given in percents.
pub fn Stroke.distance_to(self, point: Point) -> F64 {
  (point.x * @size.x / 100.0 - @start.x).hypot(point.y * @size.y / 100.0 - @start.y)
}

fn in_percents(event: PointerEvent) -> Point {
  within_edges(100.0 * event.x / event.width, 100.0 * event.y / event.height)
}

// A loop may stray past the plot's edge, and is then drawn along it.
fn within_edges(x: F64, y: F64) -> Point {
  Point { x: x.clamp(0.0, 100.0), y: y.clamp(0.0, 100.0) }
}
