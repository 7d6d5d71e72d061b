// Follows one pointer from its press to its release.
import ../rules/lasso { Point }
import ../rules/recovery { Recovery }

// A press that stays within this many pixels is a click, since no hand is quite still.
const click_slack = 6.0

// `outline` is in percents of the element, and `start` and `size` are in pixels. `dot` is the one
// that the press landed on.
pub type Stroke {
  pub readonly pointer: Int,
  pub readonly adds: Bool,
  pub readonly dot: Recovery?,
  pub readonly outline: List<Point>,
  pub readonly is_loop: Bool = false,
  start: Point,
  size: Point,
}

pub fn Stroke.new(press: PointerEvent, dot: Recovery?) -> Stroke {
  start = Point { x: press.x, y: press.y }
  size = Point { x: press.width, y: press.height }
  Stroke { pointer: press.id, adds: press.shift, dot, outline: [in_percents(press)], start, size }
}

pub fn Stroke.extend(edit self, move: PointerEvent) {
  @outline.push(in_percents(move))
  if (move.x - @start.x).hypot(move.y - @start.y) > click_slack { @is_loop = true }
}

// How many pixels the press was from a point that's given in percents.
pub fn Stroke.distance_to(self, point: Point) -> F64 {
  (point.x * @size.x / 100.0 - @start.x).hypot(point.y * @size.y / 100.0 - @start.y)
}

// A loop may stray past the plot's edge, and is then drawn along it.
fn in_percents(event: PointerEvent) -> Point {
  Point {
    x: (100.0 * event.x / event.width).clamp(0.0, 100.0),
    y: (100.0 * event.y / event.height).clamp(0.0, 100.0),
  }
}
