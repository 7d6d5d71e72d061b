// The geometry of a loop that's drawn by hand.

pub data Point { x: F64, y: F64 }

// The loop is closed by a straight line back to its start. This counts how often it winds round
// the point, so going round a dot twice still catches it.
pub fn encloses(outline: [Point], point: Point) -> Bool {
  var turns = 0
  for at, from in outline {
    to = outline[(at + 1) % outline.size]
    side = (to.x - from.x) * (point.y - from.y) - (point.x - from.x) * (to.y - from.y)
    if from.y <= point.y < to.y and side > 0.0 { turns += 1 }
    if to.y <= point.y < from.y and side < 0.0 { turns -= 1 }
  }

  turns != 0
}
