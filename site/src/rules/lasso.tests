fn point(x: Int, y: Int) -> Point { Point { x: F64(x), y: F64(y) } }

fn square() -> List<Point> { [point(0, 0), point(10, 0), point(10, 10), point(0, 10)] }

test "a loop holds what's inside it, whichever way and however often it goes round" {
  outline = each(square(), square().reversed(), square() + square())
  (x, y) = (each(-3, 1, 9, 13), each(-3, 1, 9, 13))
  expect encloses(outline, point(x, y)) == (0 < x < 10 and 0 < y < 10)
}

test "a horseshoe leaves out its hollow" {
  horseshoe = [point(0, 0), point(5, 8), point(10, 0), point(10, 10), point(0, 10)]
  expect not encloses(horseshoe, point(5, 4))
  expect encloses(horseshoe, point(1, 8)) and encloses(horseshoe, point(9, 8))
}

test "a point or a straight line holds nothing" {
  expect not encloses([], point(5, 5))
  expect not encloses([point(5, 5)], point(5, 5))
  expect not encloses([point(0, 0), point(10, 10)], point(each(4, 5, 6), 5))
}

// Twice the area of a triangle, which is negative if it goes round the other way.
fn area(a: (u8, u8), b: (u8, u8), c: (u8, u8)) -> Int {
  (Int(b.0) - a.0) * (Int(c.1) - a.1) - (Int(c.0) - a.0) * (Int(b.1) - a.1)
}

test "a triangle holds a point just when the three that it makes with the sides fill it" (
  a: (u8, u8),
  b: (u8, u8),
  c: (u8, u8),
) {
  outline = [a, b, c].map(corner => point(corner.0, corner.1))

  // Points that are level with a corner are the ones that a slip would miscount.
  for y in [a.1, b.1, c.1, 64, 128, 192] {
    for x in 0..256 by 15 {
      at = (u8(x), y)
      parts = [area(at, b, c), area(a, at, c), area(a, b, at)]
      if parts.has(0) { continue }
      expect encloses(outline, point(x, y)) == (parts.sum(it => it.abs()) == area(a, b, c).abs())
    }
  }
}
