fn point(x: Int, y: Int) -> Point { Point { x: F64(x), y: F64(y) } }

fn square() -> List<Point> { [point(0, 0), point(10, 0), point(10, 10), point(0, 10)] }

test "a loop holds what's inside it, whichever way and however often it goes round" {
  outline = each(square(), square().reversed(), square() + square())
  (x, y) = (each(-3, 1, 9, 13), each(-3, 1, 9, 13))
  expect encloses(outline, point(x, y)) == (0 < x < 10 and 0 < y < 10)
}

test "a horseshoe leaves out its hollow" {
  horseshoe = [point(0, 0), point(5, 8), point(10, 0), point(10, 10), point(0, 10)]
  expect not encloses(horseshoe, point(5, 4))
  expect encloses(horseshoe, point(1, 8)) and encloses(horseshoe, point(9, 8))
}

test "a point or a straight line holds nothing" {
  expect not encloses([], point(5, 5))
  expect not encloses([point(5, 5)], point(5, 5))
  expect not encloses([point(0, 0), point(10, 10)], point(each(4, 5, 6), 5))
}
