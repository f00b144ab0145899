// An L, whose notch is at the top right.
const corner = Area([
  point(0.0, 0.0),
  point(10.0, 0.0),
  point(10.0, 20.0),
  point(30.0, 20.0),
  point(30.0, 30.0),
  point(0.0, 30.0),
])

test "a circle touches an area if it's inside, or reaches over an edge" {
  expect corner.touches(point(5.0, 20.0), 1.0)
  expect corner.touches(point(12.0, 5.0), 2.5)
  expect corner.touches(point(-2.0, 5.0), 2.5)
}

test "a circle that's in a notch, or just off a corner, doesn't" {
  expect not corner.touches(point(20.0, 10.0), 2.5)
  expect not corner.touches(point(-2.0, -2.0), 2.5)
  expect not corner.touches(point(100.0, 25.0), 2.5)
}

// How far a point is from a rectangle, which is 0 inside it.
fn distance_to_box(place: Point, low: Point, high: Point) -> F64 {
  (place - point(place.x.clamp(low.x, high.x), place.y.clamp(low.y, high.y))).length()
}

test "on every side, the L is touched just when one of its two rectangles is" {
  for x in -6..=36 {
    for y in -6..=36 {
      place = point(F64(x), F64(y))
      upright = distance_to_box(place, point(0.0, 0.0), point(10.0, 30.0))
      foot = distance_to_box(place, point(0.0, 20.0), point(30.0, 30.0))
      expect corner.touches(place, 2.5) == (min(upright, foot) <= 2.5)
    }
  }
}
