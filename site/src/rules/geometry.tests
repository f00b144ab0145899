// An L, whose notch is at the top right.
const corner = Area([
  point(0.0, 0.0),
  point(10.0, 0.0),
  point(10.0, 20.0),
  point(30.0, 20.0),
  point(30.0, 30.0),
  point(0.0, 30.0),
])

test "a circle touches an area if it's inside, or reaches over an edge" {
  expect corner.touches(point(5.0, 20.0), 1.0)
  expect corner.touches(point(12.0, 5.0), 2.5)
  expect corner.touches(point(-2.0, 5.0), 2.5)
}

test "a circle that's in a notch, or just off a corner, doesn't" {
  expect not corner.touches(point(20.0, 10.0), 2.5)
  expect not corner.touches(point(-2.0, -2.0), 2.5)
  expect not corner.touches(point(100.0, 25.0), 2.5)
}
