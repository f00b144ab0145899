// Points and patches of ground, in the stadium drawing's units, with y pointing down.
import vectors { Vec2, vec2 }

pub type Point = Vec2<F64>

pub fn point(x: F64, y: F64) -> Point { vec2(x, y) }

// A step of length 1, at an angle that's measured clockwise from the right.
pub fn heading(degrees: F64) -> Point {
  point(degrees.to_radians().cos(), degrees.to_radians().sin())
}

// A polygon. It keeps the corners of the box around it, since most points are nowhere near.
pub type Area { pub readonly outline: List<Point>, low: Point, high: Point }

pub fn Area.new(take outline: List<Point>) -> Area {
  var low = outline[0], high = outline[0]
  for corner in outline { (low, high) = (low.min(corner), high.max(corner)) }
  Area { outline, low, high }
}

// Whether any part of a circle is in the area.
pub fn Area.touches(self, center: Point, radius: F64) -> Bool {
  if center.x < @low.x - radius or center.x > @high.x + radius { return false }
  if center.y < @low.y - radius or center.y > @high.y + radius { return false }

  // A point is inside if a line from it to the right crosses an odd number of edges.
  var is_inside = false
  for i, from in @outline {
    to = @outline[(i + 1) % @outline.size]
    if distance_to_edge(center, from, to) <= radius { return true }
    if is_left_of_edge(center, from, to) { is_inside = not is_inside }
  }

  is_inside
}

fn is_left_of_edge(place: Point, from: Point, to: Point) -> Bool {
  if (from.y > place.y) == (to.y > place.y) { return false }
  place.x < from.x + (to.x - from.x) * (place.y - from.y) / (to.y - from.y)
}

fn distance_to_edge(place: Point, from: Point, to: Point) -> F64 {
  edge = to - from
  along = ((place - from).dot(edge) / edge.length_squared()).clamp(0.0, 1.0)
  (place - from.mix(to, along)).length()
}
