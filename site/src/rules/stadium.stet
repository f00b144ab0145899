// Where everything is. The rules and the drawing both take their shapes from here, so the ground
// that looks dangerous is the ground that is.
import math { pi }
import ./events { Event, Field }
import ./geometry { Area, Point, heading, point }

pub const left_bend = point(300.0, 290.0)
pub const right_bend = point(700.0, 290.0)
pub const infield_radius = 180.0
pub const lane_width = 13.0
pub const lane_count = 4

// A person counts as being in an area if any part of this circle around their feet is.
const body_radius = 7.0

// An attempt runs from `start` to `line`, and goes on in that direction. `half_width` is that of
// the run-up. A throw can stray by `spread` degrees either way, and nothing gets beyond `reach`.
// `scale` is how far a metre of the mark is drawn.
pub data Layout { start: Point, line: Point, half_width: F64, spread: F64, reach: F64, scale: F64 }

pub fn layout(field: Field) -> Layout {
  (start, line) = run_up_ends(field)
  match field {
    :hammer => Layout { start, line, half_width: 19.0, spread: 17.0, reach: 398.0, scale: 5.4 }
    :javelin => Layout { start, line, half_width: 12.0, spread: 14.5, reach: 400.0, scale: 6.0 }
    :high_jump => Layout { start, line, half_width: 20.0, spread: 0.0, reach: 42.0, scale: 12.0 }
    :long_jump => Layout { start, line, half_width: 13.0, spread: 0.0, reach: 92.0, scale: 10.0 }
  }
}

table run_up_ends(field: Field) -> (Point, Point) {
  :hammer    => (point(238.0, 160.0), point(257.0, 171.0))
  :javelin   => (point(968.0, 290.0), point(800.0, 290.0))
  :high_jump => (point(72.0, 444.0), point(196.0, 322.0))
  :long_jump => (point(305.0, 447.0), point(470.0, 447.0))
}

pub fn Layout.forward(self) -> Point { (@line - @start).normalize_or_zero() }

// The point that's `distance` beyond the line, at an angle to straight ahead.
pub fn Layout.beyond(self, distance: F64, degrees: F64 = 0.0) -> Point {
  @line + @forward().rotate(heading(degrees)) * distance
}

// The run-up, and all the ground where the attempt could come down.
fn Layout.danger_area(self) -> Area {
  side = @forward().perpendicular() * @half_width
  back = @start - @forward() * 10.0
  run_up: List<Point> = [@line + side, back + side, back - side, @line - side]
  if @spread == 0.0 {
    return Area(run_up + [@beyond(@reach) - side, @beyond(@reach) + side])
  }

  Area(run_up + List.filled_by(7, i => @beyond(@reach, @spread * F64(i - 3) / 3.0)))
}

const danger_areas: List<Area> = Field.all.map(field => layout(field).danger_area())

pub fn danger_outline(field: Field) -> List<Point> { danger_areas[Int(field)].outline }

pub fn is_in_danger_area(field: Field, place: Point) -> Bool {
  danger_areas[Int(field)].touches(place, body_radius)
}

// Whether two events' danger areas overlap.
pub table share_ground(field: Field, other: Field) -> Bool {
  :hammer                | :javelin or :long_jump => true
  :javelin or :long_jump | :hammer                => true
  _                      | _                      => field == other
}

const seat_width = 24.0

// Where the first athlete of an event waits. The others are to the right.
pub table bench(event: Event) -> Point {
  :field(:hammer)    => point(345.0, 146.0)
  :field(:javelin)   => point(752.0, 238.0)
  :field(:high_jump) => point(232.0, 378.0)
  :field(:long_jump) => point(338.0, 418.0)
  :race(:one_lap)    => point(650.0, 448.0)
  :race(:two_laps)   => point(665.0, 414.0)
  :race(:mile)       => point(680.0, 380.0)
}

pub fn seat(event: Event, line: Int) -> Point { bench(event) + point(seat_width * F64(line), 0.0) }

// Where an event's official waits.
pub table post(field: Field) -> Point {
  :hammer    => point(585.0, 196.0)
  :javelin   => point(492.0, 178.0)
  :high_jump => point(176.0, 268.0)
  :long_jump => point(596.0, 446.0)
}

// The place in a lane, counted from 0, after running some laps from the finish line. Everyone takes
// a bend in the same share of a lap, so whoever looks ahead is ahead.
pub fn track_point(lane: Int, laps: F64) -> Point {
  radius = infield_radius + lane_width * (F64(lane) + 0.5)
  straight = right_bend.x - left_bend.x
  bend = pi * infield_radius

  // The second half of a lap is the first half turned upside down.
  share = laps.floor_mod(1.0)
  distance = share.floor_mod(0.5) * 2.0 * (bend + straight)
  place = if distance < bend {
    right_bend + heading(90.0 - 180.0 * distance / bend) * radius
  } else {
    right_bend - point(distance - bend, radius)
  }

  if share < 0.5 { place } else { left_bend + right_bend - place }
}
