// The routes that people take. Speeds are in the drawing's units for each tick.
import ./events { Field, Mark, Race }
import ./geometry { Point, point }
import ./route { Route }
import ./stadium
import ./warm_up { Tick, second }

const stroll = 9.5
const jog = 13.0
const sprint = 17.0
pub const measuring_time = 7
const typical_lap = 120.0

// How long a winner takes to get to the finish line, and then to jog round.
pub const time_to_line = 1 * second
pub const lap_of_honour_time = 14 * second

// A lap is run as this many straight pieces.
const strides_in_a_lap = 96

// An attempt from start to finish. The athlete sets off down the run-up at `starts`, and lets go or
// takes off at `release`. The area is closed until `ends`, and the route goes on back to the bench.
pub data Trial {
  route: Route,
  starts: Tick,
  release: Tick,
  lands: Tick,
  ends: Tick,
  landing: Point,
}

// `drift` is from -1 to 1, and says where in the sector a throw comes down.
pub fn trial(field: Field, seat: Point, now: Tick, mark: Mark?, drift: F64) -> Trial {
  claim result.release < result.lands < result.ends

  layout = stadium.layout(field)
  var route = Route(seat, now)
  if way_in(field) is some(corner) { route.go(corner, sprint) }
  route.go(layout.start, sprint)
  starts = route.end_tick() + 1
  route.wait_until(starts)

  // A hammer thrower turns across the circle, where the others run.
  route.go(layout.beyond(-6.0), if field == :hammer { 1.3 } else { sprint })
  release = route.end_tick()

  // A throw that's a foul is a poor one too.
  metres = F64(mark else field.typical * 3 / 4) / 100.0
  landing = layout.beyond(metres * layout.scale, drift * layout.spread * 0.6)
  lands = release + if field is :hammer | :javelin { 14 } else { 6 }
  if field is :high_jump | :long_jump { route.reach(landing, F64(lands)) }

  ends = lands + 2
  route.wait_until(ends)
  route.go(seat, jog)
  Trial { route, starts, release, lands, ends, landing }
}

// Where a run-up begins outside the track, the athlete goes out along it, so as to cross the lanes
// on ground that's closed.
table way_in(field: Field) -> Point? {
  :javelin   => point(850.0, 290.0)
  :high_jump => point(176.0, 342.0)
  else       => none
}

// A measurer's trip out to a landing and back, and the tick at which they have the mark.
pub fn measuring(field: Field, from: Point, landing: Point, sets_off: Tick) -> (Route, Tick) {
  var route = Route(from, sets_off)
  route.go(landing + point(9.0, 0.0), jog)
  measured = route.end_tick() + measuring_time
  route.wait_until(measured)
  route.go(stadium.post(field), jog)
  (route, measured)
}

pub fn walk(from: Point, to: Point, sets_off: Tick) -> Route {
  var route = Route(from, sets_off)
  route.go(to, stroll)
  route
}

// How many ticks it takes to show a run that has this time.
pub fn running_time(race: Race, time: Mark) -> F64 {
  typical_lap * F64(race.laps) * F64(time) / F64(race.typical)
}

// A runner goes from the bench to the line, round the track from the gun, and back to the bench.
pub fn run(race: Race, lane: Int, now: Tick, gun: Tick, time: Mark) -> Route {
  seat = stadium.seat(:race(race), lane)
  var route = Route(seat, now)
  route.reach(stadium.track_point(lane, 0.0), F64(now + gun) / 2.0)
  go_round(edit route, lane, race.laps, gun, running_time(race, time))
  route.go(stadium.track_point(lane, 0.025), stroll)
  route.go(seat, stroll)
  route
}

// A winner goes from wherever she is to the line, once round in her lane, and back to the bench.
pub fn lap_of_honour(race: Race, lane: Int, from: Point, now: Tick, leaves_line: Tick) -> Route {
  var route = Route(from, now)
  route.reach(stadium.track_point(lane, 0.0), F64(now + time_to_line))
  go_round(edit route, lane, 1, leaves_line, F64(lap_of_honour_time))
  route.go(stadium.seat(:race(race), lane), stroll)
  route
}

// Waits at the line until `starts`, and then covers some laps evenly in `length` ticks.
fn go_round(edit route: Route, lane: Int, laps: Int, starts: Tick, length: F64) {
  route.wait_until(starts)
  strides = laps * strides_in_a_lap
  for stride in 1..=strides {
    place = stadium.track_point(lane, F64(stride) / F64(strides_in_a_lap))
    route.reach(place, F64(starts) + length * F64(stride) / F64(strides))
  }
}
