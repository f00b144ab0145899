// Where one person is at every moment from now on.
import ./geometry { Point }
import ./warm_up { Tick }

// The time is in ticks, and may fall between two of them.
data Stop { place: Point, time: F64 }

// The person goes straight from each stop to the next, and stays at the last one.
pub type Route { stops: List<Stop> }
  claim not @stops.is_empty()

pub fn Route.new(place: Point, now: Tick) -> Route {
  Route { stops: [Stop { place, time: F64(now) }] }
}

pub fn Route.destination(self) -> Point { @stops[@stops.size - 1].place }
pub fn Route.start_time(self) -> F64 { @stops[0].time }
pub fn Route.end_time(self) -> F64 { @stops[@stops.size - 1].time }
pub fn Route.end_tick(self) -> Tick { @end_time().ceil().to_int_clamped() }

pub fn Route.reach(edit self, place: Point, time: F64) { @stops.push(Stop { place, time }) }

// The speed is the distance covered in a tick.
pub fn Route.go(edit self, place: Point, speed: F64) {
  @reach(place, @end_time() + (place - @destination()).length() / speed)
}

pub fn Route.wait_until(edit self, tick: Tick) {
  @reach(@destination(), max(@end_time(), F64(tick)))
}

pub fn Route.place_at(self, time: F64) -> Point {
  if time >= @end_time() { return @destination() }
  passed = @stops.partition_point(stop => stop.time <= time)
  if passed == 0 { return @stops[0].place }
  (from, to) = (@stops[passed - 1], @stops[passed])
  from.place.mix(to.place, (time - from.time) / (to.time - from.time))
}

// The places that are still to be passed, beginning with the present one.
pub fn Route.way_ahead(self, time: F64) -> List<Point> {
  [@place_at(time)] + @stops.filter(stop => stop.time > time).map(stop => stop.place)
}
