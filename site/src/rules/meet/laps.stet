// The lap of honour. It's run on the ground like any other route, so it holds the run-ups that it
// crosses. The track knows nothing of it, so no gun waits.
part of meet

// The lines of the runners who take a race's lap, and the tick at which they're round.
pub data Lap { lines: List<Int>, ends: Tick }

// Whether this athlete has set off on a lap of honour, and isn't round yet.
pub fn Meet.is_on_lap(self, id: AthleteId) -> Bool {
  @laps.any(
    (race, lap) => @now() < lap.ends and lap.lines.any(line => @id_on(:race(race), line) == id)
  )
}

fn Meet.begin_lap(edit self, race: Race) {
  lines = @free_winners(race)
  if lines.is_empty() { return }

  // They wait together at the line, if any of them would run into an attempt that's under way.
  var leaves_line = @now() + moves.time_to_line
  while lines.any(line => @ground.crossed_by(@plan_lap(race, line, leaves_line)) is not none) {
    leaves_line += 1
  }

  ends = leaves_line + moves.lap_of_honour_time
  if @sky.has_storm_during(@now(), ends) { return }

  for line in lines {
    winner = Person.athlete(@id_on(:race(race), line))
    route = @plan_lap(race, line, leaves_line)
    if not @ground.send(winner, route) { panic("every lap was found to be safe") }
  }

  @laps[race] = Lap { lines, ends }
  @announce(:lap(race))
}

// The lines of those who are placed first in a race, and have no attempt to come.
fn Meet.free_winners(self, race: Race) -> List<Int> {
  var lines = List<Int>()
  for line, place in @cards[:race(race)].places() {
    if place == 1 and not @has_more_to_do(@id_on(:race(race), line)) { lines.push(line) }
  }

  lines
}

fn Meet.plan_lap(self, race: Race, line: Int, leaves_line: Tick) -> Route {
  from = @ground.place_of(:athlete(@id_on(:race(race), line)))
  moves.lap_of_honour(race, line, from, @now(), leaves_line)
}
