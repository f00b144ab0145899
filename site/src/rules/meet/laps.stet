// The lap of honour. It's run on the ground like any other route, so it holds the run-ups that it
// crosses. The track knows nothing of it, so no gun waits.
part of meet

// The lines of the runners who take a race's lap, and the tick at which they're round.
pub data Lap { lines: List<Int>, ends: Tick }

spec fn is_winners_lap(cards: Map<Event, Scorecard>, race: Race, lap: Lap) -> Bool {
  card = cards.get(:race(race)) else return false
  card.is_complete()
    and (every line in lap.lines { is_placed_first(card, line) })
    and every later in 1..lap.lines.size { lap.lines[later - 1] < lap.lines[later] }
}

spec fn is_placed_first(card: Scorecard, line: Int) -> Bool {
  0 <= line < card.entries.size and place_earned(card, card.entries[line]) == 1
}

// The runner on this line is placed first, and has had or given up her attempts in every event.
spec fn has_earned_lap(cards: Map<Event, Scorecard>, race: Race, line: Int) -> Bool {
  card = cards.get(:race(race)) else return false
  is_placed_first(card, line) and every _, other in cards {
    if other.line_of(card.entries[line].athlete) is some(hers) {
      other.entries[hers].has_withdrawn or other.entries[hers].attempts.size >= other.allotted
    }
  }
}

spec fn keeps_laps(before: Map<Race, Lap>, after: Map<Race, Lap>) -> Bool {
  every race, lap in before { after.get(race) == lap }
}

// A new lap is that of a race which had no result before, and it doesn't run into the storm.
spec fn begins_laps_in_time(before: Meet, after: Meet) -> Bool {
  every race, lap in after.laps {
    before.laps.has(race)
      or (not is_run(before, race) and is_clear_of_storm(after.sky, after.ground.now, lap.ends))
  }
}

// Whether this athlete has set off on a lap of honour, and isn't round yet.
pub fn Meet.is_on_lap(self, id: AthleteId) -> Bool {
  @laps.any(
    (race, lap) => @now() < lap.ends and lap.lines.any(line => @id_on(:race(race), line) == id)
  )
}

fn Meet.begin_lap(edit self, race: Race) {
  proved require is_run(self, race) and not @laps.has(race)

  // A lap is no attempt. It alters no card, and no warm-up, pitch or gun.
  claim identical(self, Meet { ..old self, ground: @ground, laps: @laps, news: @news })
  claim every other, _ in @laps { other == race or (old @laps).has(other) }

  // It's for just those who have earned it. With no attempt under way, only the storm denies them.
  claim if @laps.get(race) is some(lap) {
    every line: Int { lap.lines.has(line) == has_earned_lap(@cards, race, line) }
  }

  spec round = (old @now()) + 15 * second
  claim if (old @ground.closures).is_empty() and is_clear_of_storm(@sky, @now(), round) {
    every line: Int {
      if has_earned_lap(@cards, race, line) { @laps.get(race)?.ends == round }
    }
  }

  lines = @free_winners(race)
  if lines.is_empty() { return }

  // They wait together at the line, if any of them would run into an attempt that's under way.
  var leaves_line = @now() + moves.time_to_line
  while lines.any(line => @ground.crossed_by(@plan_lap(race, line, leaves_line)) is not none) {
    leaves_line += 1
  }

  ends = leaves_line + moves.lap_of_honour_time
  if @sky.has_storm_during(@now(), ends) { return }

  for line in lines {
    winner = Person.athlete(@id_on(:race(race), line))
    route = @plan_lap(race, line, leaves_line)
    if not @ground.send(winner, route) { panic("every lap was found to be safe") }
  }

  @laps[race] = Lap { lines, ends }
  @announce(:lap(race))
}

// The lines of those who are placed first in a race, and have no attempt to come.
fn Meet.free_winners(self, race: Race) -> List<Int> {
  claim every line: Int { result.has(line) == has_earned_lap(@cards, race, line) }
  claim every later in 1..result.size { result[later - 1] < result[later] }

  var lines = List<Int>()
  for line, place in @cards[:race(race)].places() {
    if place == 1 and not @has_more_to_do(@id_on(:race(race), line)) { lines.push(line) }
  }

  lines
}

fn Meet.plan_lap(self, race: Race, line: Int, leaves_line: Tick) -> Route {
  from = @ground.place_of(:athlete(@id_on(:race(race), line)))
  moves.lap_of_honour(race, line, from, @now(), leaves_line)
}
