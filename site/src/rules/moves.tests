import ./draw
import ./programme { Programme }
import ./weather { wind_of_a_gust }

test "every attempt comes down inside its danger area, while that's still closed" (
  seed: u16,
  is_gusting: Bool,
) {
  for card in draw.lineup(Programme.grand_final, seed).cards {
    :field(field) = card.event else continue
    for line, entry in card.entries {
      for round, effort in entry.efforts {
        drift = F64(round - 1)
        wind = if is_gusting { wind_of_a_gust(card.event) } else { :calm }
        mark = effort.potential.map(it => wind.carry(it))
        made = trial(field, stadium.seat(card.event, line), 100, mark, drift)
        expect stadium.is_in_danger_area(field, made.landing)
        expect 100 < made.starts < made.release < made.lands < made.ends
        expect made.route.destination() == stadium.seat(card.event, line)
      }
    }
  }
}

// Waiting at the line wouldn't make a lap safe if it did.
test "a winner's way to the line crosses no danger area, wherever she has got to since her finish" {
  race = each(Race.one_lap, Race.two_laps, Race.mile)
  lane = each(0..stadium.lane_count)
  raced = run(race, lane, 0, 30, race.typical)
  for result in 30 + 120 * race.laps..=raced.end_tick() {
    lap = lap_of_honour(race, lane, raced.place_at(F64(result)), result, result + 10)
    for tick in result..=result + 10 {
      expect Field.all.all(field => not stadium.is_in_danger_area(field, lap.place_at(F64(tick))))
    }
  }
}
