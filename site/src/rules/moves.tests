import ./draw
import ./programme { Programme }
import ./weather { wind_of_a_gust }

test "every attempt comes down inside its danger area, while that's still closed" (
  seed: u16,
  is_gusting: Bool,
) {
  for card in draw.lineup(Programme.grand_final, seed).cards {
    :field(field) = card.event else continue
    for line, entry in card.entries {
      for round, effort in entry.efforts {
        drift = F64(round - 1)
        wind = if is_gusting { wind_of_a_gust(card.event) } else { :calm }
        mark = effort.potential.map(it => wind.carry(it))
        made = trial(field, stadium.seat(card.event, line), 100, mark, drift)
        expect stadium.is_in_danger_area(field, made.landing)
        expect 100 < made.starts < made.release < made.lands < made.ends
        expect made.route.destination() == stadium.seat(card.event, line)
      }
    }
  }
}
