import ./draw
import ./programme { Programme }

test "every attempt comes down inside its danger area, while that's still closed" (seed: u16) {
  for card in draw.lineup(Programme.grand_final, seed).cards {
    :field(field) = card.event else continue
    for line, entry in card.entries {
      for round, effort in entry.efforts {
        drift = F64(round - 1)
        made = trial(field, stadium.seat(card.event, line), 100, effort.potential, drift)
        expect stadium.is_in_danger_area(field, made.landing)
        expect 100 < made.starts < made.release < made.lands < made.ends
        expect made.route.destination() == stadium.seat(card.event, line)
      }
    }
  }
}
