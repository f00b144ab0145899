// Who won an event that's over, as its button, the announcer and the top bar all put it.
import ../rules/events { Event }
import ../rules/meet { Meet }

pub fn outcome(meet: Meet, event: Event) -> Text {
  card = meet.cards[event]
  var winners = List<Text>(), marks = List<Text>()
  for line, place in card.places() {
    if place != 1 { continue }
    winners.push(meet.athlete_on(event, line).surname)
    marks.push(event.with_unit(card.best(line) else panic("a winner has a mark")))
  }

  if winners.is_empty() {
    "Nobody made a mark"
  } else {
    // Those who share a win have the same mark, but it may be wind-aided for only some.
    written = if marks.all(mark => mark == marks[0]) { marks[0] } else { marks.join(" and ") }
    "Won by {winners.join(" and ")} with {written}"
  }
}
