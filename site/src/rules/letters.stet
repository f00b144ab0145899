// The three letters under a station's number, and whom each of them is for just now.
import ./events { Event, Field }
import ./meet { Meet, Order }

// `keys` has a letter for each station, in the order of the cards.
pub table Letter | keys: Str {
  top            | "qwert"
  middle         | "asdfg"
  bottom         | "zxcvb"
}

// Stations are numbered from 1.
pub fn Letter.key(self, number: Int) -> Text { @keys[number - 1..number] }

// What this letter does on an event's card. It's none if there's nobody for it.
pub fn Letter.order(self, meet: Meet, event: Event) -> Order? {
  match self {
    :top => :rewarm(event, try line_to_warm_up(meet, event))
    :middle => {
      :field(field) = event else return none
      :choose(field, try line_to_choose(meet, field))
    }
    :bottom => :fetch(event, try line_to_fetch(meet, event))
  }
}

// Those whose turn it is come first, then the one whose peak ended longest ago, then the highest.
fn line_to_warm_up(meet: Meet, event: Event) -> Int? {
  claim if result is some(line) { meet.can_rewarm(event, line) }
  claim every line in 0..meet.cards[event].entries.size {
    if meet.can_rewarm(event, line) {
      result is some(first) and is_no_less_urgent(meet, event, first, line)
    }
  }

  lines(meet, event).filter(line => meet.can_rewarm(event, line)).min_by(line => {
    (not meet.cards[event].is_due(line), meet.athlete_on(event, line).warm_up.peak_until, line)
  })
}

spec fn is_no_less_urgent(meet: Meet, event: Event, line: Int, other: Int) -> Bool {
  card = meet.cards[event]
  if card.is_due(line) != card.is_due(other) { return card.is_due(line) }
  ended = meet.athlete_on(event, line).warm_up.peak_until
  other_ended = meet.athlete_on(event, other).warm_up.peak_until
  ended < other_ended or (ended == other_ended and line <= other)
}

// The next one down the card. After the lowest it's the chosen athlete again, which drops them.
fn line_to_choose(meet: Meet, field: Field) -> Int? {
  choosable = lines(meet, :field(field)).filter(line => meet.can_choose(field, line))
  chosen = meet.choices.get(field) else return choosable.first()
  choosable.first_where(line => line > chosen) else chosen
}

fn line_to_fetch(meet: Meet, event: Event) -> Int? {
  lines(meet, event).first_where(line => meet.can_fetch(event, line))
}

fn lines(meet: Meet, event: Event) -> List<Int> {
  List.filled_by(meet.cards[event].entries.size, line => line)
}
