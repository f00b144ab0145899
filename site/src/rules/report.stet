// What goes on the results sheet: the standings, and what the marshal's timing had to do with them.
import ./events { Event, Performance, unaided }
import ./meet { Meet }
import ./scorecard { Attempt, Entry, Scorecard, has_record, is_best_of, place_earned }
import ./warm_up { Timing }
import ./weather { Wind }

// What became of the best effort that an athlete had in them. A gust is blamed only at a peak.
pub type Fate = made | mistimed(Timing) | gusted(Wind) | never_taken

pub data Result {
  name: Text,
  place: Int?,
  attempts: List<Attempt>,
  best: Performance?,
  has_withdrawn: Bool,
  previous_best: Performance,
  best_effort: Performance,
  best_round: Int,
  fate: Fate,
}

// An event's results from first place down, with those who have no mark at the end.
pub fn standings(meet: Meet, event: Event) -> List<Result> {
  claim every i in 1..result.size {
    if result[i].place is some(place) { result[i - 1].place is some(above) and above <= place }
  }

  // Every entrant has a row of their own, and there are no others.
  spec entries = meet.cards[event].entries
  claim result.size == entries.size
  claim every entry in entries {
    any row in result { is_row_of(row, meet, event, entry) }
  }

  claim every row in result {
    any entry in entries { is_row_of(row, meet, event, entry) }
  }

  card = meet.cards[event]
  var results = List<Result>()
  for line, place in card.places() {
    invariant results.size == line
    invariant every i, row in results { is_row_of(row, meet, event, card.entries[i]) }

    entry = card.entries[line]
    best_effort = entry.efforts[entry.best_round].potential else panic("a best effort is no foul")
    results.push(Result {
      name: meet.athletes[entry.athlete].name(),
      place,
      attempts: entry.attempts,
      best: card.best(line),
      has_withdrawn: entry.has_withdrawn,
      previous_best: unaided(entry.personal_best),
      best_effort: unaided(best_effort),
      best_round: entry.best_round,
      fate: fate_of(card, line),
    })
  }

  results.sort_by(row => (row.place is none, row.place else 0))
  results
}

// The row has this entrant's name, with the place, the marks and the withdrawal that are theirs.
// It credits them with no personal best that they didn't make.
spec fn is_row_of(row: Result, meet: Meet, event: Event, entry: Entry) -> Bool {
  card = meet.cards.get(event) else return false
  athlete = meet.athletes.get(entry.athlete) else return false
  row.name == "{athlete.given_name} {athlete.surname}"
    and row.place == place_earned(card, entry)
    and row.attempts == entry.attempts
    and is_best_of(card.event, entry.attempts, row.best?.mark)
    and row.has_withdrawn == entry.has_withdrawn
    and row.previous_best == unaided(entry.personal_best)
    and if row.fate == :made { has_record(card.event, entry) }
}

fn fate_of(card: Scorecard, line: Int) -> Fate {
  entry = card.entries[line]
  attempt = entry.attempts.get(entry.best_round) else return :never_taken
  if card.has_personal_best(line) { return :made }
  if attempt.timing == :peak { :gusted(attempt.wind) } else { :mistimed(attempt.timing) }
}

pub fn best_efforts_made(meet: Meet) -> List<(Event, Result)> {
  meet.cards.keys().flat_map(event => {
    standings(meet, event).filter(row => row.fate == :made).map(row => (event, row))
  })
}

// Each group of rows that have the same best mark, with a w or without, but not the same place.
pub fn settled_ties(rows: [Result]) -> List<List<Result>> {
  var ties = List<List<Result>>()
  for best in Set.of(rows.filter_map(row => row.best?.mark)) {
    tied = rows.filter(row => row.best?.mark == best)
    if tied.any(row => row.place != tied[0].place) { ties.push(tied) }
  }

  ties
}

// Whoever would have won with every attempt at a peak and in calm, but didn't.
pub fn denied_winners(meet: Meet, event: Event) -> List<Text> {
  places = meet.cards[event].places()
  var names = List<Text>()
  for line, ideal in meet.cards[event].ideal_places() {
    if ideal == 1 and places[line] != 1 { names.push(meet.athlete_on(event, line).name()) }
  }

  names
}

// `minutes_late` is negative if the meet ended early.
pub data Review { entries: Int, best_efforts: Int, withdrawals: Int, minutes_late: Int }

pub fn review(meet: Meet) -> Review {
  cards = meet.cards.values()
  Review {
    entries: cards.sum(card => Int(card.entries.size)),
    best_efforts: cards.sum(card => card.personal_bests()),
    withdrawals: cards.sum(card => card.entries.count(entry => entry.has_withdrawn)),
    minutes_late: meet.minutes_late(),
  }
}

// Each goal that's met earns a star.
pub type Goal = nobody_lost | on_schedule | best_efforts

pub fn Review.best_efforts_wanted(self) -> Int { (@entries * 3).ceil_div(4) }

pub fn Review.meets(self, goal: Goal) -> Bool {
  match goal {
    :nobody_lost => @withdrawals == 0

    // Otherwise the quickest way to finish would be to let everyone go home.
    :on_schedule => @withdrawals == 0 and @minutes_late <= 0
    :best_efforts => @best_efforts >= @best_efforts_wanted()
  }
}

pub fn Review.stars(self) -> Int { Goal.all.count(goal => @meets(goal)) }
