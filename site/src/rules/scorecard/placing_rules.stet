// What a card's places and best marks have to be, as its claims put it. None of this runs.
part of scorecard

// An athlete is placed behind just those who beat them, and has no place without a valid mark.
pub spec fn place_earned(card: Scorecard, entry: Entry) -> Int? {
  own = scores(card.event, entry.attempts)
  if own.is_empty() { return none }
  some(1 + card.entries.count(rival => ranking.is_ahead(scores(card.event, rival.attempts), own)))
}

// The attempts that count, from the best down. The longer a race takes, the lower it scores.
spec fn scores(event: Event, attempts: [Attempt]) -> [Int] {
  ranking.descending(attempts.filter_map(attempt => score(event, attempt)))
}

spec fn score(event: Event, attempt: Attempt) -> Int? {
  mark = try attempt.mark
  if not attempt.is_official { return none }
  some(if event is :race(_) { -mark } else { mark })
}

// The best is a mark that counts, and none that counts is better. It's none if no mark counts.
pub spec fn is_best_of(event: Event, attempts: [Attempt], best: Mark?) -> Bool {
  mark = best else return every attempt in attempts { score(event, attempt) is none }
  (any attempt in attempts { attempt.is_official and attempt.mark == mark })
    and every attempt in attempts {
      if attempt.is_official and attempt.mark is some(other) {
        if event is :race(_) { mark <= other } else { mark >= other }
      }
    }
}

// A personal best is a mark that counts, beats the athlete's old one, and had no gust behind it.
pub spec fn is_record(event: Event, entry: Entry, attempt: Attempt) -> Bool {
  to_beat = if event is :race(_) { -entry.personal_best } else { entry.personal_best }
  attempt.wind != :behind and score(event, attempt) is some(scored) and scored > to_beat
}

// Nothing else that the athlete does cancels one.
pub spec fn has_record(event: Event, entry: Entry) -> Bool {
  any attempt in entry.attempts { is_record(event, entry, attempt) }
}

// Nobody is placed level with or behind an athlete whose every mark they've beaten.
pub proof fn a_better_best_is_placed_higher(card: Scorecard, line: Int, rival: Int, best: Attempt) {
  require 0 <= line < card.entries.size and 0 <= rival < card.entries.size
  require card.entries[line].attempts.has(best)
  require score(card.event, best) is some(ours) and every attempt in card.entries[rival].attempts {
    if score(card.event, attempt) is some(theirs) { theirs < ours }
  }

  claim place_earned(card, card.entries[line]) is some(place)
    and if place_earned(card, card.entries[rival]) is some(other) { place < other }

  winner = scores(card.event, card.entries[line].attempts)
  loser = scores(card.event, card.entries[rival].attempts)
  ours = score(card.event, best) else 0
  prove winner.size > 0 and winner[0] >= ours
  if loser.is_empty() { return }
  prove card.entries[rival].attempts.filter_map(attempt => score(card.event, attempt)).has(loser[0])

  // Whoever beats the winner beats the loser too, and so does the winner.
  prove every entry in card.entries {
    marks = scores(card.event, entry.attempts)
    if ranking.is_ahead(marks, winner) { ranking.is_ahead(marks, loser) }
  }
}

// These say the same of a bare series of marks, which is what `places_by` is given.
spec fn merit(event: Event, mark: Mark?) -> Int? {
  it = try mark
  some(if event is :race(_) { -it } else { it })
}

spec fn in_order(event: Event, series: [Mark?]) -> [Int] {
  ranking.descending(series.filter_map(mark => merit(event, mark)))
}

proof fn marks_are_scores(event: Event, attempts: [Attempt], series: [Mark?]) {
  require series.size == attempts.size
  require every i, attempt in attempts { series[i] == attempt.valid_mark() }
  claim series.filter_map(mark => merit(event, mark))
    == attempts.filter_map(attempt => score(event, attempt))
}
