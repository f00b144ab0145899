// One event's card: who's entered, whose turn it is, and what they've done.
import ./events { Event, Mark, Performance }
import ./ranking
import ./warm_up { Effort, Timing }
import ./weather { Wind, in_wind, wind_of_a_gust }

part scorecard/placing_rules

// An athlete's position in the meet's list of them.
pub type AthleteId = Int

// The mark is none for a foul. It doesn't count until it's official, which is once it's measured.
pub data Attempt { mark: Mark?, timing: Timing, wind: Wind = :calm, is_official: Bool = false }

// An entry has an effort for each attempt that it's allotted, of which one is its best.
pub data Entry {
  athlete: AthleteId,
  personal_best: Mark,
  efforts: List<Effort>,
  best_round: Int,
  attempts: List<Attempt> = [],
  has_withdrawn: Bool = false,
}

pub type Scorecard {
  pub readonly event: Event,
  pub readonly allotted: Int,
  pub readonly entries: List<Entry>,
}
  // Nobody gets more attempts than are allotted.
  claim every entry in @entries { entry.attempts.size <= @allotted }

  // Nobody gets a whole round ahead of someone who's still in.
  claim every entry in @entries {
    every rival in @entries {
      rival.has_withdrawn or entry.attempts.size <= rival.attempts.size + 1
    }
  }

  // Each mark comes of what the athlete had in them for that round.
  claim every entry in @entries {
    every round, attempt in entry.attempts { is_earned(@event, entry.efforts, round, attempt) }
  }

  // What's on the card stands.
  claim every method { keeps_card(old self, self) }

// An attempt at a peak gets all of that round's effort, and no other attempt gets more. Only a gust
// alters what that effort is worth.
pub spec fn is_earned(event: Event, efforts: [Effort], round: Int, attempt: Attempt) -> Bool {
  effort = efforts.get(round) else return true
  if attempt.wind != :calm and attempt.wind != wind_of_a_gust(event) { return false }
  potential = effort.potential else return attempt.mark is none
  full = in_wind(attempt.wind, potential)
  if attempt.timing == :peak and effort.warmth_needed <= 100 { return attempt.mark == full }
  mark = attempt.mark else return true
  potential < 0 or if event is :race(_) { mark >= full } else { mark <= full }
}

// The event, its allotment and its entrants never change.
pub spec fn keeps_card(before: Scorecard, after: Scorecard) -> Bool {
  after.event == before.event
    and after.allotted == before.allotted
    and after.entries.size == before.entries.size
    and every line, entry in before.entries { keeps_entry(entry, after.entries[line]) }
}

// No attempt is taken off the card, and one who has withdrawn neither comes back nor has another.
spec fn keeps_entry(before: Entry, after: Entry) -> Bool {
  after.athlete == before.athlete
    and after.personal_best == before.personal_best
    and after.best_round == before.best_round
    and identical(after.efforts, before.efforts)
    and after.attempts.size >= before.attempts.size
    and (every round, attempt in before.attempts { keeps_attempt(attempt, after.attempts[round]) })
    and if before.has_withdrawn {
      after.has_withdrawn and after.attempts.size == before.attempts.size
    }
}

// A mark is never altered, and once it's measured it stays measured.
spec fn keeps_attempt(before: Attempt, after: Attempt) -> Bool {
  after.mark == before.mark
    and after.timing == before.timing
    and after.wind == before.wind
    and if before.is_official { after.is_official }
}

pub fn Scorecard.new(event: Event, allotted: Size, entries: [Entry]) -> Scorecard {
  Scorecard { event, allotted, entries: entries.map(entry => Entry { ..entry, attempts: [] }) }
}

// The line of the card that an athlete is on, if they're entered.
pub fn Scorecard.line_of(self, athlete: AthleteId) -> Int? {
  @entries.find_where(entry => entry.athlete == athlete)
}

// Whether the athlete on this line still has an attempt to come.
pub fn Scorecard.is_owed(self, line: Int) -> Bool {
  not @entries[line].has_withdrawn and @entries[line].attempts.size < @allotted
}

// Whether the athlete on this line has an attempt to come in the round that's under way.
pub fn Scorecard.is_due(self, line: Int) -> Bool {
  claim result == (not @entries[line].has_withdrawn and is_in_round(self, line))

  taken = @entries[line].attempts.size
  @is_owed(line) and @entries.all(rival => rival.has_withdrawn or rival.attempts.size >= taken)
}

// Whether this line is short of its allotment, and nobody who's still in has had fewer attempts.
pub spec fn is_in_round(card: Scorecard, line: Int) -> Bool {
  0 <= line < card.entries.size
    and card.entries[line].attempts.size < card.allotted
    and every rival in card.entries {
      rival.has_withdrawn or rival.attempts.size >= card.entries[line].attempts.size
    }
}

pub fn Scorecard.is_best_effort_next(self, line: Int) -> Bool {
  @is_owed(line) and @entries[line].attempts.size == @entries[line].best_round
}

pub fn Scorecard.due_lines(self) -> List<Int> {
  claim every line: Int {
    result.has(line) == (0 <= line < @entries.size and @is_due(line))
  }

  var lines = List<Int>()
  for line in 0..@entries.size {
    if @is_due(line) { lines.push(line) }
  }

  lines
}

// The round that's under way, counted from 1. A round lasts until its last mark is measured.
pub fn Scorecard.round(self) -> Int {
  still_in = @entries.filter(entry => not entry.has_withdrawn)
  fewest = still_in.map(entry => entry.attempts.count(it => it.is_official)).min() else @allotted
  min(fewest + 1, @allotted)
}

// Writes down an attempt. Returns false, and changes nothing, if it isn't that athlete's turn.
pub fn Scorecard.record(edit self, line: Int, attempt: Attempt) -> Bool {
  require 0 <= line < @entries.size
  proved require is_earned(@event, @entries[line].efforts, @entries[line].attempts.size, attempt)
  claim result == (old self).is_due(line)
  claim if not result { identical(self, old self) }
  claim if result {
    @entries[line].attempts == (old @entries)[line].attempts + [attempt]
  }

  claim @entries[line].has_withdrawn == (old @entries)[line].has_withdrawn
  claim @entries.size == old @entries.size
  claim every other, entry in old @entries { other == line or @entries[other] == entry }

  if not @is_due(line) { return false }
  @entries[line].attempts.push(attempt)
  true
}

// Makes the latest attempt on this line count.
pub fn Scorecard.make_official(edit self, line: Int) {
  claim if @entries[line].attempts.last() is some(attempt) { attempt.is_official }
  claim @entries[line].attempts.size == (old @entries)[line].attempts.size
  claim @entries[line].has_withdrawn == (old @entries)[line].has_withdrawn
  claim every other, entry in old @entries { other == line or @entries[other] == entry }

  if edit @entries[line].attempts.last() is some(attempt) { attempt.is_official = true }
}

// The athlete gives up the attempts that they're owed. The marks that they've made still stand.
pub fn Scorecard.withdraw(edit self, line: Int) {
  spec before = (old @entries)[line]
  claim @entries[line].has_withdrawn == (before.has_withdrawn or before.attempts.size < @allotted)
  claim @entries[line].attempts == before.attempts
  claim every other, entry in old @entries { other == line or @entries[other] == entry }

  if @is_owed(line) { @entries[line].has_withdrawn = true }
}

pub fn Scorecard.is_complete(self) -> Bool {
  // An event is over just when everyone who stayed in has had exactly their attempts.
  claim result == every entry in @entries {
    (entry.has_withdrawn or entry.attempts.size == @allotted)
      and every attempt in entry.attempts { attempt.is_official }
  }

  @entries.all(entry => {
    is_through = entry.has_withdrawn or entry.attempts.size >= @allotted
    is_through and entry.attempts.all(attempt => attempt.is_official)
  })
}

// The mark, if it counts.
pub fn Attempt.valid_mark(self) -> Mark? {
  if @is_official { @mark } else { none }
}

fn Attempt.is_wind_aided(self) -> Bool { @wind == :behind }

// It's none for a foul.
pub fn Attempt.performance(self) -> Performance? {
  Performance { mark: try @mark, is_wind_aided: @is_wind_aided() }
}

// The best mark that counts. If it was also made in calm, it isn't wind-aided.
pub fn Scorecard.best(self, line: Int) -> Performance? {
  claim is_best_of(@event, @entries[line].attempts, result?.mark)

  attempts = @entries[line].attempts
  marks = attempts.filter_map(attempt => attempt.valid_mark())
  mark = try if @event is :race(_) { marks.min() } else { marks.max() }
  is_wind_aided = attempts.all(attempt => attempt.valid_mark() != mark or attempt.is_wind_aided())
  Performance { mark, is_wind_aided }
}

pub fn Scorecard.is_personal_best(self, line: Int, attempt: Attempt) -> Bool {
  claim result == is_record(@event, @entries[line], attempt)

  to_beat = @event.merit(@entries[line].personal_best)
  not attempt.is_wind_aided()
    and attempt.valid_mark() is some(mark)
    and @event.merit(mark) > to_beat
}

pub fn Scorecard.has_personal_best(self, line: Int) -> Bool {
  claim result == has_record(@event, @entries[line])

  @entries[line].attempts.any(attempt => @is_personal_best(line, attempt))
}

pub fn Scorecard.personal_bests(self) -> Int {
  claim result == @entries.count(entry => has_record(@event, entry))

  var count = 0
  for line in 0..@entries.size {
    if @has_personal_best(line) { count += 1 }
  }

  count
}

// The place of each line.
pub fn Scorecard.places(self) -> List<Int?> {
  claim result.size == @entries.size
  claim every line, entry in @entries { result[line] == place_earned(self, entry) }

  everyone = @entries.map(entry => entry.attempts.map(attempt => attempt.valid_mark()))
  prove every line, entry in @entries {
    in_order(@event, everyone[line]) == scores(@event, entry.attempts)
  } by {
    marks_are_scores(@event, entry.attempts, everyone[line])
  }

  places_by(@event, everyone)
}

// The place that each line would have if every allotted attempt had been taken at a peak, in calm.
pub fn Scorecard.ideal_places(self) -> List<Int?> {
  places_by(@event, @entries.map(entry => entry.efforts.map(effort => effort.potential)))
}

fn places_by(event: Event, everyone: [List<Mark?>]) -> List<Int?> {
  claim result.size == everyone.size
  claim every line, series in everyone {
    own = in_order(event, series)
    result[line]
      == if own.is_empty() {
        none
      } else {
        some(1 + everyone.count(rival => ranking.is_ahead(in_order(event, rival), own)))
      }
  }

  ranked = everyone.map(series => best_merits_first(event, series))
  prove every line, series in everyone { ranked[line] == in_order(event, series) }

  ranking.places(ranked)
}

fn best_merits_first(event: Event, series: [Mark?]) -> List<Int> {
  claim result == in_order(event, series)

  merits = series.map(mark => mark.map(it => event.merit(it)))
  ranking.best_first(merits)
}
