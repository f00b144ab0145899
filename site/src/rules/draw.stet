// Makes up a meet's entrants from a seed. All that an athlete could do is settled here, so the only
// thing that's left to decide their marks is the marshal's timing.
import random { Rng }
import ./athlete { Athlete }
import ./events { Event, Field, Mark }
import ./names
import ./programme { Programme, Start, doubles, fields, runners_in_a_race, starts }
import ./scorecard { AthleteId, Entry, Scorecard }
import ./warm_up { Effort, Tick, WarmUp, second }

// The time that a well-run event takes from one attempt to the next.
const rhythm = 12 * second

pub data Lineup { athletes: List<Athlete>, cards: List<Scorecard> }

pub fn lineup(programme: Programme, seed: Int) -> Lineup {
  claim every athlete in result.athletes { athlete.kept_waiting.is_empty() }

  var draw = Draw(programme, seed)

  // An athlete with two events opens the first of them, and is last up in the other.
  var openers = List<(Event, AthleteId)>(), guests = List<(Event, AthleteId)>()
  for double in doubles(programme) {
    athlete = draw.add_field_athlete(double.first, 0, has_two_events: true)
    openers.push((:field(double.first), athlete))
    guests.push((double.then, athlete))
  }

  var cards = List<Scorecard>()
  for field in fields(programme) {
    event = Event.field(field)
    cards.push(draw.field_card(field, entered(openers, event), entered(guests, event)))
  }

  for start in starts(programme) {
    cards.push(draw.race_card(start, entered(guests, :race(start.race))))
  }

  Lineup { athletes: draw.athletes, cards }
}

fn entered(entries: [(Event, AthleteId)], event: Event) -> List<AthleteId> {
  entries.filter(entry => entry.0 == event).map(entry => entry.1)
}

type Draw {
  programme: Programme,
  rng: Rng,
  given_names: List<Text>,
  surnames: List<Text>,
  athletes: List<Athlete> = [],
}
  claim every athlete in @athletes { athlete.kept_waiting.is_empty() }

fn Draw.new(programme: Programme, seed: Int) -> Draw {
  var rng = random.new(seed), given_names = names.given_names, surnames = names.surnames
  rng.shuffle(edit given_names)
  rng.shuffle(edit surnames)
  Draw { programme, rng, given_names, surnames }
}

fn Draw.field_card(
  edit self,
  field: Field,
  openers: [AthleteId],
  guests: [AthleteId],
) -> Scorecard {
  var athletes = openers.list()
  for line in openers.size..@programme.entrants - guests.size {
    athletes.push(@add_field_athlete(field, line, has_two_events: false))
  }

  @card(:field(field), @programme.attempts, athletes + guests)
}

// The runners peak at slightly different times, and not always by the time of the gun.
fn Draw.race_card(edit self, start: Start, guests: [AthleteId]) -> Scorecard {
  var athletes = List<AthleteId>()
  for _ in guests.size..runners_in_a_race {
    peak_from = start.time + @rng.between(-3 * second, 4 * second)
    athletes.push(@add_athlete(:race(start.race), peak_from, rhythm))
  }

  @card(:race(start.race), 1, athletes + guests)
}

table first_peak(field: Field) -> Tick {
  :hammer    => 3 * second
  :javelin   => 7 * second
  :high_jump => 11 * second
  :long_jump => 13 * second
}

// An athlete recovers in about the time that a round takes, or in half of it if they've two events.
fn Draw.add_field_athlete(edit self, field: Field, line: Int, has_two_events: Bool) -> AthleteId {
  round = rhythm * @programme.entrants
  recovery = (if has_two_events { round / 2 } else { round }) - @rng.between(2 * second, 6 * second)
  @add_athlete(:field(field), first_peak(field) + line * rhythm, recovery)
}

fn Draw.add_athlete(edit self, venue: Event, peak_from: Tick, recovery: Tick) -> AthleteId {
  id = @athletes.size
  warm_up = WarmUp { peak_from, peak_until: peak_from + @rng.between(7 * second, 10 * second) }
  (given_name, surname) = (@given_names[id], @surnames[id])
  @athletes.push(Athlete { given_name, surname, recovery, warm_up, venue })
  id
}

fn Draw.card(edit self, event: Event, allotted: Size, athletes: [AthleteId]) -> Scorecard {
  var entries = List<Entry>()
  for athlete in athletes { entries.push(@entry(event, allotted, athlete)) }
  Scorecard(event, allotted, entries)
}

// One attempt has a personal best in it, by less than missing the peak would cost.
fn Draw.entry(edit self, event: Event, allotted: Size, athlete: AthleteId) -> Entry {
  personal_best = @vary(event, event.typical(), -20, 20)
  best_round = @rng.below(allotted)
  var efforts = List<Effort>()
  for round in 0..allotted {
    potential: Mark? = if round == best_round {
      @vary(event, personal_best, 6, 17)
    } else if @rng.chance(0.12) {
      none
    } else {
      @vary(event, personal_best, -45, -6)
    }

    warmth_needed = if event is :race(_) { 0 } else { @rng.below(55) }
    efforts.push(Effort { potential, warmth_needed })
  }

  Entry { athlete, personal_best, efforts, best_round }
}

// The mark, made better by a number of thousandths from `least` to `most`.
fn Draw.vary(edit self, event: Event, mark: Mark, least: Int, most: Int) -> Mark {
  event.improved(mark, mark * @rng.between(least, most) / 1000)
}
