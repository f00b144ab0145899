// What each station asks of the marshal just now. The cards, the signs on the field and the number
// keys all work from this, so they can't disagree.
import ../rules/events { Event, Field, Race }
import ../rules/ground { Hold, Person }
import ../rules/meet { Meet, Order }
import ../rules/warm_up { Tick, second }

// The word is for the station's sign on the field.
pub table Mood | word: Str {
  go           | "Go!"
  ready        | "Ready"
  warming      | "Warming up"
  cooling      | "Cooling"
  measure      | "Measure"
  fetch        | "Fetch"
  held         | "Held"
  busy         | "Busy"
  done         | "Finished"
}

// `order` is what pressing the station's button does, and `in_the_way` is who's holding it up.
pub data Prompt {
  mood: Mood,
  label: Text,
  note: Text,
  order: Order? = none,
  in_the_way: Person? = none,
}

pub fn prompt(meet: Meet, event: Event) -> Prompt {
  if meet.cards[event].is_complete() { return finished(meet, event) }
  match event {
    :field(field) => field_prompt(meet, field)
    :race(race) => race_prompt(meet, race)
  }
}

fn finished(meet: Meet, event: Event) -> Prompt {
  Prompt { mood: :done, label: "Finished", note: outcome(meet, event) }
}

// Who won an event that's over.
pub fn outcome(meet: Meet, event: Event) -> Text {
  card = meet.cards[event]
  var winners = List<Text>(), mark = ""
  for line, place in card.places() {
    if place != 1 { continue }
    winners.push(meet.athlete_on(event, line).surname)
    mark = event.with_unit(card.best_mark(line) else panic("a winner has a mark"))
  }

  if winners.is_empty() {
    "Nobody made a mark"
  } else {
    "Won by {winners.join(" and ")} with {mark}"
  }
}

fn field_prompt(meet: Meet, field: Field) -> Prompt {
  event = Event.field(field)
  match meet.pitches[field] {
    :open => next_up_prompt(meet, field)
    :in_use(line, _) => {
      verb = if field is :hammer | :javelin { "throwing" } else { "jumping" }
      Prompt {
        mood: :busy,
        label: "{surname(meet, event, line)} is {verb}",
        note: "The ground is closed",
      }
    }
    :unmeasured(line, _) => {
      note = "{surname(meet, event, line)}'s mark is waiting"
      Prompt { mood: :measure, label: "Send the measurer", note, order: :measure(field) }
    }
    :measuring(_, _, _) => Prompt {
      mood: :busy,
      label: "Measuring…",
      note: "The tape is going out",
    }
  }
}

fn next_up_prompt(meet: Meet, field: Field) -> Prompt {
  event = Event.field(field)
  line = meet.next_up(field) else return absent_prompt(meet, event, meet.cards[event].due_lines())
  if meet.hold_for(field, line) is some(hold) {
    return held_prompt(meet, surname(meet, event, line), hold)
  }

  warm_up = meet.athlete_on(event, line).warm_up
  (mood, note): (Mood, Text) = match warm_up.timing(meet.now()) {
    :early => (:warming, "Too soon: peaks in {seconds(warm_up.peak_from - meet.now())}")
    :peak => (:go, "At a peak for {seconds(warm_up.peak_until - meet.now())} more")
    :cooling => (:cooling, "Cooling: {warm_up.warmth(meet.now())}% warm")
    :cold => (:cooling, "Stone cold, and will soon withdraw")
  }

  Prompt { mood, label: "Wave in {surname(meet, event, line)}", note, order: :wave_in(field) }
}

fn held_prompt(meet: Meet, athlete: Str, hold: Hold) -> Prompt {
  (note, in_the_way): (Text, Person?) = match hold {
    :attempt_at(field) => ("The {Event.field(field).noun()} has the ground", none)
    :inside(person) => ("{name_of(meet, person)} is in the way", person)
    :due_through(person) => ("{name_of(meet, person)} is due through", person)
    :lightning => ("Lightning: play resumes in {seconds(until_the_storm_ends(meet))}", none)
  }

  Prompt { mood: :held, label: "{athlete} is held", note, in_the_way }
}

fn until_the_storm_ends(meet: Meet) -> Tick {
  (meet.sky.storm() else panic("lightning comes of a storm")).until - meet.now()
}

// For an event that can't go on until one of these athletes is there.
fn absent_prompt(meet: Meet, event: Event, lines: [Int]) -> Prompt {
  line = lines.first_where(it => meet.can_fetch(event, it)) else lines[0]
  athlete = meet.athlete_on(event, line)
  note = if athlete.venue == event { "On the way" } else { "Away at the {athlete.venue.noun()}" }
  if meet.can_fetch(event, line) {
    Prompt { mood: :fetch, label: "Fetch {athlete.surname}", note, order: :fetch(event, line) }
  } else {
    Prompt { mood: :busy, label: "Waiting for {athlete.surname}", note }
  }
}

fn race_prompt(meet: Meet, race: Race) -> Prompt {
  noun = Event.race(race).noun()
  match meet.track {
    :waiting => waiting_prompt(meet, race)
    :held => {
      is_whole = meet.missing_runners(race).is_empty()
      note = if is_whole {
        "You're holding the runners"
      } else {
        "Held, and a runner isn't back yet"
      }

      Prompt { mood: :held, label: "Release the {noun}", note, order: :release_race }
    }
    :on_marks(gun, _) => Prompt {
      mood: :ready,
      label: "Hold the {noun}",
      note: "On their marks: gun in {seconds(gun - meet.now())}",
      order: :hold_race,
    }
    :running(_, _) => Prompt {
      mood: :busy,
      label: "The {noun} is on",
      note: "Time the run-ups between laps",
    }
  }
}

fn waiting_prompt(meet: Meet, race: Race) -> Prompt {
  event = Event.race(race)
  to_go = (meet.current_start() else panic("this race is still to come")).time - meet.now()
  missing = meet.missing_runners(race)
  if not missing.is_empty() and to_go <= 15 * second { return absent_prompt(meet, event, missing) }
  gun = meet.expected_gun() else panic("this race is still to come")
  note = "Gun in {seconds(gun - meet.now())}"
  Prompt { mood: :ready, label: "Hold the {event.noun()}", note, order: :hold_race }
}

fn surname(meet: Meet, event: Event, line: Int) -> Text { meet.athlete_on(event, line).surname }

fn name_of(meet: Meet, person: Person) -> Text {
  match person {
    :athlete(id) => meet.athletes[id].surname
    :official(field) => "The {Event.field(field).noun()} measurer"
  }
}

fn seconds(ticks: Tick) -> Text { "{ticks.ceil_div(second)} s" }
