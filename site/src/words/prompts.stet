// What each station asks of the marshal just now. The cards, the signs on the field and the number
// keys all work from this, so they can't disagree.
import ../rules/events { Event, Field, Race }
import ../rules/ground { Person }
import ../rules/meet { Hold, Meet, Order }
import ../rules/warm_up { Tick, Timing, second }
import ../rules/weather { is_in_gust }
import ./outcome { outcome }

// The word is for the station's sign on the field.
pub table Mood | word: Str {
  go           | "Go!"
  ready        | "Ready"
  warming      | "Warming up"
  cooling      | "Cooling"
  gusty        | "Gust"
  measure      | "Measure"
  fetch        | "Fetch"
  held         | "Held"
  busy         | "Busy"
  done         | "Finished"
}

// `order` is what pressing the station's button does, and `in_the_way` is who's holding it up.
pub data Prompt {
  mood: Mood,
  label: Text,
  note: Text,
  order: Order? = none,
  in_the_way: Person? = none,
}

pub fn prompt(meet: Meet, event: Event) -> Prompt {
  // In a gust, the javelin's and the long jump's buttons are never gold.
  claim if event is :field(:javelin | :long_jump) and is_in_gust(meet.sky, meet.now()) {
    result.mood != :go
  }

  if meet.cards[event].is_complete() { return finished(meet, event) }
  match event {
    :field(field) => field_prompt(meet, field)
    :race(race) => race_prompt(meet, race)
  }
}

fn finished(meet: Meet, event: Event) -> Prompt {
  Prompt { mood: :done, label: "Finished", note: outcome(meet, event) }
}

fn field_prompt(meet: Meet, field: Field) -> Prompt {
  event = Event.field(field)
  match meet.pitches[field] {
    :open => next_up_prompt(meet, field)
    :in_use(line, _) => {
      verb = if field is :hammer | :javelin { "throwing" } else { "jumping" }
      Prompt {
        mood: :busy,
        label: "{surname(meet, event, line)} is {verb}",
        note: "The ground is closed",
      }
    }
    :unmeasured(line, _) => {
      note = "{surname(meet, event, line)}'s mark is waiting"
      Prompt { mood: :measure, label: "Send the measurer", note, order: :measure(field) }
    }
    :measuring(_, _, _) => Prompt {
      mood: :busy,
      label: "Measuring…",
      note: if meet.is_sheltering(:official(field)) {
        all_clear(meet)
      } else {
        "The tape is going out"
      },
    }
  }
}

fn next_up_prompt(meet: Meet, field: Field) -> Prompt {
  event = Event.field(field)
  line = meet.next_up(field) else return absent_prompt(meet, event, meet.cards[event].due_lines())
  if meet.hold_for(field, line) is some(hold) {
    return held_prompt(meet, surname(meet, event, line), hold)
  }

  warm_up = meet.athlete_on(event, line).warm_up
  timing = warm_up.timing(meet.now())
  (mood, note): (Mood, Text) = match timing {
    _ if meet.sky.wind_for(event, meet.now()) != :calm => (:gusty, gust_note(meet, timing))
    :early => (:warming, "Too soon: peaks in {seconds(warm_up.peak_from - meet.now())}")
    :peak => (:go, "At a peak for {seconds(warm_up.peak_until - meet.now())} more")
    :cooling => (:cooling, "Cooling: {warm_up.warmth(meet.now())}% warm")
    :cold => (:cooling, "Stone cold, and will soon withdraw")
  }

  Prompt { mood, label: "Wave in {surname(meet, event, line)}", note, order: :wave_in(field) }
}

fn gust_note(meet: Meet, timing: Timing) -> Text {
  left = meet.sky.gust_left(meet.now()) else panic("wind comes of a gust")
  "Gust has {seconds(left)} left. {in_brief(timing)}"
}

table in_brief(timing: Timing) -> Str {
  :early   => "Too soon"
  :peak    => "At a peak"
  :cooling => "Cooling"
  :cold    => "Stone cold"
}

fn held_prompt(meet: Meet, athlete: Str, hold: Hold) -> Prompt {
  (note, in_the_way): (Text, Person?) = match hold {
    :blocked(:attempt_at(field)) => ("The {Event.field(field).noun()} has the ground", none)
    :blocked(:inside(person)) => ("{name_of(meet, person)} is in the way", person)
    :blocked(:due_through(person)) => ("{name_of(meet, person)} is due through", person)
    :lightning => (all_clear(meet), none)
  }

  Prompt { mood: :held, label: "{athlete} is held", note, in_the_way }
}

fn all_clear(meet: Meet) -> Text {
  storm = meet.sky.storm() else panic("lightning comes of a storm")
  "Lightning: all clear in {seconds(storm.until - meet.now())}"
}

// For an event that can't go on until one of these athletes is there.
fn absent_prompt(meet: Meet, event: Event, lines: [Int]) -> Prompt {
  line = lines.first_where(it => meet.can_fetch(event, it)) else lines[0]
  athlete = meet.athlete_on(event, line)
  note = if meet.is_sheltering(:athlete(meet.id_on(event, line))) {
    all_clear(meet)
  } else if athlete.venue == event {
    "On the way"
  } else {
    "Away at the {athlete.venue.noun()}"
  }

  if meet.can_fetch(event, line) {
    Prompt { mood: :fetch, label: "Fetch {athlete.surname}", note, order: :fetch(event, line) }
  } else {
    Prompt { mood: :busy, label: "Waiting for {athlete.surname}", note }
  }
}

fn race_prompt(meet: Meet, race: Race) -> Prompt {
  noun = Event.race(race).noun()
  match meet.track {
    :waiting => waiting_prompt(meet, race)
    :held => {
      is_whole = meet.missing_runners(race).is_empty()
      note = if meet.is_gun_put_off() {
        "Held by you, and for lightning"
      } else if is_whole {
        "You're holding the runners"
      } else {
        "Held, and a runner isn't back yet"
      }

      Prompt { mood: :held, label: "Release the {noun}", note, order: :release_race }
    }
    :on_marks(gun, _) => Prompt {
      mood: :ready,
      label: "Hold the {noun}",
      note: "On their marks: gun in {seconds(gun - meet.now())}",
      order: :hold_race,
    }
    :running(_, _) => Prompt {
      mood: :busy,
      label: "The {noun} is on",
      note: "Time the run-ups between laps",
    }
  }
}

fn waiting_prompt(meet: Meet, race: Race) -> Prompt {
  event = Event.race(race)
  to_go = (meet.current_start() else panic("this race is still to come")).time - meet.now()
  missing = meet.missing_runners(race)
  if not missing.is_empty() and to_go <= 15 * second {
    absent = absent_prompt(meet, event, missing)
    return if meet.is_gun_put_off() {
      Prompt { ..absent, note: "Lightning holds the race" }
    } else {
      absent
    }
  }

  gun = meet.expected_gun() else panic("this race is still to come")
  note =
    "{if meet.is_gun_put_off() { "Lightning: gun" } else { "Gun" }} in {seconds(gun - meet.now())}"
  Prompt { mood: :ready, label: "Hold the {event.noun()}", note, order: :hold_race }
}

fn surname(meet: Meet, event: Event, line: Int) -> Text { meet.athlete_on(event, line).surname }

fn name_of(meet: Meet, person: Person) -> Text {
  match person {
    :athlete(id) => meet.athletes[id].surname
    :official(field) => "The {Event.field(field).noun()} measurer"
  }
}

fn seconds(ticks: Tick) -> Text { "{ticks.ceil_div(second)} s" }
