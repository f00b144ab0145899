// What the announcer says about each piece of news.
import ../rules/events { Event, Race }
import ../rules/meet { Happening, Meet }
import ../rules/scorecard { is_record }
import ../rules/warm_up { Timing }
import ../rules/weather { Wind }
import ./outcome { outcome }
import ./verdicts

pub type Tone = triumph | plain | poor

// The headline is short enough to float over the field. News of the weather has no event.
pub data Remark { event: Event?, tone: Tone, headline: Text, sentence: Text }

pub fn remark(meet: Meet, happening: Happening) -> Remark {
  match happening {
    :attempt(event, line, round) => on_attempt(meet, event, line, round)
    :withdrawal(event, line) => {
      athlete = meet.athlete_on(event, line)
      sentence = "{athlete.name()} has gone cold, and withdraws."
      Remark { event, tone: :poor, headline: "Withdrawn: {athlete.surname}", sentence }
    }
    :gun(race) => Remark {
      event: Event.race(race),
      tone: :plain,
      headline: "They're off!",
      sentence: "They're off!",
    }
    :finish(event) => on_finish(meet, event)
    :lap(race) => on_lap(meet, race)
    :suspension => Remark {
      event: none,
      tone: :plain,
      headline: "Lightning! Play stops",
      sentence: "Lightning! Play stops until the storm has passed.",
    }
    :resumption => Remark {
      event: none,
      tone: :plain,
      headline: "Play resumes",
      sentence: "The storm has passed, and play resumes.",
    }
  }
}

fn on_attempt(meet: Meet, event: Event, line: Int, round: Int) -> Remark {
  // The announcer hails every personal best, and nothing else.
  spec entry = meet.cards[event].entries[line]
  claim (result.tone == :triumph) == is_record(event, entry, entry.attempts[round])

  name = meet.athlete_on(event, line).name()
  attempt = meet.cards[event].entries[line].attempts[round]
  performance = attempt.performance() else return Remark {
    event,
    tone: :poor,
    headline: "Foul",
    sentence: "{name} fouls{excuse(attempt.timing)}.",
  }

  headline = event.with_unit(performance)
  if meet.cards[event].is_personal_best(line, attempt) {
    return Remark {
      event,
      tone: :triumph,
      headline: "{headline} PB!",
      sentence: "{name}, {headline}. A personal best!",
    }
  }

  tone: Tone = if attempt.timing == :peak and attempt.wind != :against { :plain } else { :poor }
  sentence = "{name}, {headline}{wind_words(attempt.wind)}{excuse(attempt.timing)}."
  Remark { event, tone, headline, sentence }
}

table wind_words(wind: Wind) -> Str {
  :calm    => ""
  :against => ", into a gust"
  :behind  => ", wind-aided"
}

fn excuse(timing: Timing) -> Text {
  if timing == :peak { "" } else { ", {verdicts.state(timing)}" }
}

// A race's times are all announced together, so its personal bests are counted here.
fn on_finish(meet: Meet, event: Event) -> Remark {
  bests = meet.cards[event].personal_bests()
  if event is :field(_) or bests == 0 {
    return Remark { event, tone: :plain, headline: "Finished", sentence: "{outcome(meet, event)}." }
  }

  sentence = "{outcome(meet, event)}. {bests.with_noun("personal best", "personal bests")}!"
  Remark { event, tone: :triumph, headline: bests.with_noun("PB!", "PBs!"), sentence }
}

// Those who share a lap share a line, so that the result stays just below it.
fn on_lap(meet: Meet, race: Race) -> Remark {
  event = Event.race(race)
  lines = meet.laps[race].lines
  surnames = lines.map(line => meet.athlete_on(event, line).surname).join(" and ")
  names = lines.map(line => meet.athlete_on(event, line).name()).join(" and ")
  sentence = "{names} {if lines.size == 1 { "takes" } else { "take" }} a lap of honour."
  Remark { event, tone: :plain, headline: "Lap of honour: {surnames}", sentence }
}
