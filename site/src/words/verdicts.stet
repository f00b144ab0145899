// The sentences on the results sheet.
import ../rules/events { Event }
import ../rules/meet { Meet }
import ../rules/programme { time_of_day }
import ../rules/report { Goal, Result, Review }
import ../rules/warm_up { Timing }

pub table headline(stars: Int) -> Str {
  3    => "A day to remember"
  2    => "A well-run meet"
  1    => "You got through it"
  else => "One to forget"
}

pub fn goal_title(goal: Goal, meet: Meet, review: Review) -> Text {
  match goal {
    :nobody_lost => "Nobody withdraws"
    :on_schedule => "Every attempt in by {time_of_day(meet.closes())}"
    :best_efforts => "At least {review.best_efforts_wanted()} personal bests"
  }
}

pub fn goal_outcome(goal: Goal, meet: Meet, review: Review) -> Text {
  match goal {
    :nobody_lost if review.withdrawals == 0 => "Everyone had every attempt"
    :nobody_lost => review.withdrawals.with_noun("withdrawal", "withdrawals")
    :on_schedule => "Ended at {time_of_day(meet.now())}, {punctuality(review)}"
    :best_efforts => "{review.best_efforts} of a possible {review.entries}"
  }
}

fn punctuality(review: Review) -> Text {
  if review.minutes_late > 0 { return "{review.minutes_late} min late" }
  if review.withdrawals > 0 { return "with attempts untaken" }
  if review.minutes_late == 0 { "on the dot" } else { "{-review.minutes_late} min early" }
}

// What the marshal's timing did for one athlete.
pub fn verdict(event: Event, row: Result) -> Text {
  effort = event.with_unit(row.best_effort)
  round = if event is :field(_) { " in round {row.best_round + 1}" } else { "" }
  match row.fate {
    :made => "Personal best{round}, beating {event.with_unit(row.previous_best)}"
    :mistimed(timing) => "Could have had {effort}{round}, but was {state(timing)}"

    // A wind-aided jump went further than this, so the sentence has to say what was lost.
    :gusted(:behind) => "Could have had a personal best of {effort}{round}, but for the gust"
    :gusted(_) => "Could have had {effort}{round}, but for the gust"
    :never_taken => "Withdrew with {effort} still to come"
  }
}

// For athletes who have the same best mark and different places.
pub fn tie_break(event: Event, tied: [Result]) -> Text {
  listed = tied.map(row => "{row.name} ({marks_from_the_best(event, row).join(", ")})")
  "Tied on their best, so the next best settled it: {listed.join(", ")}."
}

fn marks_from_the_best(event: Event, row: Result) -> List<Text> {
  row.attempts
    .filter(attempt => attempt.is_official)
    .filter_map(attempt => attempt.performance())
    .sorted_by(performance => (-event.merit(performance.mark), performance.is_wind_aided))
    .map(performance => event.figures(performance))
}

pub table state(timing: Timing) -> Str {
  :early   => "rushed"
  :peak    => "at a peak"
  :cooling => "past the peak"
  :cold    => "stone cold"
}
