// One athlete, apart from their marks, which are on the scorecards.
import ./events { Event }
import ./warm_up { Tick, WarmUp, second }

// How long a fresh warm-up takes, when the marshal asks for one.
pub const rewarming_time = 6 * second

// `recovery` is the time from an attempt to the next peak, and `venue` is the event that they're at
// or on their way to. `kept_waiting` is how long they've been stone cold on their turn in each
// event.
pub data Athlete {
  given_name: Text,
  surname: Text,
  recovery: Tick,
  warm_up: WarmUp,
  venue: Event,
  kept_waiting: Map<Event, Size> = Map(),
}

pub fn Athlete.name(self) -> Text { "{@given_name} {@surname}" }

pub fn Athlete.waited_for(self, event: Event) -> Size { @kept_waiting.get(event) else 0 }

// Starts a new warm-up. An athlete's peaks all last equally long.
pub fn Athlete.peak_again(edit self, from: Tick) {
  length = @warm_up.peak_until - @warm_up.peak_from
  @warm_up = WarmUp { peak_from: from, peak_until: from + length }
  @kept_waiting.clear()
}
