// How a warm-up builds to a peak and wears off, and what that does to a mark.
import ./events { Event, Mark }

// The meet moves in ticks, each of which is a tenth of a second of play.
pub type Tick = Int
pub const second = 10

// From one tick up to, but not including, another.
pub data Spell { key from: Tick, until: Tick }

// How long it takes to go from the end of a peak to stone cold.
pub const cooling_time = 25 * second

pub type Timing = early | peak | cooling | cold

// An athlete is at their peak from one tick up to, but not including, another.
pub data WarmUp { peak_from: Tick, peak_until: Tick }

pub fn WarmUp.timing(self, now: Tick) -> Timing {
  if now < @peak_from { return :early }
  if now < @peak_until { return :peak }
  if now < @peak_until + cooling_time { :cooling } else { :cold }
}

// How warm the athlete is, from 0 to 100.
pub fn WarmUp.warmth(self, now: Tick) -> Int {
  claim 0 <= result <= 100
  claim (result == 100) == (@timing(now) == :peak)

  match @timing(now) {
    :early => max(20, 99 - (@peak_from - now) / 2)
    :peak => 100
    :cooling => 99 - (now - @peak_until) * 100 / cooling_time
    :cold => 0
  }
}

// What an athlete has in them for one attempt. The potential is none if it's a foul however well
// it's timed, and it's also a foul if they're less warm than `warmth_needed`.
pub data Effort { potential: Mark?, warmth_needed: Int = 0 }

// The mark that comes of an effort. Missing the peak costs from 2% to 12% of it.
pub fn Effort.mark(self, event: Event, warmth: Int) -> Mark? {
  require 0 <= warmth <= 100
  claim if warmth == 100 and @warmth_needed <= 100 { result == @potential }

  // Bad timing never helps.
  claim if result is some(mark) {
    @potential is some(potential)
      and (potential < 0 or (if event is :race(_) { mark >= potential } else { mark <= potential }))
  }

  potential = try @potential
  if warmth < @warmth_needed { return none }
  if warmth == 100 { return potential }
  event.improved(potential, -(potential * (120 - warmth)).ceil_div(1000))
}
