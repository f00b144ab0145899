// The three meets that can be run, and their timetables.
import ./events { Event, Field, Race }
import ./warm_up { Tick, second }

// `entrants` is the number in each field event, and `closes` is when everything should be over.
pub table Programme | title: Str             | attempts: Size | entrants: Size | closes: Tick {
  club_night        | "Club Night"           | 2              | 3              | 90 * second
  county            | "County Championships" | 3              | 3              | 140 * second
  grand_final       | "Grand Final"          | 3              | 4              | 195 * second
}

pub const runners_in_a_race = 4

pub table fields(programme: Programme) -> List<Field> {
  :club_night => [:hammer, :javelin, :high_jump]
  else        => [:hammer, :javelin, :high_jump, :long_jump]
}

// A race, and when its gun is due.
pub data Start { race: Race, time: Tick }

pub fn starts(programme: Programme) -> List<Start> {
  match programme {
    :club_night => [start(:one_lap, 40)]
    :county => [start(:two_laps, 30), start(:one_lap, 95)]
    :grand_final => [start(:one_lap, 35), start(:mile, 75), start(:two_laps, 145)]
  }
}

fn start(race: Race, seconds: Int) -> Start { Start { race, time: seconds * second } }

// One athlete who's entered in two events, and begins the day at the first.
pub data Double { first: Field, then: Event }

const thrower_and_jumper = Double { first: :javelin, then: :field(:high_jump) }
const jumper_and_sprinter = Double { first: :long_jump, then: :race(:one_lap) }
const hammer_and_long_jump = Double { first: :hammer, then: :field(:long_jump) }
const jumper_and_half_miler = Double { first: :high_jump, then: :race(:two_laps) }

pub fn doubles(programme: Programme) -> List<Double> {
  match programme {
    :club_night => [thrower_and_jumper]
    :county => [thrower_and_jumper, jumper_and_sprinter]
    :grand_final => [
      thrower_and_jumper,
      jumper_and_sprinter,
      hammer_and_long_jump,
      jumper_and_half_miler,
    ]
  }
}

// The stadium's clock starts at two in the afternoon, and gains a minute for each second of play.
pub fn time_of_day(now: Tick) -> Text {
  minutes = 14 * 60 + now / second
  "{(minutes / 60 % 24).zero_pad(2)}:{(minutes % 60).zero_pad(2)}"
}

expect time_of_day(0) == "14:00"
expect time_of_day(959) == "15:35"
expect time_of_day(6050) == "00:05"
