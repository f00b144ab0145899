// The events on the programme, and how their marks are written.

// A mark is in centimetres in the field, and in hundredths of a second on the track.
pub type Mark = Int

// A mark together with its "w", if it has one. Only this can be written out.
pub data Performance { mark: Mark, is_wind_aided: Bool }

// For a mark that no gust can have helped, such as a personal best.
pub fn unaided(mark: Mark) -> Performance { Performance { mark, is_wind_aided: false } }

// `typical` is the personal best of an ordinary entrant. The high jump needs no measurer, since the
// bar's height is known beforehand.
pub table Field | title: Str  | typical: Mark | is_measured: Bool {
  hammer        | "Hammer"    | 6400          | true
  javelin       | "Javelin"   | 5700          | true
  high_jump     | "High jump" | 186           | false
  long_jump     | "Long jump" | 640           | true
}

pub table Race | title: Str | typical: Mark | laps: Int {
  one_lap      | "400 m"    | 5250          | 1
  two_laps     | "800 m"    | 12_300        | 2
  mile         | "Mile"     | 26_800        | 4
}

pub type Event = field(Field) | race(Race)

// The five places that the marshal looks after. All the races share the track.
pub type Station = hammer | javelin | high_jump | long_jump | track

pub table station_of(event: Event) -> Station {
  :field(:hammer)    => :hammer
  :field(:javelin)   => :javelin
  :field(:high_jump) => :high_jump
  :field(:long_jump) => :long_jump
  :race(_)           => :track
}

pub fn Event.title(self) -> Text {
  match self {
    :field(field) => field.title
    :race(race) => race.title
  }
}

// The event's name as it's written in the middle of a sentence.
pub fn Event.noun(self) -> Text { @title().lower_ascii() }

pub fn Event.typical(self) -> Mark {
  match self {
    :field(field) => field.typical
    :race(race) => race.typical
  }
}

// The mark as a number of which more is always better.
pub fn Event.merit(self, mark: Mark) -> Int {
  if self is :race(_) { -mark } else { mark }
}

// The mark that's better than `mark` by `gain`, or worse if that's negative.
pub fn Event.improved(self, mark: Mark, gain: Int) -> Mark {
  if self is :race(_) { mark - gain } else { mark + gain }
}

// A mark as a results sheet has it, such as "61.04", "6.47w" or "2:03.50".
pub fn Event.figures(self, performance: Performance) -> Text {
  mark = performance.mark
  hundredths = (mark % 100).zero_pad(2)
  if self is :race(_) and mark >= 6000 {
    return "{mark / 6000}:{(mark / 100 % 60).zero_pad(2)}.{hundredths}"
  }

  "{mark / 100}.{hundredths}{if performance.is_wind_aided { "w" } else { "" }}"
}

// A mark as it's announced, such as "61.04 m", "6.47w" or "52.10 s".
pub fn Event.with_unit(self, performance: Performance) -> Text {
  match self {
    :field(_) if not performance.is_wind_aided => "{@figures(performance)} m"
    :race(_) if performance.mark < 6000 => "{@figures(performance)} s"
    else => @figures(performance)
  }
}

expect Event.field(:hammer).with_unit(unaided(6104)) == "61.04 m"
expect Event.field(:long_jump).with_unit(Performance { mark: 647, is_wind_aided: true }) == "6.47w"
expect Event.race(:one_lap).with_unit(unaided(5999)) == "59.99 s"
expect Event.race(:one_lap).with_unit(unaided(6000)) == "1:00.00"
expect Event.race(:two_laps).with_unit(unaided(12_350)) == "2:03.50"
