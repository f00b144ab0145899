// When the gusts and the storm come. That's all settled by the draw, so it can be planned around.
import ./events { Event, Mark }
import ./warm_up { Spell, Tick, second }

pub table Weather | title: Str | has_gusts: Bool | has_storm: Bool {
  fair            | "Fair"     | false           | false
  windy           | "Windy"    | true            | false
  stormy          | "Stormy"   | true            | true
}

pub const gust_length = 5 * second
pub const storm_length = 15 * second

type Digit = Int where 0 <= it <= 9

// One meet's weather. The digit is the last of the draw's number.
pub type Sky { pub readonly weather: Weather, pub readonly digit: Digit }

pub fn Sky.new(weather: Weather, seed: Int) -> Sky {
  claim result.weather == weather and result.digit == (if seed < 0 { -seed } else { seed }) % 10

  Sky { weather, digit: (seed % 10).abs() }
}

pub fn Sky.first_gust(self) -> Tick { (5 + @digit) * second }

// The time from the beginning of one gust to that of the next.
pub fn Sky.gust_period(self) -> Tick { (17 + @digit) * second }

// The gust that's blowing, or else the next one.
fn Sky.next_gust(self, now: Tick) -> Spell? {
  if not @weather.has_gusts { return none }
  passed = max(0, (now - @first_gust() - gust_length).floor_div(@gust_period()) + 1)
  from = @first_gust() + passed * @gust_period()
  Spell { from, until: from + gust_length }
}

// The gusts that blow at any time from one tick up to and including another.
pub fn Sky.gusts_during(self, first: Tick, last: Tick) -> List<Spell> {
  var gusts = List<Spell>()
  while @next_gust(gusts.last()?.until else first) is some(gust) and gust.from <= last {
    gusts.push(gust)
  }

  gusts
}

// How much is left of the gust that's blowing, if one is.
pub fn Sky.gust_left(self, now: Tick) -> Tick? {
  claim (result is not none) == is_in_gust(self, now)
  claim if result is some(left) { 0 < left <= 5 * second and not is_in_gust(self, now + left) }

  gust = try @next_gust(now)
  if now < gust.from { none } else { gust.until - now }
}

pub spec fn is_in_gust(sky: Sky, time: Int) -> Bool {
  since_first = time - (5 + sky.digit) * second
  sky.weather != :fair
    and since_first >= 0
    and since_first % ((17 + sky.digit) * second) < 5 * second
}

// What an attempt was made in. It's calm for an event that gusts don't affect.
pub type Wind = calm | against | behind

pub table wind_of_a_gust(event: Event) -> Wind {
  :field(:javelin)   => :against
  :field(:long_jump) => :behind
  else               => :calm
}

pub fn Sky.wind_for(self, event: Event, now: Tick) -> Wind {
  claim (result == :against) == (event == :field(:javelin) and is_in_gust(self, now))
  claim (result == :behind) == (event == :field(:long_jump) and is_in_gust(self, now))

  if @gust_left(now) is none { :calm } else { wind_of_a_gust(event) }
}

// What becomes of a mark in this wind.
pub fn Wind.carry(self, mark: Mark) -> Mark {
  claim result == in_wind(self, mark)

  match self {
    :calm => mark
    :against => mark - mark / 50
    :behind => mark + mark / 50
  }
}

// A gust is worth 2% of the mark, rounded down to a centimetre.
pub spec fn in_wind(wind: Wind, mark: Int) -> Int {
  if wind == :calm { return mark }
  if wind == :behind { mark + mark * 2 / 100 } else { mark - mark * 2 / 100 }
}

pub fn Sky.storm(self) -> Spell? {
  if not @weather.has_storm { return none }
  from = (40 + 3 * @digit) * second
  Spell { from, until: from + storm_length }
}

// Whether the storm is on at any time from one tick up to and including another.
pub fn Sky.has_storm_during(self, first: Tick, last: Tick) -> Bool {
  claim result == not is_clear_of_storm(self, first, last)

  @storm() is some(storm) and first < storm.until and last >= storm.from
}

pub fn Sky.has_storm_at(self, now: Tick) -> Bool {
  claim result == is_in_storm(self, now)

  @has_storm_during(now, now)
}

// When someone who's sent now can set off.
pub fn Sky.after_any_storm(self, now: Tick) -> Tick {
  claim result == if is_in_storm(self, now) { (40 + 3 * @digit + 15) * second } else { now }

  if @storm() is some(storm) and @has_storm_at(now) { storm.until } else { now }
}

pub spec fn is_in_storm(sky: Sky, time: Int) -> Bool {
  sky.weather == :stormy and 0 <= time - (40 + 3 * sky.digit) * second < 15 * second
}

// Something is over before the storm begins, or doesn't begin until it has passed.
pub spec fn is_clear_of_storm(sky: Sky, first: Int, last: Int) -> Bool {
  begins = (40 + 3 * sky.digit) * second
  sky.weather != :stormy or last < begins or first >= begins + 15 * second
}
