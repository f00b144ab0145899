// What the browser remembers from one visit to the next.
import json { Json }
import storage
import ./rules/programme { Programme }
import ./rules/weather { Weather }

// The most stars that each meet has earned in each weather, by `stars_key`.
data Saved { stars: Map<Text, Int> = Map(), is_muted: Bool = false }
Saved is Json

live slot = storage.slot("one-field-every-event", Saved {})

pub live is_muted = @slot.value.is_muted

// Fair's stars go by the meet's name alone, as all stars did before there was weather.
pub fn stars_key(programme: Programme, weather: Weather) -> Text {
  if weather == :fair { programme.name } else { "{programme.name}-{weather.name}" }
}

pub fn best_stars(programme: Programme, weather: Weather) -> Int {
  @slot.value.stars.get(stars_key(programme, weather)) else 0
}

pub fn record_stars(programme: Programme, weather: Weather, stars: Int) {
  key = stars_key(programme, weather)
  @slot.change(it => it.stars[key] = max(stars, it.stars.get(key) else 0))
}

pub fn set_muted(is_muted_now: Bool) { @slot.change(it => it.is_muted = is_muted_now) }
