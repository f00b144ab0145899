// What the browser remembers from one visit to the next.
import json { Json }
import storage
import ./rules/programme { Programme }

// The most stars that each meet has earned, by the meet's name.
data Saved { stars: Map<Text, Int> = Map(), is_muted: Bool = false }
Saved is Json

live slot = storage.slot("one-field-every-event", Saved {})

pub live is_muted = @slot.value.is_muted

pub fn best_stars(programme: Programme) -> Int { @slot.value.stars.get(programme.name) else 0 }

pub fn record_stars(programme: Programme, stars: Int) {
  @slot.change(it => it.stars[programme.name] = max(stars, it.stars.get(programme.name) else 0))
}

pub fn set_muted(is_muted_now: Bool) { @slot.change(it => it.is_muted = is_muted_now) }
