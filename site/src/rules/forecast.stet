// When an event's ground will be taken, as far as anyone knows now.
import ./events { Field }
import ./ground { Ground, is_exposed }
import ./stadium { share_ground }
import ./warm_up { Spell, Tick }

// The spells in the next `length` ticks when someone is in the danger area, or an attempt is using
// some of it.
pub fn busy_spells(ground: Ground, field: Field, length: Tick) -> List<Spell> {
  // Everyone comes to rest somewhere safe, so only those who are on the move matter.
  moving = ground.routes.values().filter(route => route.end_tick() > ground.now)
  var spells = List<Spell>()
  for tick in ground.now..ground.now + length {
    is_closed =
      ground.closures.any(closure => tick <= closure.until and share_ground(closure.field, field))
    if not is_closed and not moving.any(route => is_exposed(route, field, tick)) { continue }
    if edit spells.last() is some(last) and last.until == tick {
      last.until += 1
    } else {
      spells.push(Spell { from: tick, until: tick + 1 })
    }
  }

  spells
}
