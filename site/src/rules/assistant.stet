// A sensible marshal, who runs the meet behind the title screen. The tests also use it to show that
// each timetable can be kept.
import ./events { Event, Field }
import ./meet { Meet, Order, time_on_marks }
import ./programme { fields }
import ./warm_up { second }

// The most pressing order, if anything needs doing.
pub fn advice(meet: Meet) -> Order? {
  for field in fields(meet.programme) {
    if is_worth_waving_in(meet, field) { return :wave_in(field) }
  }

  for field in fields(meet.programme) {
    if meet.pitches[field] is :unmeasured(_, _) { return :measure(field) }
  }

  for event, card in meet.cards {
    for line in card.due_lines() {
      if is_worth_fetching(meet, event, line) { return :fetch(event, line) }
      if is_worth_rewarming(meet, event, line) { return :rewarm(event, line) }
    }
  }

  race_advice(meet)
}

// A best effort has to wait for a peak, and for calm. Any other attempt goes as soon as the athlete
// is nearly there.
fn is_worth_waving_in(meet: Meet, field: Field) -> Bool {
  if meet.pitches[field] is not :open { return false }
  line = meet.next_up(field) else return false
  warmth = meet.athlete_on(:field(field), line).warm_up.warmth(meet.now())
  is_best_effort = meet.cards[:field(field)].is_best_effort_next(line)
  if is_best_effort and meet.sky.wind_for(:field(field), meet.now()) != :calm { return false }
  wanted = if is_best_effort { 100 } else { 60 }
  warmth >= wanted and meet.hold_for(field, line) is none
}

// A race comes first. Otherwise an athlete finishes the round that they're at before they move.
fn is_worth_fetching(meet: Meet, event: Event, line: Int) -> Bool {
  if not meet.can_fetch(event, line) { return false }
  if event is :race(_) { return is_gun_near(meet) }
  here = meet.cards[meet.athlete_on(event, line).venue]
  line_here =
    here.line_of(meet.id_on(event, line)) else panic("an athlete is at one of their events")
  not here.is_due(line_here)
    or (here.event is :field(_) and here.round() > meet.cards[event].round())
}

fn is_worth_rewarming(meet: Meet, event: Event, line: Int) -> Bool {
  if not meet.can_rewarm(event, line) { return false }
  warmth = meet.athlete_on(event, line).warm_up.warmth(meet.now())

  // A peak would be wasted on a gun that the storm has put a long way off.
  if event is :race(_) and meet.is_gun_put_off() and meet.expected_gun() is some(gun) {
    return meet.is_present(event, line) and gun - meet.now() <= 12 * second
  }

  // Once a race is overdue, chasing every runner's peak could put it off for ever.
  if event is :race(_) {
    is_overdue = meet.current_start() is some(start) and meet.now() > start.time
    return meet.is_present(event, line) and (warmth < 60 or not is_overdue)
  }

  meet.cards[event].is_best_effort_next(line) or warmth < 60
}

fn is_gun_near(meet: Meet) -> Bool {
  meet.current_start() is some(start) and meet.now() >= start.time - 12 * second
}

// Holds a race until no runner would still be warming up at the gun.
fn race_advice(meet: Meet) -> Order? {
  event = Event.race((try meet.current_start()).race)
  if not is_gun_near(meet) { return none }
  is_too_soon = meet.cards[event].due_lines().any(line => {
    meet.athlete_on(event, line).warm_up.timing(meet.now() + time_on_marks) == :early
  })

  match meet.track {
    :waiting if is_too_soon => :hold_race
    :held if not is_too_soon => :release_race
    else => none
  }
}

// Moves the meet on by a tick. The assistant gives no more orders than a person comfortably could.
pub fn play_tick(edit meet: Meet, ticks_between_orders: Int = 7) {
  if meet.now() % ticks_between_orders == 0 and advice(meet) is some(order) { _ = meet.give(order) }
  meet.tick()
}
