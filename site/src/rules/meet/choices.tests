// Choosing who goes next in a field event.
import random
import ../fixtures {
  any_order, draw_3, fifteen_seconds_from, goes_cold, hammer, high_jump, is_at_bench, javelin, wait,
  wait_for_withdrawal, wait_until,
}
import ../onlooker { expect_nobody_in_danger, is_their_turn }

// The Grand Final's javelin has Chen, Castro, Tam and Lund, and Chen is also last in the high jump.
test "a choice replaces the last one, and choosing the same athlete drops it" {
  var meet = draw_3(:grand_final, at: 32 * second)
  expect meet.next_up(:javelin) == 2
  expect meet.give(:choose(:javelin, 3)) and meet.next_up(:javelin) == 3
  expect meet.give(:choose(:javelin, 1)) and meet.next_up(:javelin) == 1
  expect meet.give(:choose(:javelin, 1)) and meet.next_up(:javelin) == 2
}

test "a choice can be made during another's attempt, and lasts through its measuring" {
  var meet = draw_3(:county)
  expect meet.give(:wave_in(:hammer))
  expect not meet.give(:choose(:hammer, 0)) and meet.give(:choose(:hammer, 1))
  expect not meet.give(:wave_in(:hammer))
  wait(edit meet, 10 * second)
  expect not meet.give(:choose(:hammer, 0))
  expect meet.give(:measure(:hammer)) and meet.give(:choose(:hammer, 2))
  wait(edit meet, 6 * second)
  expect meet.give(:wave_in(:hammer)) and meet.choice_in(hammer) is none
  expect meet.cards[hammer].entries.map(entry => entry.attempts.size) == [1, 0, 1]
}

test "a choice ends when its athlete is fetched away, and doesn't come back with them" {
  var meet = draw_3(:grand_final)
  expect meet.give(:choose(:javelin, 0)) and meet.give(:choose(:high_jump, 1))
  expect meet.give(:fetch(high_jump, 3))
  expect meet.choice_in(javelin) is none and meet.choice_in(high_jump) == 1
  expect not meet.give(:choose(:javelin, 0)) and not meet.give(:choose(:high_jump, 3))
  wait(edit meet, 8 * second)
  expect meet.give(:fetch(javelin, 0)) and meet.choice_in(high_jump) == 1
  wait(edit meet, 8 * second)
  expect meet.is_present(javelin, 0) and meet.choice_in(javelin) is none
}

test "a choice doesn't put off its athlete's withdrawal, and ends with it" {
  var meet = draw_3(:county)
  expect meet.give(:choose(:hammer, 0))
  wait_until(edit meet, fifteen_seconds_from(goes_cold(meet, hammer, 0)) - 1)
  expect meet.choice_in(hammer) == 0
  meet.tick()
  expect meet.cards[hammer].entries[0].has_withdrawn and meet.choice_in(hammer) is none
  expect not meet.give(:choose(:hammer, 0))
}

test "a choice outlasts its athlete's withdrawal from their other event" {
  var meet = draw_3(:county)
  expect meet.give(:wave_in(:javelin))

  // Her second round in the javelin comes late, so her high jump's fifteen seconds end first.
  wait(edit meet, 10 * second)
  while not meet.give(:choose(:javelin, 0)) {
    expect not meet.cards[high_jump].entries[2].has_withdrawn
    if meet.now() > goes_cold(meet, javelin, 0) - 5 * second { _ = meet.give(:wave_in(:javelin)) }
    _ = meet.give(:measure(:javelin))
    meet.tick()
  }

  _ = wait_for_withdrawal(edit meet, high_jump, 2)
  expect meet.choice_in(javelin) == 0
}

test "nobody can be chosen who isn't on the card" {
  var meet = draw_3(:club_night)
  expect not meet.give(:choose(:long_jump, 0))
  expect not meet.give(:choose(:hammer, -1)) and not meet.give(:choose(:hammer, 3))
}

fn can_be_chosen(meet: Meet, field: Field, line: Int) -> Bool {
  entry = meet.cards.get(:field(field))?.entries.get(line) else return false
  not entry.has_withdrawn
    and is_their_turn(meet, :field(field), line, meet.now())
    and is_at_bench(meet, :field(field), line)
}

test "under a marshal who chooses at random, the choices are those on a plain notepad" {
  set_time_limit(120s)
  programme = each(Programme.club_night, Programme.county, Programme.grand_final)
  seed = each(0..8)
  var meet = Meet(programme, seed), rng = random.new(seed), chosen_attempts = 0
  var notepad = Map<Field, Int>()
  while not meet.is_over() {
    expect meet.now() < 9000
    before = copy meet
    order: Order = if rng.chance(0.25) {
      :choose(Field.all[rng.below(Field.all.size)], rng.below(5))
    } else {
      any_order(meet, edit rng)
    }

    is_given = rng.below(1 + seed) == 0
    is_taken = is_given and meet.give(order)
    match order {
      :choose(field, line) if is_given => {
        expect is_taken == can_be_chosen(before, field, line)
        expect meet.athletes == before.athletes and meet.cards == before.cards
        if is_taken and notepad.swap_remove(field) != line { notepad[field] = line }
      }
      :wave_in(field) if is_given and notepad.get(field) is some(line) => {
        expect is_taken == (before.pitches[field] is :open and before.hold_for(field, line) is none)
        if is_taken {
          expect meet.pitches[field] is :in_use(went, _) and went == line
          _ = notepad.swap_remove(field)
          chosen_attempts += 1
        }
      }
      :fetch(event, line) if is_taken => {
        notepad.retain(
          (field, chosen) => meet.id_on(:field(field), chosen) != meet.id_on(event, line)
        )
      }
      else => {}
    }

    meet.tick()
    notepad.retain((field, line) => not meet.cards[:field(field)].entries[line].has_withdrawn)
    expect meet.choices == notepad
    expect notepad.all((field, line) => can_be_chosen(meet, field, line))
    expect_nobody_in_danger(meet)
  }

  expect chosen_attempts > 0
}
