// The lap of honour.
import ../fixtures {
  draw_3, gun_times, half_mile, hammer, is_at_bench, long_jump, mile, quarter_mile, wait,
  wait_for_result, wait_until,
}

fn Meet.is_runner_at(self, event: Event, line: Int, laps: F64) -> Bool {
  place = @ground.place_of(:athlete(@id_on(event, line)))
  (place - stadium.track_point(line, laps)).length() < 0.01
}

// The surnames of those who are on a lap of honour.
fn Meet.lapping(self) -> List<Text> {
  var names = List<Text>()
  for id, athlete in @athletes {
    if @is_on_lap(id) { names.push(athlete.surname) }
  }

  names
}

test "a race's winner goes to the line, once round in her lane, and back to her seat" {
  var meet = draw_3(:club_night, at: 520)
  tam = Person.athlete(meet.id_on(quarter_mile, 0))
  from = meet.ground.routes[tam].place_at(521.0)
  expect meet.lapping() == [] and wait_for_result(edit meet, quarter_mile) == 521
  expect meet.lapping() == ["Tam"] and meet.ground.place_of(tam) == from
  result = copy meet.cards[quarter_mile]
  for (time, laps) in [(531, 0.0), (566, 0.25), (601, 0.5), (671, 1.0)] {
    wait_until(edit meet, time - 1)
    expect not meet.is_runner_at(quarter_mile, 0, laps) and meet.lapping() == ["Tam"]
    meet.tick()
    expect meet.is_runner_at(quarter_mile, 0, laps)
    if time > 531 {
      expect [1, 2, 3].all(line => is_at_bench(meet, quarter_mile, line))
    }
  }

  expect meet.lapping() == []
  wait_until(edit meet, 690)
  expect is_at_bench(meet, quarter_mile, 0) and meet.cards[quarter_mile] == result
  expect result.entries[0].attempts.map(attempt => attempt.mark) == [5183]
}

test "runners who share first place each take the lap, in their own lanes" {
  var meet = Meet(:club_night, 174)
  expect wait_for_result(edit meet, quarter_mile) == 526 and meet.lapping() == ["Diallo", "Marsh"]
  for (time, laps) in [(536, 0.0), (606, 0.5), (676, 1.0)] {
    wait_until(edit meet, time)
    expect [1, 2].all(line => meet.is_runner_at(quarter_mile, line, laps))
  }

  expect [1, 2].all(line => meet.cards[quarter_mile].best(line)?.mark == 5270)
}

test "the 800 m's winner takes one lap, and a winner with long jumps to come takes none" {
  var meet = draw_3(:county, at: 500)
  expect meet.give(:rewarm(long_jump, 0))
  expect wait_for_result(edit meet, half_mile) == 547 and meet.lapping() == ["Diallo"]
  wait_until(edit meet, 720)
  expect [0, 1, 2, 3].all(line => is_at_bench(meet, half_mile, line))
  wait_until(edit meet, 850)
  expect meet.give(:fetch(quarter_mile, 3))
  wait_until(edit meet, 880)
  expect meet.give(:rewarm(quarter_mile, 3))
  expect wait_for_result(edit meet, quarter_mile) == 1073
    and meet.cards[quarter_mile].places()[3] == 1

  // Nor does she take it once she has withdrawn from the long jump.
  wait_until(edit meet, 3000)
  expect meet.laps.keys() == [:two_laps] and is_at_bench(meet, quarter_mile, 3)
  expect meet.news.filter(news => news.what is :lap(_))
    == [News { time: 547, what: :lap(:two_laps) }]
}

test "the mile's winner takes her lap" {
  var meet = draw_3(:grand_final, at: 290)
  expect meet.give(:fetch(quarter_mile, 3))
  expect wait_for_result(edit meet, mile) == 1251 and meet.lapping() == ["Haddad"]
  lane = meet.laps[:mile].lines[0]
  for (time, laps) in [(1261, 0.0), (1331, 0.5), (1401, 1.0)] {
    wait_until(edit meet, time - 1)
    expect meet.lapping() == ["Haddad"]
    meet.tick()
    expect meet.is_runner_at(mile, lane, laps)
  }

  expect meet.lapping() == []
}

test "a winner who has withdrawn from her other event takes her lap" {
  var meet = draw_3(:county, at: 850)
  expect meet.cards[long_jump].entries[0].has_withdrawn and meet.give(:fetch(quarter_mile, 3))
  wait_until(edit meet, 880)
  expect meet.give(:rewarm(quarter_mile, 3))
  expect wait_for_result(edit meet, quarter_mile) == 1073 and meet.lapping() == ["Moreau"]
}

test "the hammer goes on during a lap of honour" {
  var meet = draw_3(:club_night, at: 500)
  expect meet.athlete_on(hammer, 2).surname == "Ortiz" and meet.give(:rewarm(hammer, 2))
  wait_until(edit meet, 570)
  expect meet.give(:wave_in(:hammer))
  wait_until(edit meet, 601)
  expect meet.is_runner_at(quarter_mile, 0, 0.5)
  wait_until(edit meet, 620)
  expect meet.give(:measure(:hammer))
  wait_until(edit meet, 671)
  expect meet.news.has(News { time: 639, what: :attempt(hammer, 2, 0) })
  expect meet.cards[hammer].best(2)?.mark == 6469 and meet.is_runner_at(quarter_mile, 0, 1.0)
}

test "a lap of honour holds the javelin and then the high jump, until she's past each" {
  var meet = draw_3(:club_night, at: 521)
  tam = Person.athlete(meet.id_on(quarter_mile, 0))
  expect meet.hold_for(:javelin, 2) == :blocked(:due_through(tam))
    and not meet.give(:wave_in(:javelin))
  wait_until(edit meet, 551)
  expect meet.hold_for(:javelin, 2) == :blocked(:inside(tam))
  wait_until(edit meet, 600)
  expect meet.give(:wave_in(:javelin))
  expect meet.hold_for(:high_jump, 1) == :blocked(:due_through(tam))
    and not meet.give(:wave_in(:high_jump))
  wait_until(edit meet, 640)
  expect meet.give(:wave_in(:high_jump))
}

// Tam would be on the javelin's run-up from 55.1 s, and Chen's throw closes it for 4.1 s.
test "a winner waits at the line for a javelin that's under way, and for no longer than she must" {
  (wave, wait) = each((509, 0), (510, 1), (520, 11))
  var meet = draw_3(:club_night, at: wave)
  tam = Person.athlete(meet.id_on(quarter_mile, 0))
  expect meet.give(:wave_in(:javelin))
  while meet.pitches[:javelin] is :in_use(_, _) {
    expect not stadium.is_in_danger_area(:javelin, meet.ground.place_of(tam))
    expect meet.is_runner_at(quarter_mile, 0, 0.0) == (531 <= meet.now() <= 531 + wait)
    meet.tick()
  }

  wait_until(edit meet, 670 + wait)
  expect meet.lapping() == ["Tam"]
  meet.tick()
  expect meet.lapping() == [] and meet.is_runner_at(quarter_mile, 0, 1.0)
}

test "winners who share a lap wait for a javelin together" {
  var meet = Meet(:club_night, 174)
  wait_until(edit meet, 525)
  expect meet.give(:wave_in(:javelin))
  wait_until(edit meet, 687)
  expect [1, 2].all(line => meet.is_runner_at(quarter_mile, line, 1.0))
}

test "a winner who wouldn't be round before the storm takes no lap, before it or after it" {
  var meet = draw_3(:grand_final, weather: :stormy, at: 290)
  expect meet.give(:fetch(quarter_mile, 3)) and wait_for_result(edit meet, quarter_mile) == 487
  wait_until(edit meet, 510)
  while meet.now() < 900 {
    expect [0, 1, 2, 3].all(line => is_at_bench(meet, quarter_mile, line)) and meet.laps.is_empty()
    meet.tick()
  }

  expect meet.news.all(news => news.what is not :lap(_))
}

// Draw 9's storm begins at 67 s. Chen's javelin, a tick before the result, costs the winner 1.1 s.
test "there's a lap if she'd be round a tick before the storm, and none if just as it begins" {
  (has_javelin, length) = each((false, 150), (true, 161))
  var held = Meet(:grand_final, 9, weather: :stormy), tried = Set<Tick>()
  wait_until(edit held, 200)
  expect held.give(:fetch(quarter_mile, 3)) and held.give(:hold_race)
  for release in 335..375 {
    wait_until(edit held, release)
    var meet = copy held
    expect meet.give(:release_race)
    meet.tick()
    :on_marks(_, result) = copy meet.track else panic("the race wasn't called")
    wait_until(edit meet, result - 1)
    if has_javelin {
      expect meet.give(:choose(:javelin, 0)) and meet.give(:wave_in(:javelin))
    }

    meet.tick()
    round = result + length
    expect meet.laps.get(:one_lap)?.ends == if round < 670 { some(round) } else { none }
    tried.add(round)
  }

  expect tried.has(669) and tried.has(670)
}

test "no gun waits for a lap of honour" {
  var meet = draw_3(:grand_final, weather: :stormy, at: 300)
  expect meet.give(:fetch(quarter_mile, 3)) and wait_for_result(edit meet, quarter_mile) == 802
  wait_until(edit meet, 951)
  expect meet.lapping() == ["Rossi"] and gun_times(meet) == [670, 833]
  meet.tick()
  expect meet.lapping() == []
}

test "the end of the meet doesn't wait for a lap of honour" {
  var meet = draw_3(:club_night, weather: :stormy)
  expect wait_for_result(edit meet, quarter_mile) == 802 and meet.lapping() == ["Novak"]
  wait_until(edit meet, 1000)
  expect meet.is_over() and meet.now() == 808
}
