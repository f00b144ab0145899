test "draw 3 has gusts from 8 to 13 s, 28 to 33 s and so on, and a storm from 49 to 64 s" {
  sky = Sky(:stormy, 3)
  expect [0, 79, 80, 129, 130, 279, 280, 320, 329, 330, 480].map(now => sky.gust_left(now))
    == [none, none, 50, 1, none, none, 50, 10, 1, none, 50]
  expect [489, 490, 639, 640].map(now => sky.has_storm_at(now)) == [false, true, true, false]
  expect not sky.has_storm_during(450, 489) and sky.has_storm_during(450, 490)
  expect sky.has_storm_during(450, 700) and not sky.has_storm_during(640, 700)
}

test "Fair has neither gusts nor a storm, and Windy has no storm" (seed: Int, now: u16) {
  expect Sky(:fair, seed).next_gust(now) is none and Sky(:fair, seed).storm() is none
  expect Sky(:windy, seed).storm() is none
  expect Sky(:windy, seed).next_gust(now) == Sky(:stormy, seed).next_gust(now)
}

test "only the last digit of the draw matters, whatever its sign" {
  for seed in [7, 17, 99_997, -7, -127, Int.max_value()] {
    expect Sky(:stormy, seed).storm() == Spell { from: 610, until: 760 }
  }

  expect Sky(:stormy, Int.min_value()).digit == 8
}

test "the gusts are those of a list that's counted out" {
  digit = each(0..10)
  var now = 0
  for count in 0..20 {
    from = (5 + digit + count * (17 + digit)) * 10
    while now < from + 50 {
      expect Sky(:windy, digit).next_gust(now) == Spell { from, until: from + 50 }
      now += 1
    }
  }
}

test "a gust's 2% is rounded down to a centimetre, whichever way it blows" {
  expect [5785, 5799, 5800].map(mark => Wind.against.carry(mark)) == [5670, 5684, 5684]
  expect [635, 649, 650].map(mark => Wind.behind.carry(mark)) == [647, 661, 663]
}

test "the gusts of a stretch of time include those that it only touches" {
  expect Sky(:windy, 3).gusts_during(129, 480).map(gust => gust.from) == [80, 280, 480]
  expect Sky(:windy, 3).gusts_during(130, 479).map(gust => gust.from) == [280]
  expect Sky(:fair, 3).gusts_during(0, 9000) == []
}
