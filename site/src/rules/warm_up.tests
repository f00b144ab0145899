const warm_up = WarmUp { peak_from: 300, peak_until: 380 }
const hammer = Event.field(:hammer)

test "a warm-up builds, holds and wears off" {
  moments = [0, 200, 299, 300, 379, 380, 505, 629, 630]
  expect moments.map(now => warm_up.warmth(now)) == [20, 49, 99, 100, 100, 99, 49, 0, 0]
  expect moments.map(now => warm_up.timing(now))
    == [:early, :early, :early, :peak, :peak, :cooling, :cooling, :cooling, :cold]
}

test "missing the peak shortens a throw and slows a run" {
  effort = Effort { potential: 6000 }
  expect [100, 99, 50, 0].map(warmth => effort.mark(hammer, warmth)) == [6000, 5874, 5580, 5280]
  expect effort.mark(:race(:one_lap), 50) == 6420
}

test "an athlete who's too cold fouls" {
  effort = Effort { potential: 6000, warmth_needed: 40 }
  expect effort.mark(hammer, 39) is none
  expect effort.mark(hammer, 40) == 5520
}

test "no timing saves an attempt that was always a foul" {
  expect Effort { potential: none }.mark(hammer, 100) is none
}
