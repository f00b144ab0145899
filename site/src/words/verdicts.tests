import ../rules/events { Performance, unaided }
import ../rules/fixtures { draw_3, javelin, long_jump }
import ../rules/report
import ../rules/scorecard { Attempt }

fn review_with(minutes_late: Int, withdrawals: Int) -> Review {
  Review { entries: 13, best_efforts: 5, withdrawals, minutes_late }
}

test "the sheet says how the finish compared with the timetable" {
  expect punctuality(review_with(7, 0)) == "7 min late"
  expect punctuality(review_with(0, 0)) == "on the dot"
  expect punctuality(review_with(-2, 0)) == "2 min early"
  expect punctuality(review_with(-2, 1)) == "with attempts untaken"
}

// What the sheet says of Tam, who's at a peak from 31 s, if she throws at this tick.
fn verdict_on_tam(time: Int) -> Text {
  var meet = draw_3(:grand_final, weather: :windy, at: time)
  expect meet.give(:choose(:javelin, 2)) and meet.give(:wave_in(:javelin))
  while not meet.cards[javelin].is_complete() {
    _ = meet.give(:measure(:javelin))
    meet.tick()
  }

  verdict(javelin, report.standings(meet, javelin)[0])
}

test "the sheet blames a gust only for a best effort that was at a peak" {
  expect verdict_on_tam(300) == "Could have had 57.85 m in round 1, but was rushed"
  expect verdict_on_tam(329) == "Could have had 57.85 m in round 1, but for the gust"
  expect verdict_on_tam(330).starts_with("Personal best in round 1")
}

test "a wind-aided best effort is a personal best that was lost" {
  var meet = draw_3(:grand_final, weather: :windy)
  while not meet.cards[long_jump].is_complete() {
    if meet.now() == 230 { expect meet.give(:rewarm(long_jump, 0)) }
    if meet.now() == 320 {
      expect meet.give(:choose(:long_jump, 0)) and meet.give(:wave_in(:long_jump))
    }

    _ = meet.give(:measure(:long_jump))
    meet.tick()
  }

  expect verdict(long_jump, report.standings(meet, long_jump)[0])
    == "Could have had a personal best of 6.35 m in round 1, but for the gust"
}

fn row_for(name: Str, place: Int?, best: Performance?, attempts: [Attempt]) -> Result {
  Result {
    name,
    place,
    attempts: attempts.map(attempt => Attempt { ..attempt, is_official: true }),
    best,
    has_withdrawn: false,
    previous_best: unaided(700),
    best_effort: unaided(710),
    best_round: 0,
    fate: :mistimed(:early),
  }
}

fn jump(mark: Int?) -> Attempt { Attempt { mark, timing: :peak } }

test "each tie that the next best settled is explained, and one that it couldn't isn't" {
  gusted = Attempt { ..jump(640), wind: :behind }
  rows = [
    row_for("Ada", 1, unaided(640), [jump(600), jump(640), jump(620)]),
    row_for("Bea", 2, gusted.performance(), [jump(620), jump(none), gusted]),
    row_for("Jun", 3, unaided(630), [jump(630)]),
    row_for("Luz", 3, unaided(630), [jump(630)]),
    row_for("Nia", 5, unaided(610), [jump(610), jump(500)]),
    row_for("Uma", 6, unaided(610), [jump(610)]),
    row_for("Zoe", none, none, [jump(none)]),
  ]

  expect report.settled_ties(rows).map(tied => tie_break(long_jump, tied)) == [
    "Tied on their best, so the next best settled it: Ada (6.40, 6.20, 6.00), Bea (6.40w, 6.20).",
    "Tied on their best, so the next best settled it: Nia (6.10, 5.00), Uma (6.10).",
  ]
}
