import ./events { unaided }

fn card_for(event: Event, athletes: Int, allotted: Size) -> Scorecard {
  entries = List.filled_by(athletes, athlete => {
    Entry { athlete, personal_best: 600, efforts: [], best_round: 0 }
  })

  Scorecard(event, allotted, entries)
}

fn take_attempt(edit card: Scorecard, line: Int, mark: Mark?) {
  expect card.record(line, Attempt { mark, timing: :peak })
  card.make_official(line)
}

const long_jump = Event.field(:long_jump)
const any_attempt = Attempt { mark: 500, timing: :peak }

test "a round can be taken in any order, but has to end before the next begins" {
  var card = card_for(long_jump, 3, 2)
  take_attempt(edit card, 2, 500)
  expect not card.record(2, any_attempt)
  expect card.due_lines() == [0, 1] and card.round() == 1
  take_attempt(edit card, 0, 500)
  take_attempt(edit card, 1, none)
  expect card.due_lines() == [0, 1, 2] and card.round() == 2
}

test "a foul uses up an attempt, and there are no extra ones" {
  var card = card_for(long_jump, 1, 2)
  take_attempt(edit card, 0, none)
  take_attempt(edit card, 0, none)
  expect not card.record(0, any_attempt)
  expect card.is_complete() and card.round() == 2
}

test "a mark doesn't count, and the event isn't over, until it's measured" {
  var card = card_for(long_jump, 1, 1)
  expect card.record(0, any_attempt)
  expect card.places() == [none] and card.best(0) is none and not card.is_complete()
  card.make_official(0)
  expect card.places() == [1] and card.best(0)?.mark == 500 and card.is_complete()
}

test "a round is still under way while its last mark is being measured" {
  var card = card_for(long_jump, 1, 2)
  expect card.record(0, any_attempt) and card.round() == 1
  card.make_official(0)
  expect card.round() == 2
}

test "an athlete who withdraws keeps their marks, and holds nobody up" {
  var card = card_for(long_jump, 2, 3)
  take_attempt(edit card, 0, 620)
  card.withdraw(0)
  for mark in [600, 610, 590] { take_attempt(edit card, 1, mark) }
  expect not card.record(0, any_attempt)
  expect card.is_complete() and card.places() == [1, 2] and card.best(1)?.mark == 610
}

test "the lowest time wins a race" {
  var card = card_for(:race(:one_lap), 3, 1)
  for line, time in [5300, 5200, 5250] { take_attempt(edit card, line, time) }
  expect card.places() == [3, 1, 2]
}

type Line = Int where 0 <= it < 3
type Step = attempt(Line) | withdrawal(Line)

test "somebody is always due until everyone has had their attempts" (steps: List<Step>) {
  var card = card_for(long_jump, 3, 3)
  for step in steps {
    match step {
      :attempt(line) => if card.is_due(line) { take_attempt(edit card, line, 500) }
      :withdrawal(line) => card.withdraw(line)
    }

    expect card.is_complete() == card.due_lines().is_empty()
  }
}

test "a tie is settled by the next best mark, but only once that's measured" {
  var card = card_for(long_jump, 2, 2)
  take_attempt(edit card, 0, 620)
  take_attempt(edit card, 1, 620)
  take_attempt(edit card, 0, 600)
  expect card.record(1, Attempt { mark: 610, timing: :peak }) and card.places() == [1, 2]
  card.make_official(1)
  expect card.places() == [2, 1]
}

fn aided(mark: Mark) -> Performance { Performance { mark, is_wind_aided: true } }

fn jump_in(edit card: Scorecard, line: Int, mark: Mark, wind: Wind) {
  expect card.record(line, Attempt { mark, timing: :peak, wind })
  card.make_official(line)
}

test "a wind-aided jump counts for places and ties, but is no personal best" {
  var card = card_for(long_jump, 2, 2)
  jump_in(edit card, 0, 620, :behind)
  jump_in(edit card, 1, 610, :calm)
  expect card.places() == [1, 2] and card.best(0) == aided(620) and card.best(1) == unaided(610)
  expect not card.has_personal_best(0) and card.personal_bests() == 1
  jump_in(edit card, 0, 590, :calm)
  jump_in(edit card, 1, 620, :behind)
  expect card.places() == [2, 1] and card.best(1) == aided(620)
  expect not card.has_personal_best(0) and card.has_personal_best(1)
}

test "a best mark that was made in calm as well isn't wind-aided" {
  (first, then) = each((Wind.calm, Wind.behind), (Wind.behind, Wind.calm))
  var card = card_for(long_jump, 1, 2)
  jump_in(edit card, 0, 620, first)
  jump_in(edit card, 0, 620, then)
  expect card.best(0) == unaided(620) and card.has_personal_best(0)
}
