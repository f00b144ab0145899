// The athletes on a station's card, each with their warm-up.
import icons { Icon }
import ../game
import ../rules/events { Event, Field }
import ../rules/letters { Letter }
import ../rules/meet { Order }
import ../words/ordinals { ordinal }
import ./lanes { GroundLane, GunLane, WarmUpLane }

pub view Roster(subject: Event, number: Int) {
  live size = game.meet.cards[subject].entries.size

  <ul>
    <li class="station-lane" aria-hidden="true">
      match subject {
        :field(field) => {
          <small>"Ground" <span class="optional">" in use"</span></small>
          <GroundLane field={field}/>
        }
        :race(_) => {
          <small>"The gun"</small>
          <GunLane subject={subject}/>
        }
      }
    </li>
    for line in 0..@size {
      <Entrant subject={subject} number={number} line={line}/>
    }
  </ul>
}

view Entrant(subject: Event, number: Int, line: Int) {
  live athlete = game.meet.athlete_on(subject, line)
  live is_owed = game.meet.cards[subject].is_owed(line)
  live is_due = game.meet.cards[subject].is_due(line)
  live has_big_one = game.meet.cards[subject].is_best_effort_next(line)
  live is_chosen = game.meet.choice_in(subject) == line

  <li class="entrant" class.is-due={@is_due} class.is-chosen={@is_chosen}>
    <div class="who">
      <span class="name">
        match subject {
          :field(field) => <Chooser
            field={field}
            line={line}
            surname={@athlete.surname}
            is_chosen={@is_chosen}
          />
          :race(_) => "{@athlete.surname}"
        }
        if @has_big_one {
          <Icon name={icons.sparkle} class="sparkle" aria-label="has a big one coming"/>
        }
      </span>
      <Progress subject={subject} line={line}/>
    </div>
    if @is_owed {
      <div class="athlete-lane" class.is-away={@athlete.venue != subject}>
        <WarmUpLane subject={subject} warm_up={@athlete.warm_up}/>
        <Countdown subject={subject} line={line}/>
        <Errands subject={subject} number={number} line={line} surname={@athlete.surname}/>
      </div>
    } else {
      <Standing subject={subject} line={line}/>
    }
  </li>
}

// Like a station's button, it's never really disabled, so that it keeps the keyboard's focus.
view Chooser(field: Field, line: Int, surname: Str, is_chosen: Bool) {
  live can_choose = game.meet.can_choose(field, line)

  <button
    class="plain chooser"
    aria-label="Choose {surname} for the {Event.field(field).noun()}"
    aria-pressed={is_chosen}
    aria-disabled={not @can_choose}
    on.click={game.give(:choose(field, line))}
  >
    {surname}
  </button>
}

// A dot for each allotted attempt, and the best mark so far.
view Progress(subject: Event, line: Int) {
  live attempts = game.meet.cards[subject].entries[line].attempts
  live allotted = game.meet.cards[subject].allotted
  live best = game.meet.cards[subject].best(line)

  <span class="progress">
    <span class="dots" role="img" aria-label="{@attempts.size} of {@allotted} taken">
      for round in 0..@allotted {
        <i
          class.is-taken={round < @attempts.size}
          class.at-peak={@attempts.get(round)?.timing == :peak}
        ></i>
      }
    </span>
    if @best is some(best) {
      <span class="best">{subject.figures(best)}</span>
    }
  </span>
}

view Countdown(subject: Event, line: Int) {
  live seconds = game.meet.seconds_to_withdrawal(subject, line)

  if @seconds is some(seconds) {
    <span class="countdown" role="timer" aria-label="Withdraws in {seconds} s">"{seconds} s"</span>
  }
}

view Errands(subject: Event, number: Int, line: Int, surname: Str) {
  live can_rewarm = game.meet.can_rewarm(subject, line)
  live can_fetch = game.meet.can_fetch(subject, line)

  // Each button keeps its own place, so that a second click can't land on the other.
  <button
    class="plain errand warm"
    hidden={not @can_rewarm}
    aria-label="Warm up {surname} for the {subject.noun()}"
    on.click={game.give(:rewarm(subject, line))}
  >
    <KeyHint letter={Letter.top} subject={subject} number={number} order={:rewarm(subject, line)}/>
    "Warm up"
  </button>
  <button
    class="plain errand fetch"
    hidden={not @can_fetch}
    aria-label="Fetch {surname} for the {subject.noun()}"
    on.click={game.give(:fetch(subject, line))}
  >
    <KeyHint
      letter={Letter.bottom}
      subject={subject}
      number={number}
      order={:fetch(subject, line)}
    />
    "Fetch"
  </button>
}

// The station's letter, if pressing it would give this order.
view KeyHint(letter: Letter, subject: Event, number: Int, order: Order) {
  live is_next = letter.order(game.meet, subject) == order

  if @is_next {
    <kbd aria-hidden="true">{letter.key(number).upper_ascii()}</kbd>
  }
}

view Standing(subject: Event, line: Int) {
  live entry = game.meet.cards[subject].entries[line]
  live place = game.meet.cards[subject].places()[line]

  <span class="standing" class.has-withdrawn={@entry.has_withdrawn}>
    if @entry.has_withdrawn {
      "Withdrew"
    } else if @entry.attempts.any(attempt => not attempt.is_official) {
      "Result to come"
    } else if @place is some(place) {
      "Done, in {ordinal(place)} place"
    } else {
      "No mark"
    }
  </span>
}
