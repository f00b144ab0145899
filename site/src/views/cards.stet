// A card for each station, with the button that runs it.
import ../game
import ../rules/events { Event, station_of }
import ../words/prompts
import ./lanes { LanePaints }
import ./roster { Roster }

pub view Cards() {
  live events = game.meet.events_in_view()

  <div class="cards">
    <LanePaints/>
    for i, event in @events key i { <Card subject={event} number={i + 1}/> }
  </div>
}

view Card(subject: Event, number: Int) {
  live prompt = prompts.prompt(game.meet, subject)
  live round = match subject {
    :field(_) => "Round {game.meet.cards[subject].round()} of {game.meet.cards[subject].allotted}"
    :race(race) => race.laps.with_noun("lap", "laps")
  }

  <section class="station at-{station_of(subject).name}" aria-label={subject.title()}>
    <header>
      <h2>{subject.title()}</h2>
      <small>{@round}</small>
    </header>

    // It's never really disabled, since that would take the keyboard's focus away from it.
    <button
      class="plain call is-{@prompt.mood.name}"
      aria-disabled={@prompt.order is none}
      on.click={game.press(subject)}
    >
      <kbd aria-hidden="true">"{number}"</kbd>
      <strong>{@prompt.label}</strong>
      <small>{@prompt.note}</small>
    </button>
    <Roster subject={subject} number={number}/>
  </section>
}
