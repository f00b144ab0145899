// The sign that each station has on the field.
import ../game
import ../rules/events { Event, Station, station_of }
import ../rules/geometry { Point, point }
import ../rules/ground { Person }
import ../words/prompts
import ./svg

table sign_place(station: Station) -> Point {
  :hammer    => point(238.0, 222.0)
  :javelin   => point(800.0, 334.0)
  :high_jump => point(304.0, 306.0)
  :long_jump => point(385.0, 497.0)
  :track     => point(868.0, 508.0)
}

pub view Signs() {
  live events = game.meet.events_in_view()

  for i, event in @events key i { <Sign subject={event} number={i + 1}/> }
}

// A sign does the same as its card's button, which is the one that a keyboard or a screen reader
// uses.
view Sign(subject: Event, number: Int) {
  live prompt = prompts.prompt(game.meet, subject)
  live station = station_of(subject)

  if @prompt.in_the_way is some(person) { <Spotlight person={person}/> }
  <g
    class="sign at-{@station.name} is-{@prompt.mood.name}"
    role="presentation"
    class.can-press={@prompt.order is not none}
    transform={svg.moved_to(sign_place(@station))}
    on.click={game.press(subject)}
  >
    <rect x="-58" y="-15" width="116" height="30" rx="15"/>
    <circle cx="-43" r="11"/>
    <text class="key" x="-43" y="4.5">"{number}"</text>
    <text x="11" y="4.5">{sign_words(@prompt)}</text>
  </g>
}

// The track's sign is the only one where a press can stop something, so it says what it will do.
fn sign_words(prompt: prompts.Prompt) -> Text {
  match prompt.order {
    some(:hold_race) => "Hold race"
    some(:release_race) => "Release"
    else => prompt.mood.word
  }
}

// Picks out someone who's holding up an attempt.
view Spotlight(person: Person) {
  live place = game.meet.ground.routes[person].place_at(game.time)

  <circle class="spotlight" cy="-12" r="19" transform={svg.moved_to(@place)}/>
}
