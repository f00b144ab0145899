// The words on the field: a sign at each station, and marks as they're announced.
import ../game
import ../rules/events { Event, Station, station_of }
import ../rules/geometry { Point, point }
import ../rules/ground { Person }
import ../rules/meet { News }
import ../rules/warm_up { second }
import ../words/commentary
import ../words/prompts
import ./svg

const headline_time = 2 * second + second / 2

table sign_place(station: Station) -> Point {
  :hammer    => point(238.0, 222.0)
  :javelin   => point(800.0, 334.0)
  :high_jump => point(304.0, 306.0)
  :long_jump => point(385.0, 497.0)
  :track     => point(868.0, 508.0)
}

// News of the weather belongs to no station.
table headline_place(station: Station?) -> Point {
  some(:hammer)    => point(600.0, 330.0)
  some(:javelin)   => point(455.0, 270.0)
  some(:high_jump) => point(130.0, 310.0)
  some(:long_jump) => point(545.0, 412.0)
  some(:track)     => point(640.0, 515.0)
  none             => point(500.0, 100.0)
}

pub view Signs() {
  live events = game.meet.events_in_view()

  for i, event in @events key i { <Sign subject={event} number={i + 1}/> }
}

// A sign does the same as its card's button, which is the one that a keyboard or a screen reader
// uses.
view Sign(subject: Event, number: Int) {
  live prompt = prompts.prompt(game.meet, subject)
  live station = station_of(subject)

  if @prompt.in_the_way is some(person) { <Spotlight person={person}/> }
  <g
    class="sign at-{@station.name} is-{@prompt.mood.name}"
    role="presentation"
    class.can-press={@prompt.order is not none}
    transform={svg.moved_to(sign_place(@station))}
    on.click={game.press(subject)}
  >
    <rect x="-58" y="-15" width="116" height="30" rx="15"/>
    <circle cx="-43" r="11"/>
    <text class="key" x="-43" y="4.5">"{number}"</text>
    <text x="11" y="4.5">{sign_words(@prompt)}</text>
  </g>
}

// The track's sign is the only one where a press can stop something, so it says what it will do.
fn sign_words(prompt: prompts.Prompt) -> Text {
  match prompt.order {
    some(:hold_race) => "Hold race"
    some(:release_race) => "Release"
    else => prompt.mood.word
  }
}

// Picks out someone who's holding up an attempt.
view Spotlight(person: Person) {
  live place = game.meet.ground.routes[person].place_at(game.time)

  <circle class="spotlight" cy="-12" r="19" transform={svg.moved_to(@place)}/>
}

pub view Headlines() {
  live first = game.meet.news.partition_point(news => news.time < game.meet.now() - headline_time)

  for i in @first..game.meet.news.size {
    <Headline news={game.meet.news[i]} rows_up={row_of(i)}/>
  }
}

// A lap of honour comes with its race's result, and goes on the row below it.
fn row_of(position: Int) -> Int {
  if game.meet.news[position].what is :lap(_) { -1 } else { later_headlines(position) }
}

// Athletes often withdraw together, so a name makes way for each later headline in its place.
fn later_headlines(position: Int) -> Int {
  :withdrawal(event, _) = game.meet.news[position].what else return 0
  game.meet.news[position + 1..].count(news => {
    is_shown(news) and commentary.remark(game.meet, news.what).event == event
  })
}

// The end of a field event comes with its last mark, which is the better news.
fn is_shown(news: News) -> Bool { news.what is not :finish(:field(_)) }

view Headline(news: News, rows_up: Int) {
  live remark = commentary.remark(game.meet, news.what)
  live age = (game.time - F64(news.time)) / F64(headline_time)
  live rise = point(0.0, 24.0 * @age + 22.0 * F64(rows_up))

  if is_shown(news) {
    <text
      class="headline {@remark.tone.name}-tone"
      transform={svg.moved_to(headline_place(@remark.event.map(station_of)) - @rise)}
      opacity={(4.0 - 4.0 * @age).clamp(0.0, 1.0)}
    >
      {@remark.headline}
    </text>
  }
}
