// The latest news, which floats up over the field and fades.
import ../game
import ../rules/events { Station, station_of }
import ../rules/geometry { Point, point }
import ../rules/meet { Happening, News }
import ../rules/warm_up { second }
import ../words/commentary
import ./svg

const headline_time = 2 * second + second / 2
const row_height = 22.0

table place_for(station: Station) -> Point {
  :hammer    => point(600.0, 330.0)
  :javelin   => point(455.0, 270.0)
  :high_jump => point(130.0, 310.0)
  :long_jump => point(545.0, 412.0)
  :track     => point(640.0, 515.0)
}

// Where each kind of news has its headline, if it has one.
fn home_of(happening: Happening) -> Point? {
  match happening {
    :attempt(event, _, _) | :withdrawal(event, _) => place_for(station_of(event))
    :gun(_) | :finish(:race(_)) => place_for(:track)

    // A lap of honour comes with its race's result, and goes on the row below it.
    :lap(_) => place_for(:track) + point(0.0, row_height)

    // The end of a field event comes with its last mark, which is the better news.
    :finish(:field(_)) => none
    :suspension | :resumption => point(500.0, 100.0)
  }
}

// Athletes often withdraw together, so a name moves up a row for each later headline in its place.
fn place_of(happening: Happening, later: [News]) -> Point? {
  home = try home_of(happening)
  if happening is not :withdrawal(_, _) { return home }
  home - point(0.0, row_height * F64(later.count(news => home_of(news.what) == home)))
}

pub view Headlines() {
  live first = game.meet.news.partition_point(news => news.time < game.meet.now() - headline_time)

  for i in @first..game.meet.news.size {
    if place_of(game.meet.news[i].what, game.meet.news[i + 1..]) is some(place) {
      <Headline news={game.meet.news[i]} place={place}/>
    }
  }
}

view Headline(news: News, place: Point) {
  live remark = commentary.remark(game.meet, news.what)
  live age = (game.time - F64(news.time)) / F64(headline_time)

  <text
    class="headline {@remark.tone.name}-tone"
    transform={svg.moved_to(place - point(0.0, 24.0 * @age))}
    opacity={(4.0 - 4.0 * @age).clamp(0.0, 1.0)}
  >
    {@remark.headline}
  </text>
}
