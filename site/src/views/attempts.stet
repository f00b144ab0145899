// The drawing of attempts: closed ground, things in flight, and marks that wait to be measured.
import math { pi }
import ../game
import ../rules/events { Field, station_of }
import ../rules/geometry { Point, heading, point }
import ../rules/ground { Person }
import ../rules/moves { Trial, measuring_time }
import ../rules/programme { fields }
import ../rules/stadium
import ./svg

// How high a thrower's hands are above their feet.
const hand_height = 15.0

pub view DangerAreas() {
  <defs>
    <pattern
      id="closed"
      width="14"
      height="14"
      patternUnits="userSpaceOnUse"
      patternTransform="rotate(20)"
    >
      <rect class="hatch faint" width="14" height="14"/>
      <rect class="hatch" width="5" height="14"/>
    </pattern>
  </defs>
  for field in fields(game.meet.programme) { <DangerArea field={field}/> }
}

view DangerArea(field: Field) {
  live is_closed = game.meet.ground.closures.any(closure => closure.field == field)

  <polygon
    class="danger-area at-{station_of(:field(field)).name}"
    class.is-closed={@is_closed}
    points={svg.points(stadium.danger_outline(field))}
  />
}

// A dotted line ahead of each measurer, and of each athlete who's being fetched.
pub view WaysAhead() {
  for person in game.meet.ground.routes.keys() key person { <WayAhead person={person}/> }
}

view WayAhead(person: Person) {
  live way = game.meet.ground.routes[person].way_ahead(F64(game.meet.now()))

  // Only short routes are drawn. A runner's is plain enough, and would cover the track.
  if 2 <= @way.size <= 4 {
    <polyline class="way" points={svg.points(@way.reversed())}/>
  }
}

pub view Attempts() {
  for field in fields(game.meet.programme) {
    <g class="at-{station_of(:field(field)).name}">
      match game.meet.pitches[field] {
        :open => {}
        :in_use(_, trial) => if field is :hammer | :javelin { <Throw field={field} trial={trial}/> }
        :unmeasured(_, trial) => <Landing field={field} place={trial.landing}/>
        :measuring(_, trial, done) => {
          if game.meet.now() >= done - measuring_time {
            <polyline
              class="tape"
              points={svg.points([stadium.layout(field).line, trial.landing])}
            />
          }
          <Landing field={field} place={trial.landing}/>
        }
      }
    </g>
  }
}

view Throw(field: Field, trial: Trial) {
  live progress = (game.time - F64(trial.release)) / F64(trial.lands - trial.release)
  live hands = trial.route.place_at(game.time) - point(0.0, hand_height)

  if @progress >= 0.0 {
    <Flight field={field} trial={trial} progress={min(@progress, 1.0)}/>
  } else if field == :javelin {
    <Javelin place={@hands - point(0.0, 6.0)} degrees={15.0}/>
  } else if game.time >= F64(trial.starts) {
    // The hammer goes round faster and faster.
    turning = game.time - F64(trial.starts)
    swing = heading(turning * (40.0 + turning * 4.0))
    ball = @hands + point(swing.x * 19.0, swing.y * 9.0)
    <polyline class="wire" points={svg.points([@hands, ball])}/>
    <circle class="ball" r="3.5" transform={svg.moved_to(ball)}/>
  }
}

// Where a throw is drawn when it's this far through its flight. Height is shown as distance up the
// page.
fn aloft(from: Point, to: Point, progress: F64) -> Point {
  height = 45.0 * (progress * pi).sin() + hand_height * (1.0 - progress)
  from.mix(to, progress) - point(0.0, height)
}

view Flight(field: Field, trial: Trial, progress: F64) {
  live from = stadium.layout(field).line
  live trail = List.filled_by(13, i => aloft(@from, trial.landing, progress * F64(i) / 12.0))

  <ellipse
    class="shadow"
    rx="5"
    ry="2"
    transform={svg.moved_to(@from.mix(trial.landing, progress))}
  />
  <polyline class="trail" points={svg.points(@trail)}/>
  if field == :javelin {
    <Javelin place={@trail[12]} degrees={35.0 - 80.0 * progress}/>
  } else {
    <circle class="ball" r="4.5" transform={svg.moved_to(@trail[12])}/>
  }
}

// It's thrown to the left, and `degrees` is how far its point is raised.
view Javelin(place: Point, degrees: F64) {
  <path
    class="javelin"
    d="M -14 0 H 18"
    transform="{svg.moved_to(place)} rotate({degrees.round()})"
  />
}

view Landing(field: Field, place: Point) {
  <g class="landing" transform={svg.moved_to(place)}>
    <ellipse class="ring" rx="12" ry="6"/>
    match field {
      :javelin => <Javelin place={point(10.0, -10.0)} degrees={-45.0}/>
      :hammer => <circle class="ball" r="4.5" cy="-2"/>
      else => <ellipse class="dent" rx="5" ry="3"/>
    }
  </g>
}
