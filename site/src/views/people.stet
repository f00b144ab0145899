// Everybody on the ground, as small figures whose feet are where the rules say that they are.
import math { pi }
import ../game
import ../rules/events { Field, station_of }
import ../rules/ground { Person }
import ../rules/moves { Trial }
import ../rules/scorecard { AthleteId }
import ./svg

pub view People() {
  for person in game.meet.ground.routes.keys() key person {
    match person {
      :athlete(id) => <Athlete id={id}/>
      :official(field) => <Official field={field}/>
    }
  }
}

// `swing` is how far the limbs are from hanging straight, from -1 to 1. `lift` is the height off
// the ground, and `lean` is in degrees.
data Pose { swing: F64 = 0.25, lift: F64 = 0.0, lean: F64 = 0.0 }

// The pose of someone who's on the move, or none if they're standing still.
fn stride(person: Person) -> Pose? {
  if game.meet.ground.is_at_rest(person) { return none }
  route = game.meet.ground.routes[person]
  step = route.place_at(game.time + 0.5) - route.place_at(game.time)
  if step.length() < 0.1 { return none }
  Pose { swing: (game.time * 1.7).sin(), lean: step.x * 1.5 }
}

// The pose of a jumper who's in the air.
fn leap(field: Field, trial: Trial) -> Pose? {
  progress = (game.time - F64(trial.release)) / F64(trial.lands - trial.release)
  if not (0.0 < progress < 1.0) { return none }
  arc = (progress * pi).sin()
  match field {
    :high_jump => Pose { swing: 0.5, lift: 30.0 * arc, lean: 110.0 * progress }
    :long_jump => Pose { swing: 1.0, lift: 16.0 * arc, lean: 20.0 - 60.0 * progress }
    :hammer | :javelin => none
  }
}

fn athlete_pose(id: AthleteId, has_more_to_do: Bool) -> Pose {
  for field, pitch in game.meet.pitches {
    :in_use(line, trial) = pitch else continue
    if game.meet.id_on(:field(field), line) == id and leap(field, trial) is some(pose) {
      return pose
    }
  }

  if stride(:athlete(id)) is some(pose) { return pose }
  if not has_more_to_do { return Pose {} }

  // Those who are nearly warm bounce on the spot, and those who are cold shiver.
  warm_up = game.meet.athletes[id].warm_up
  match warm_up.timing(game.meet.now()) {
    :early | :peak if warm_up.warmth(game.meet.now()) > 60 => {
      bounce = (game.time + F64(id)).sin()
      Pose { swing: 0.5 * bounce, lift: 2.5 * bounce.abs() }
    }
    :cold => Pose { swing: 0.1, lean: 5.0 * (game.time * 4.0).sin() }
    else => Pose {}
  }
}

fn position(person: Person) -> Text {
  // Not reading the time saves drawing someone again for each frame that they stand still.
  if game.meet.ground.is_at_rest(person) { return svg.moved_to(game.meet.ground.place_of(person)) }
  svg.moved_to(game.meet.ground.routes[person].place_at(game.time))
}

view Athlete(id: AthleteId) {
  live events = game.meet.events_of(id)
  live has_more_to_do = game.meet.has_more_to_do(id)
  live timing = game.meet.timing_of(id)
  live is_on_lap = game.meet.is_on_lap(id)
  live pose = athlete_pose(id, @has_more_to_do)
  live placement = position(:athlete(id))

  <g class="person skin-{id * 7 % 4}" transform={@placement}>
    <ellipse class="shadow" rx="6" ry="2.5"/>
    if @has_more_to_do { <ellipse class="glow is-{@timing.name}" rx="10" ry="4.5"/> }
    if @is_on_lap { <WinnersFlag id={id}/> }
    <Figure pose={@pose}>
      // An athlete with two events wears both of their colors.
      <rect
        class="vest at-{station_of(@events[0]).name}"
        x="-4"
        y="-18"
        width="8"
        height="10"
        rx="2.5"
      />
      if @events.get(1) is some(other) {
        <path class="vest at-{station_of(other).name}" d="M 4 -17 V -8 H -4 Z"/>
      }
      <path class="hair" d="M -3.9 -22 a 3.9 3.9 0 0 1 7.8 0 q -3.9 -2.5 -7.8 0"/>
    </Figure>
  </g>
}

// How far the top of a winner's flag is above her feet.
const flag_height = 60.0

// It's larger than she is, so that it shows on a phone. She dips it where the outer lanes run close
// to the top of the drawing, which would cut it off.
view WinnersFlag(id: AthleteId) {
  live headroom = game.meet.ground.routes[:athlete(id)].place_at(game.time).y - F64(svg.stadium_top)
  live top = -min(flag_height, @headroom).round_to(1)

  <g class="winners-flag">
    <path class="staff" d="M -5 -12 L -22 {@top + 30.0} M 5 -12 L 22 {@top + 30.0}"/>
    <g transform="translate(0 {@top})">
      <path class="colors" d="M -22 4 q 11 -5 22 0 t 22 0 v 26 q -11 5 -22 0 t -22 0 Z"/>
      <path class="emblem" d="M 0 8 L 5.6 25 L -9 14.5 H 9 L -5.6 25 Z"/>
    </g>
  </g>
}

view Official(field: Field) {
  live pose = stride(:official(field)) else Pose {}
  live placement = position(:official(field))

  <g class="person official at-{station_of(:field(field)).name}" transform={@placement}>
    <ellipse class="shadow" rx="6" ry="2.5"/>
    <Figure pose={@pose}>
      <rect class="blazer" x="-4.5" y="-18" width="9" height="12" rx="2.5"/>
      <path class="vest" d="M -6.5 -23 h 3 v -4 h 7 v 4 h 3 v 1.6 h -13 Z"/>
    </Figure>
  </g>
}

// The limbs and the head. The children are the clothes.
view Figure(pose: Pose, children: view()) {
  live leg = (5.0 * pose.swing).round_to(1)
  live arm = (2.0 + 4.0 * pose.swing.abs()).round_to(1)

  <g transform="translate(0 {(-pose.lift).to_fixed(1)}) rotate({pose.lean.to_fixed(0)} 0 -10)">
    <path class="limbs" d="M -1.5 -9 l {-@leg} 9 M 1.5 -9 l {@leg} 9"/>
    <path class="limbs" d="M -3 -16 l {-@arm} 6 M 3 -16 l {@arm} 6"/>
    <circle class="head" cy="-21.5" r="3.7"/>
    children()
  </g>
}
