// The weather in the stadium: flags that stream in a gust, and the storm's gloom and rain.
import ../game
import ../rules/geometry { Point, point }
import ./svg

const flagpoles: List<Point> = [
  point(92.0, 140.0),
  point(885.0, 128.0),
  point(140.0, 524.0),
  point(932.0, 432.0),
]

pub view Flags() {
  live is_gusting = game.meet.sky.gust_left(game.meet.now()) is not none

  for i, foot in flagpoles key i {
    <g class="flag" class.is-streaming={@is_gusting} transform={svg.moved_to(foot)}>
      <path class="cloth" d={if @is_gusting { streaming(game.time + F64(i)) } else { limp }}/>
      <path class="pole" d="M 0 0 V -52"/>
    </g>
  }
}

const limp = "M 0 -51 Q 13 -44 11 -14 Q 6 -24 0 -29 Z"

// A gust blows to the right, which is into the javelin's face and at the long jumper's back.
fn streaming(time: F64) -> Text {
  ripple = (5.0 * (time * 1.2).sin()).round_to(1)
  "M 0 -51 q 11 {ripple} 22 2 t 22 2 v 14 q -11 {ripple} -22 2 t -22 2 Z"
}

// It goes over the scenery, and under the people and the signs.
pub view Storm() {
  live is_on = game.meet.is_suspended()

  <div class="gloom" class.is-on={@is_on} aria-hidden="true">
    if @is_on {
      <div class="rain" class.is-still={game.phase != :playing}></div>
    }
  </div>
}
