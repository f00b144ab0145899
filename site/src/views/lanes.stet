// Strips of the near future, which slide to the left past a line that marks the present.
import ../game
import ../rules/events { Event, Field }
import ../rules/forecast
import ../rules/warm_up { Tick, WarmUp, cooling_time, second }
import ../rules/weather { wind_of_a_gust }

const shown_past = 3 * second
const shown_future = 17 * second
const build_up = 16 * second

// The gradients and patterns that every lane uses. The page draws this once.
pub view LanePaints() {
  <svg class="paints" aria-hidden="true">
    <linearGradient id="building">
      <stop offset="0" stop-color="#ff9a3d" stop-opacity="0"/>
      <stop offset="1" stop-color="#ff9a3d" stop-opacity="0.45"/>
    </linearGradient>
    <linearGradient id="fading">
      <stop offset="0" stop-color="#8fd0ff" stop-opacity="0.2"/>
      <stop offset="1" stop-color="#8fd0ff" stop-opacity="0.75"/>
    </linearGradient>
    <pattern id="gusting" width="10" height="5" patternUnits="userSpaceOnUse">
      <rect class="gust-shade" width="10" height="5"/>
      <path class="gust-streak" d="M 0 2.5 q 2.5 -2 5 0 t 5 0"/>
    </pattern>
    <pattern id="storming" width="10" height="10" patternUnits="userSpaceOnUse">
      <rect class="storm-shade" width="10" height="10"/>
      <path class="storm-bolt" d="M 7 0 L 1.5 5.8 H 4.6 L 3 10 L 8.5 4.2 H 5.4 Z"/>
    </pattern>
  </svg>
}

// The children are drawn with a tick for each unit of x. That's about a pixel, so a lane needn't
// move between ticks.
view Lane(children: view(), ...svg) {
  <svg
    viewBox="{-shown_past} 0 {shown_past + shown_future} 10"
    preserveAspectRatio="none"
    aria-hidden="true"
    ...
  >
    <g transform="translate({-game.meet.now()} 0)">children()</g>
    <path class="present outline" d="M 0 0 V 10"/>
    <path class="present" d="M 0 0 V 10"/>
  </svg>
}

pub view WarmUpLane(subject: Event, warm_up: WarmUp) {
  live cold_from = warm_up.peak_until + cooling_time

  <Lane class="lane">
    <rect fill="url(#building)" x={warm_up.peak_from - build_up} width={build_up} height="10"/>
    <rect
      class="peak"
      x={warm_up.peak_from}
      width={warm_up.peak_until - warm_up.peak_from}
      height="10"
    />
    <rect fill="url(#fading)" x={warm_up.peak_until} width={cooling_time} height="10"/>
    <rect class="cold" x={@cold_from} width="100000" height="10"/>
    <WeatherAhead subject={subject}/>
    if subject is :race(_) { <Gun/> }
  </Lane>
}

pub view GroundLane(field: Field) {
  live spells = forecast.busy_spells(game.meet.ground, field, shown_future)

  <Lane class="lane thin">
    <WeatherAhead subject={:field(field)}/>
    for i, spell in @spells key i {
      <rect class="taken" x={spell.from} width={spell.until - spell.from} height="10"/>
    }
  </Lane>
}

pub view GunLane(subject: Event) {
  <Lane class="lane thin"><WeatherAhead subject={subject}/><Gun/></Lane>
}

// The storm, and the gusts if they matter to this event. A warm-up shows through them.
view WeatherAhead(subject: Event) {
  live storm = game.meet.sky.storm()
  live gusts =
    game.meet.sky.gusts_during(game.meet.now() - shown_past, game.meet.now() + shown_future)

  if wind_of_a_gust(subject) != :calm {
    for gust in @gusts {
      <rect
        class="gust"
        fill="url(#gusting)"
        x={gust.from}
        width={gust.until - gust.from}
        height="10"
      />
    }
  }

  if @storm is some(storm) {
    <rect
      class="storm"
      fill="url(#storming)"
      x={storm.from}
      width={storm.until - storm.from}
      height="10"
    />
  }
}

view Gun() {
  live gun = game.meet.expected_gun()

  if @gun is some(gun) { <rect class="gun" x={gun - 2} width="4" height="10"/> }
}
