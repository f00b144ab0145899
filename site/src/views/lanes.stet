// Strips of the near future, which slide to the left past a line that marks the present.
import ../game
import ../rules/events { Field }
import ../rules/forecast
import ../rules/warm_up { Tick, WarmUp, cooling_time, second }

const shown_past = 3 * second
const shown_future = 17 * second
const build_up = 16 * second

// The gradients that every lane uses. The page draws this once.
pub view LanePaints() {
  <svg class="paints" aria-hidden="true">
    <linearGradient id="building">
      <stop offset="0" stop-color="#ff9a3d" stop-opacity="0"/>
      <stop offset="1" stop-color="#ff9a3d" stop-opacity="0.45"/>
    </linearGradient>
    <linearGradient id="fading">
      <stop offset="0" stop-color="#8fd0ff" stop-opacity="0.2"/>
      <stop offset="1" stop-color="#8fd0ff" stop-opacity="0.75"/>
    </linearGradient>
  </svg>
}

// The children are drawn with a tick for each unit of x. That's about a pixel, so a lane needn't
// move between ticks.
view Lane(children: view(), ...svg) {
  <svg
    viewBox="{-shown_past} 0 {shown_past + shown_future} 10"
    preserveAspectRatio="none"
    aria-hidden="true"
    ...
  >
    <g transform="translate({-game.meet.now()} 0)">children()</g>
    <path class="present outline" d="M 0 0 V 10"/>
    <path class="present" d="M 0 0 V 10"/>
  </svg>
}

pub view WarmUpLane(warm_up: WarmUp, shows_gun: Bool) {
  live cold_from = warm_up.peak_until + cooling_time

  <Lane class="lane">
    <rect fill="url(#building)" x={warm_up.peak_from - build_up} width={build_up} height="10"/>
    <rect
      class="peak"
      x={warm_up.peak_from}
      width={warm_up.peak_until - warm_up.peak_from}
      height="10"
    />
    <rect fill="url(#fading)" x={warm_up.peak_until} width={cooling_time} height="10"/>
    <rect class="cold" x={@cold_from} width="100000" height="10"/>
    if shows_gun { <Gun/> }
  </Lane>
}

pub view GroundLane(field: Field) {
  live spells = forecast.busy_spells(game.meet.ground, field, shown_future)

  <Lane class="lane thin">
    for i, spell in @spells key i {
      <rect class="taken" x={spell.from} width={spell.until - spell.from} height="10"/>
    }
  </Lane>
}

pub view GunLane() {
  <Lane class="lane thin"><Gun/></Lane>
}

view Gun() {
  live gun = game.meet.expected_gun()

  if @gun is some(gun) { <rect class="gun" x={gun - 2} width="4" height="10"/> }
}
