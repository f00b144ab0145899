// The parts of the stadium that never move.
import ../rules/events { Field }
import ../rules/stadium { infield_radius, lane_count, lane_width, left_bend, right_bend }
import ./svg

pub view Scenery() {
  <svg viewBox={svg.stadium_view_box} aria-hidden="true">
    <Stands/>
    <Track/>
    <Sector field={:hammer} distances={[40, 50, 60, 70]}/>
    <Sector field={:javelin} distances={[30, 40, 50, 60]}/>
    <HammerCage/>
    <JavelinRunway/>
    <HighJumpBed/>
    <LongJumpPit/>
  </svg>
}

// The outline of a running track whose bends have this radius.
fn oval(radius: F64) -> Text {
  (top, bottom) = (left_bend.y - radius, left_bend.y + radius)
  arc = "A {radius} {radius} 0 0 1"
  "M {left_bend.x} {top} H {right_bend.x} {arc} {right_bend.x} {bottom} H {left_bend.x} {arc} {left_bend.x} {top} Z"
}

// The stands go on beyond the view box, to fill whatever room the page has.
view Stands() {
  <defs>
    <pattern id="crowd" width="143" height="117" patternUnits="userSpaceOnUse">
      for seat in 0..99 {
        shirt = (seat * seat * seat + seat * 31) % 101 % 11
        if shirt >= 9 { continue }
        <g transform="translate({seat % 11 * 13 + 5 + seat / 11 % 2 * 3} {seat / 11 * 13 + 4})">
          <rect class="shirt shirt-{shirt % 5}" x="-4" y="2" width="8" height="6" rx="2.5"/>
          <circle class="face face-{seat * 5 % 3}" r="2.5"/>
        </g>
      }
    </pattern>
    <radialGradient id="dusk" gradientUnits="userSpaceOnUse" cx="500" cy="290" r="900">
      <stop offset="0.3" stop-color="#0d1526" stop-opacity="0.35"/>
      <stop offset="1" stop-color="#0d1526" stop-opacity="0.9"/>
    </radialGradient>
  </defs>
  <rect class="terraces" x="-2000" y="-1000" width="5000" height="2600"/>
  <rect fill="url(#crowd)" x="-2000" y="-1000" width="5000" height="2600"/>
  <rect fill="url(#dusk)" x="-2000" y="-1000" width="5000" height="2600"/>
  <rect class="apron" x="22" y="34" width="964" height="512" rx="150"/>
}

view Track() {
  live outer_radius = infield_radius + lane_width * F64(lane_count)

  <defs>
    <pattern id="mown" width="80" height="10" patternUnits="userSpaceOnUse">
      <rect class="grass" width="80" height="10"/>
      <rect class="grass-stripe" width="40" height="10"/>
    </pattern>
  </defs>
  <path class="tartan" d={oval(@outer_radius + 3.0)}/>
  <path fill="url(#mown)" d={oval(infield_radius)}/>
  for lane in 0..=lane_count {
    <path class="paint" d={oval(infield_radius + lane_width * F64(lane))}/>
  }
  <path
    class="finish"
    d="M {right_bend.x} {right_bend.y + infield_radius} V {right_bend.y + @outer_radius}"
  />
  for lane in 0..lane_count {
    place = stadium.track_point(lane, 0.993)
    <text class="lane-number" x={place.x} y={place.y + 3.5}>"{lane + 1}"</text>
  }
}

// A throwing sector, with an arc at each of some distances in metres.
view Sector(field: Field, distances: [Int]) {
  live layout = stadium.layout(field)

  <polyline
    class="paint"
    points={svg.points([
      @layout.beyond(@layout.reach, -@layout.spread),
      @layout.line,
      @layout.beyond(@layout.reach, @layout.spread),
    ])}
  />
  for metres in distances {
    radius = F64(metres) * @layout.scale
    (from, to) = (@layout.beyond(radius, -@layout.spread), @layout.beyond(radius, @layout.spread))
    label = @layout.beyond(radius, -@layout.spread * 0.8)
    <path class="paint faint" d="M {svg.pair(from)} A {radius} {radius} 0 0 1 {svg.pair(to)}"/>
    <text class="distance" x={label.x} y={label.y + 3.0}>"{metres}"</text>
  }
}

// Draws its children with the event's line at the origin, and the run-up coming from the left.
view AtTheLine(field: Field, children: view()) {
  live layout = stadium.layout(field)
  live degrees = @layout.forward().y.atan2(@layout.forward().x).to_degrees()

  <g transform="{svg.moved_to(@layout.line)} rotate({@degrees})">children()</g>
}

view RunUp(field: Field, width: F64) {
  live length = (stadium.layout(field).line - stadium.layout(field).start).length() + 8.0

  <rect class="run-up" x={-@length} y={-width / 2.0} width={@length} height={width}/>
}

view HammerCage() {
  <AtTheLine field={:hammer}>
    <circle class="concrete" cx="-13" r="13"/>
    <path class="netting" d="M 14 -17 L -13 -21 A 21 21 0 0 0 -13 21 L 14 17"/>
  </AtTheLine>
}

view JavelinRunway() {
  <AtTheLine field={:javelin}>
    <RunUp field={:javelin} width={18.0}/>
    <path class="board" d="M -2 -13 Q 3 0 -2 13"/>
  </AtTheLine>
}

view HighJumpBed() {
  <AtTheLine field={:high_jump}>
    <RunUp field={:high_jump} width={30.0}/>
    <rect class="bed" x="6" y="-19" width="33" height="38" rx="4"/>
    <rect class="bed-top" x="10" y="-15" width="25" height="30" rx="2"/>
    <path class="bar" d="M 3 -21 V 21"/>
    <circle class="upright" cx="3" cy="-21" r="2.5"/>
    <circle class="upright" cx="3" cy="21" r="2.5"/>
  </AtTheLine>
}

view LongJumpPit() {
  <AtTheLine field={:long_jump}>
    <RunUp field={:long_jump} width={14.0}/>
    <rect class="run-up" y="-7" width="16" height="14"/>
    <rect class="sand" x="14" y="-12" width="76" height="24" rx="3"/>
    <path class="board" d="M 0 -7 V 7"/>
  </AtTheLine>
}
