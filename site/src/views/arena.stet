// The stadium, with all that's happening in it.
import ./attempts { Attempts, DangerAreas, WaysAhead }
import ./people { People }
import ./scenery { Scenery }
import ./svg

// The scenery is a drawing of its own, so that the browser needn't paint it again for each frame.
pub view Arena() {
  <div class="arena">
    <Scenery/>
    <svg viewBox={svg.stadium_view_box} role="img" aria-label="The stadium, seen from above">
      <DangerAreas/>
      <WaysAhead/>
      <g><People/></g>
      <Attempts/>
    </svg>
  </div>
}
