// The stadium, with all that's happening in it.
import ../game
import ./announcer { Announcer }
import ./attempts { Attempts, DangerAreas, WaysAhead }
import ./headlines { Headlines }
import ./people { People }
import ./scenery { Scenery }
import ./signs { Signs }
import ./sky { Flags, Storm }
import ./svg

pub view Arena() {
  live is_players = game.phase != :title

  <div class="arena">
    // The scenery is a drawing of its own, so that the browser needn't paint it for each frame.
    <div class="stadium" class.beside-screen={@is_players}>
      <Scenery/>
      <Storm/>
      <svg viewBox={svg.stadium_view_box} role="img" aria-label="The stadium, seen from above">
        <Flags/>
        <DangerAreas/>
        <WaysAhead/>
        if @is_players { <Signs/> }
        <g class="passing"><People/></g>
        <g class="passing"><Attempts/></g>
        <Headlines/>
      </svg>
    </div>
    if @is_players { <Announcer/> }
  </div>
}
