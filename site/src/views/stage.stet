// The scene, with its layers from back to front.
import ../hand
import ../studio
import ./gantry { Gantry }
import ./help { WallNotes }
import ./plan { Plan }
import ./scenery { Scenery }
import ./svg
import ./wall { Chalk, Sculpture }
import ./water { River }

pub view Stage() {
  <svg
    class="stage"
    class.aiming={hand.aimed_piece is not none or hand.aimed_line is not none}
    viewBox={svg.view_box(studio.frame)}
    role="group"
    aria-label="A wall to draw on, above a river of scrap"
    on.pointerdown={hand.press(event)}
    on.pointermove={hand.move(event)}
    on.pointerup={hand.release(event)}
    on.pointerleave={hand.leave()}
    on.pointercancel={hand.cancel()}
  >
    <Scenery/>
    <WallNotes/>
    <Chalk/>
    <Sculpture/>
    <River/>
    <Plan/>
    <Gantry/>
  </svg>
}
