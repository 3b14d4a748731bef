// The scene, with its layers from back to front.
import ../hand
import ../studio
import ./gantry { Gantry }
import ./help { WallNotes }
import ./plan { Plan }
import ./scenery { Scenery }
import ./svg
import ./wall { Chalk, Heat, Sculpture }
import ./water { River }

// What moves is in a picture of its own, so the sculpture isn't painted again for each frame.
pub view Stage() {
  <div class="scene">
    <Backdrop/>
    <svg class="moving" viewBox={svg.view_box(studio.frame)} aria-hidden="true">
      <Heat/>
      <River/>
      <Plan/>
      <Gantry/>
    </svg>
  </div>
}

view Backdrop() {
  <svg
    class="stage"
    class.aiming={hand.aimed_piece is not none or hand.aimed_line is not none}
    viewBox={svg.view_box(studio.frame)}
    role="group"
    aria-label="A wall to draw on, above a river of scrap"
    on.pointerdown={hand.press(event)}
    on.pointermove={hand.move(event)}
    on.pointerup={hand.release(event)}
    on.pointerleave={hand.leave()}
    on.pointercancel={hand.cancel()}
  >
    <Scenery/>
    <WallNotes/>
    <Chalk/>
    <Sculpture/>
  </svg>
}
