// The scene, with its layers from back to front.
import ../choice
import ../cursor
import ../hand
import ../picking
import ../pointer
import ../studio
import ../tools
import ../windows
import ./gantry { Gantry }
import ./help { RiverSign, WallNotes }
import ./picks { Lights, Picks }
import ./plan { Plan }
import ./scenery { Scenery }
import ./svg
import ./wall { Chalk, Heat, Sculpture }
import ./water { River }

// What moves is in a picture of its own, so the sculpture isn't painted again for each frame.
pub view Stage() {
  <div class="scene">
    <Backdrop/>
    <svg class="moving" viewBox={svg.view_box(studio.frame)} aria-hidden="true">
      <Heat/>
      <River/>
      if windows.has_crane { <Plan/> }
      <Picks/>
      <Gantry/>
      if cursor.position is some(at) {
        <path class="cursor" d="M-15 0h10m10 0h10M0-15v10m0 10v10" transform={svg.moved_to(at)}/>
      }
    </svg>
    <p id="wall-keys" class="keys">
      "Arrows move, and faster with Shift. "
      if tools.in_hand == :turn {
        "Enter turns a piece, or clicks in the river."
      } else {
        "Space starts a line or adds a corner. Enter ends it, or clicks, in the river too."
      }
    </p>
  </div>
}

view Backdrop() {
  <svg
    class="stage"
    class.aiming={
      tools.piece_to_reject is not none
        or tools.piece_to_turn is not none
        or tools.line_to_rub_out is not none
        or picking.aimed_object is not none
    }
    class.choosing={choice.chosen is not none}
    viewBox={svg.view_box(studio.frame)}
    role="group"
    aria-label="A wall to draw on, above a river of scrap"
    aria-describedby="wall-keys"
    tabindex="0"
    on.keydown={hand.press_key(event)}
    on.blur={cursor.hide_if_idle()}
    on.pointerdown={hand.press(event)}
    on.pointermove={hand.move(event)}
    on.pointerup={hand.release(event)}
    on.pointerleave={pointer.stop_hovering()}
    on.pointercancel={hand.cancel()}
  >
    <Scenery/>
    <WallNotes/>
    <RiverSign/>
    <Lights/>
    <Chalk/>
    <Sculpture/>
  </svg>
}
