// The scene, with its layers from back to front.
import ../rules/layout
import ./scenery { Scenery }
import ./water { River }

pub view Stage() {
  <svg
    class="stage"
    viewBox="0 0 {layout.width} {layout.height}"
    role="group"
    aria-label="A wall to draw on, above a river of scrap"
  >
    <Scenery/>
    <River/>
  </svg>
}
