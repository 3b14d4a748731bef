// A magnet rebuilds each line that's drawn from a passing river of junk.
import widgets/dialog
import widgets/shortcuts
import widgets/toasts
import widgets/tooltips
import ./commands
import ./double_click
import ./hand
import ./tools
import ./views/controls { CraneControls, DrawingTools }
import ./views/gallery { Gallery }
import ./views/help { Help }
import ./views/stage { Stage }
import ./views/status { Status }

view Page() {
  var keys = shortcuts.Listener()

  <main
    class="page dark"
    on.keydown={if @keys.press(event, commands.all) is some(deed) { commands.run(deed) }}
    on.keydown.escape={hand.cancel()}
    on.pointerup={double_click.release_off_scene(event)}
  >
    <header><h1>"Drawn in " <em>"River Scrap"</em></h1><DrawingTools/></header>
    <Stage/>
    <p class="hint">
      if tools.in_hand == :turn {
        "Tap a piece to turn it end for end, or tap one in the river to pick it."
      } else {
        "Drag to draw. Tap a piece to send it back, or tap one in the river to pick it."
      }
    </p>
    <footer><Status/><CraneControls/></footer>
    if commands.panel == :gallery { <Gallery on.close={commands.close_panel()}/> }
    if commands.panel == :help { <Help on.close={commands.close_panel()}/> }
    <dialog.ConfirmDialog/>
    <toasts.ToastList/>
    <tooltips.Tooltips/>
  </main>
}
