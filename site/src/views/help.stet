// Instructions: notes chalked on the wall for a newcomer, and a dialog with the rest.
import widgets/dialog
import widgets/shortcuts
import ../commands
import ../rules/layout
import ../studio
import ../tools

pub view WallNotes() {
  // Turn neither draws nor rejects, so the notes would be wrong.
  if tools.trail.size > 1 or tools.in_hand == :turn { return }
  if studio.works.yard.lines.is_empty() {
    <Note
      x={layout.width / 2.0}
      heading="Draw an animal here"
      detail="Drag for a line, tap for an eye"
    />
  } else if not studio.is_own_work {
    <Note x={190.0} heading="Draw anywhere" detail="The magnet rebuilds each line"/>
    <Note x={layout.width - 190.0} heading="Don't like a piece?" detail="Click it to send it back"/>
  }
}

// This stays, since the notes on the wall are gone for anyone who has a sculpture already.
pub view RiverSign() {
  <g class="sign" transform="translate({layout.width / 2.0} {layout.quay_top})">
    <rect x="-190" y="1" width="380" height="24" rx="3"/>
    <text y="19" font-size="16">"See one you like? Drag it up to a line"</text>
  </g>
}

view Note(x: F64, heading: Str, detail: Str) {
  <g class="note" transform="translate({x} 290) rotate(-3)">
    <text font-size="30">{heading}</text>
    <path d="M-110 14q70-7 130-2t92-3"/>
    <text y="44" font-size="19">{detail}</text>
  </g>
}

pub view Help(on.close) {
  <dialog.Dialog class="help" aria-labelledby="help-title" on.close={on.close()}>
    <h2 id="help-title" tabindex="-1" autofocus>"How it works"</h2>
    <div class="halves">
      <div>
        <p>
          <b>"Draw on the wall. "</b>
          "The crane compares your line with the scrap in the river, and numbers the next pieces that it means to use."
        </p>
        <p>
          <b>"Click a piece to reject it. "</b>
          "It floats away for good. Its stretch holds out for 15 seconds for one whole piece of another kind, and then takes whatever fits. Reject its neighbors too, to make room for something longer."
        </p>
        <p>
          <b>"Turn a piece end for end. "</b>
          "Choose Turn, and click a welded piece to swap its ends. Click it again to turn it back. A lopsided piece stays as it is if it wouldn't fit the other way round."
        </p>
        <p>
          <b>"Pick a piece yourself. "</b>
          "Drag it from the river to a line, or tap it and then tap the line. The places where it fits light up, and pieces that are marked red will fall to make room. It's moored until the crane comes for it. Click it to cancel the pick."
        </p>
        <p>
          <b>"Nothing is ever resized. "</b>
          "Pieces are only turned and flipped, so a stretch stays as chalk until a match floats by. Fussy, Fair and Loose set how close the next matches must be."
        </p>
      </div>
      <shortcuts.Sheet commands={commands.all}/>
    </div>
    <button class="primary" on.click={on.close()}>"Got it"</button>
  </dialog.Dialog>
}
