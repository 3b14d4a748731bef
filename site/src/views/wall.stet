// The chalk and the metal on the wall.
import ../choice
import ../rules/geometry { Point }
import ../rules/sculpture { Piece }
import ../studio
import ../tools
import ./junk { Junk }
import ./metal { Weld }
import ./svg

pub view Chalk() {
  <g class="chalk" aria-hidden="true">
    if tools.line_to_rub_out is some(line) { <path class="halo doomed" d={svg.path(line.points)}/> }
    for stretch in studio.bare_chalk key stretch {
      <ChalkLine class="bare" points={sculpture.points_of(studio.works.yard, stretch)}/>
    }
    if tools.trail.size > 1 { <ChalkLine class="trail" points={tools.trail}/> }
  </g>
}

// Uneven dashes over a smudge look like chalk, and cost far less to paint than a filter.
view ChalkLine(points: List<Point>, ...g) {
  d = svg.path(points)
  <g ...><path class="smudge" d={d}/><path class="grain" d={d}/><path class="core" d={d}/></g>
}

pub view Sculpture() {
  <g class="sculpture" class.turning={tools.in_hand == :turn} tabindex="-1">
    for piece in studio.pieces { <WeldedPiece piece={piece}/> }
  </g>
  <g class="welds" aria-hidden="true">
    for piece in studio.pieces {
      for i, at in piece.showing_welds() key i { <Weld at={at}/> }
    }
  </g>
}

view WeldedPiece(piece: Piece) {
  <g
    class="object"
    data-id={piece.id}
    data-seed={piece.scrap.seed}
    transform={svg.transform(piece.fit.pose)}
    class.aimed={tools.piece_to_reject == piece.id}
    class.turnable={tools.piece_to_turn == piece.id}
    role="button"
    tabindex={if choice.chosen is none { 0 } else { -1 }}
    aria-label="{if tools.in_hand == :turn { "Turn" } else { "Reject" }} the {piece.scrap.kind.noun}"
    on.keydown.enter={if not event.repeat { tools.press_piece(piece.id) }}
    on.keydown.space.prevent={if not event.repeat { tools.press_piece(piece.id) }}
    on.click={tools.press_piece(piece.id)}
  >
    <path class="halo" d={svg.path(piece.scrap.spine)}/>
    <Junk scrap={piece.scrap}/>
  </g>
}

// Each weld glows when it's made, and then fades.
pub view Heat() {
  for piece in studio.pieces {
    for i, at in piece.showing_welds() key i { <circle class="heat" cx={at.x} cy={at.y} r="5"/> }
  }
}
