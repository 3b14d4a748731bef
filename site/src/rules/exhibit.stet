// How a sculpture is mounted and labeled in the gallery.
import ./geometry { Bounds, Point }
import ./scrap { Kind }
import ./sculpture { Piece }

const least_plinth_width = 760.0

// The frame is the edge of the picture. A rod goes down to the plinth from each of the props.
pub data Mount { frame: Bounds, plinth: Bounds, props: List<Point> }

pub fn mount(pieces: [Piece]) -> Mount? {
  if pieces.is_empty() { return none }
  metal = Bounds.around(pieces.flat_map(piece => piece.outline()))
  (middle, half) = (metal.center().x, max(metal.width() + 40.0, least_plinth_width) / 2.0)
  top = metal.bottom + 36.0
  plinth = Bounds { left: middle - half, top, right: middle + half, bottom: top + 170.0 }
  frame = Bounds {
    ..plinth,
    left: plinth.left - 110.0,
    top: metal.top - 70.0,
    right: plinth.right + 110.0,
  }

  welds = pieces.flat_map(piece => piece.welds)
  sides = [welds.filter(weld => weld.x < middle), welds.filter(weld => weld.x >= middle)]
  Mount { frame, plinth, props: sides.filter_map(side => side.max_by(weld => weld.y)) }
}

// The title as it's shown. A picture can't be opened if it has a character that XML forbids.
pub fn caption(title: Str) -> Text {
  var legible = ""
  for c in title.chars {
    legible.push_char(if u32(c) is 0..=0x1f | 0xfffe | 0xffff { ' ' } else { c })
  }

  if legible.is_blank() { "Untitled" } else { legible.trim() }
}

// The widest letters are about square, so at this size a caption fits the narrowest plinth.
pub fn font_size(text: Str) -> F64 {
  min(30.0, (least_plinth_width - 40.0) / F64(text.char_count()))
}

// What the label lists, such as "3 wrenches", with the commonest first.
pub fn materials(kinds: [Kind]) -> List<Text> {
  counted = Kind.all.map(kind => (kind, kinds.count(other => other == kind)))
  used = counted.filter(((_, count)) => count > 0).sorted_by(((_, count)) => -Int(count))
  used.map(((kind, count)) => count.with_noun(kind.noun, kind.plural))
}

expect materials([:can, :wrench, :tongs, :wrench, :tongs, :wrench])
  == ["3 wrenches", "2 pairs of tongs", "1 can"]

expect materials([]) == []
