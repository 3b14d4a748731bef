// Shows the sculpture on a plinth, as a picture that can be downloaded.
import browser
import icons { Icon }
import widgets/dialog
import ../double_click
import ../rules/exhibit { Mount }
import ../rules/geometry { Bounds, Point }
import ../rules/layout
import ../studio
import ./junk { Junk }
import ./metal { Weld }
import ./svg

const materials_per_row = 5

live shown_title = exhibit.caption(studio.title)

// This runs on for a moment, so that a double click gets one file.
action download() {
  skip if running

  picture = document.query_selector(".exhibit") else return
  text = XMLSerializer().serialize_to_string(picture)
  Files.download(File([text], "{@shown_title}.svg", type: "image/svg+xml"))
  await sleep(double_click.longest_gap)
}

// It's then another picture, which can be downloaded at once.
fn retitle(title: Str) {
  studio.set_title(title)
  download.stop()
}

pub view Gallery(on.close) {
  <dialog.Dialog class="gallery" aria-label="Gallery" on.close={on.close()}>
    if exhibit.mount(studio.pieces) is some(mount) { <Exhibit mount={mount}/> }
    <div class="desk">
      <label>
        "Title"
        <input
          maxlength="36"
          placeholder="Untitled"
          value={studio.title}
          on.input={retitle(value)}
        />
      </label>
      <button on.click={on.close()}>"Back to the river"</button>
      <button class="primary" on.click={download()}>
        <Icon name={icons.download}/>"Download picture"
      </button>
    </div>
  </dialog.Dialog>
}

view Exhibit(mount: Mount) {
  <svg
    class="exhibit"
    viewBox={svg.view_box(mount.frame)}
    role="group"
    aria-label="The sculpture on a plinth"
  >
    <radialGradient id="spotlight" cy="0.35" r="0.75">
      <stop stop-color="#fbf5e6"/>
      <stop offset="1" stop-color="#c9bda6"/>
    </radialGradient>
    <filter
      id="shadow"
      filterUnits="userSpaceOnUse"
      x="0"
      y="0"
      width={layout.width}
      height={layout.height}
    >
      <feDropShadow dx="9" dy="13" stdDeviation="4" flood-color="#3a2c18" flood-opacity="0.35"/>
    </filter>
    <Block bounds={mount.frame} fill="url(#spotlight)"/>
    <g filter="url(#shadow)">
      for i, prop in mount.props key i {
        <path d="M{prop.x} {prop.y}V{mount.plinth.top}" stroke="#3c3a3b" stroke-width="3"/>
      }
      <Metalwork/>
    </g>
    <Block bounds={mount.plinth} fill="#25292e"/>
    <Block bounds={Bounds { ..mount.plinth, bottom: mount.plinth.top + 7.0 }} fill="#454c54"/>
    <Label at={Point(mount.plinth.center().x, mount.plinth.top)}/>
  </svg>
}

view Block(bounds: Bounds, ...rect) {
  <rect x={bounds.left} y={bounds.top} width={bounds.width()} height={bounds.height()} .../>
}

view Metalwork() {
  for piece in studio.pieces {
    <g class="piece" transform={svg.transform(piece.fit.pose)}><Junk scrap={piece.scrap}/></g>
  }
  for i, at in studio.pieces.flat_map(piece => piece.showing_welds()) key i { <Weld at={at}/> }
}

view Label(at: Point) {
  live materials = exhibit.materials(studio.pieces.map(piece => piece.scrap.kind))

  <g transform={svg.moved_to(at)} text-anchor="middle" font-family="Georgia, serif" fill="#b9c0c7">
    <text y="48" font-size={exhibit.font_size(@shown_title)} font-style="italic" fill="#f4e9cd">
      {@shown_title}
    </text>
    <text y="74" font-size="16" fill="#e9b42c">
      "{studio.pieces.size.with_noun("piece", "pieces")} of river scrap, welded"
    </text>
    for i, row in @materials.chunks(materials_per_row) key i {
      <text class="materials" y={99 + i * 19} font-size="15">{row.join(" · ")}</text>
    }
  </g>
}
