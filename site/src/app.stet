import ./rules/geometry { Point }
import ./rules/scrap { Scrap }
import ./views/junk { Junk }
import ./views/svg

view Page() {
  <svg viewBox="0 0 1280 780" role="img" aria-label="Scrap" style.background-color="#252b2e">
    for seed in 0..96 {
      <g
        class="object"
        transform={svg.moved_to(Point(F64(seed % 8 * 155 + 90), F64(seed / 8 * 62 + 40)))}
      >
        <Junk scrap={Scrap(seed)}/>
      </g>
    }
  </svg>
}
