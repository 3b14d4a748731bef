// The crane: a trolley on the rail, a magnet on a cable, and whatever hangs from that.
import ../rules/geometry { Point }
import ../studio
import ./junk { Junk }
import ./svg

pub view Gantry() {
  live magnet = studio.works.crane.magnet(studio.works.now)
  live is_energized = studio.works.crane.duty is :carrying(_, _)

  <g class="crane" aria-hidden="true">
    <Load/>
    <g class="machinery">
      <path class="cable" d="M{@magnet.x - 4.0} 40V{@magnet.y - 34.0}h8V40"/>
      <g transform={svg.moved_to(Point(@magnet.x, 0.0))}><Trolley/></g>
      <g class="magnet" class.energized={@is_energized} transform={svg.moved_to(@magnet)}>
        <Magnet/>
      </g>
    </g>
    <Sparks/>
  </g>
}

view Load() {
  :carrying(job, _) = studio.works.crane.duty else return
  object = studio.works.yard.objects.get(job.id) else return

  <g
    class="object"
    data-id={job.id}
    data-seed={object.scrap.seed}
    transform={svg.transform(studio.works.pose_of(object))}
  >
    <Junk scrap={object.scrap}/>
  </g>
}

view Trolley() {
  <circle class="iron" cx="-24" cy="21" r="8"/>
  <circle class="iron" cx="24" cy="21" r="8"/>
  <path class="red" d="M-27 18h6l6 12h30l6-12h6l7 14v12l-6 5h-56l-6-5V32z"/>
  <path class="vents" d="M-20 36v8m6-8v8m6-8v8"/>
  <circle class="lamp" cx="18" cy="40" r="3.5"/>
}

view Magnet() {
  <path class="field" d="M-31-6q-9 16 10 20M31-6q9 16-10 20M-37-11q-17 29 13 33M37-11q17 29-13 33"/>
  <path class="cable" d="M-17-22 0-36l17 14"/>
  <circle class="iron" cy="-36" r="6"/>
  <path class="iron" d="M-24-10h48v6h-48z"/>
  <path class="yellow" d="M-28-10v-7q0-8 12-8h32q12 0 12 8v7z"/>
  <path class="stripes" d="M-22-10l7-10h7l-7 10zM-7-10l7-10h7l-7 10zM8-10l7-10h7l-7 10z"/>
}

view Sparks() {
  :welding(job) = studio.works.crane.duty else return
  piece = studio.pieces.first_where(it => it.id == job.id) else return

  for i, at in piece.welds key i {
    <g class="sparks" transform={svg.moved_to(at)}>
      <circle r="15"/>
      for ray in 0..9 {
        <path
          d="M4 0q{12 + ray % 4 * 4} -5 {26 + ray % 4 * 9} 3"
          transform="rotate({ray * 41 + job.id * 13})"
        />
      }
    </g>
  }
}
