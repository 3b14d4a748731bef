// The river, and all that floats in it.
import ../choice
import ../picking
import ../rules/geometry { Point }
import ../rules/layout
import ../rules/river { Drift }
import ../rules/scrap { Scrap }
import ../studio
import ./junk { Junk }
import ./svg

const ripple_spacing = 230.0

pub view River() {
  <g class="river" aria-hidden="true">
    for i, lane in river.lanes key i { <Ripples lane={lane}/> }
    for id, object in studio.works.yard.objects key id {
      if object.place is :river(drift) and not object.is_moored() {
        <Floater id={id} scrap={object.scrap} drift={drift}/>
      }
    }

    // The rest float by underneath what's moored.
    for pick in studio.works.picks {
      object = studio.works.yard.objects.get(pick.id) else continue
      if object.place is :river(drift) {
        <Floater id={pick.id} scrap={object.scrap} drift={drift}/>
      }
    }
  </g>
}

view Ripples(lane: river.Lane) {
  live shift = (studio.works.now * lane.speed * 1.3 + lane.y * 7.0).floor_mod(ripple_spacing)

  count = (layout.width / ripple_spacing).to_int_clamped(0, 99) + 2

  <path
    class="ripples"
    d={"M0 0" + "q11-5 22 0t22 0t22 0m58-9q9-4 18 0t18 0m70 9".repeat(count)}
    transform={svg.moved_to(Point(@shift - ripple_spacing, lane.y + 25.0))}
  />
}

view Floater(id: Int, scrap: Scrap, drift: Drift) {
  is_spent = drift.fell_from is not none
  is_moored = drift.moored_at is not none

  if is_spent and drift.seconds_afloat(studio.works.now) >= 0.0 {
    <ellipse class="splash" cx={drift.x} cy={drift.lane.y} rx="70" ry="18"/>
  }
  <g
    class="object"
    class.spent={is_spent}
    class.moored={is_moored}
    class.chosen={choice.chosen == id}
    data-id={id}
    data-seed={scrap.seed}
    transform={svg.transform(drift.pose(scrap.seed, studio.works.now))}
  >
    if is_moored or choice.chosen == id or picking.aimed_object == id {
      <path class="glow" d={svg.path(scrap.spine)}/>
    }
    <Junk scrap={scrap}/>
  </g>
}
