// Shows what's being chosen from the river, and what has been picked.
import ../choice
import ../picking
import ../rules/ghost { marked_by, places_for }
import ../rules/planner { Job }
import ../rules/sculpture
import ../studio
import ./junk { Junk }
import ./svg

// The parts of the drawing where the chosen object would fit.
pub view Lights() {
  live places = if picking.chosen_scrap is some(scrap) {
    places_for(studio.works.yard, scrap, studio.works.tolerance)
  } else {
    []
  }

  <g class="lights" aria-hidden="true">
    for stretch in @places key stretch {
      <path d={svg.path(sculpture.points_of(studio.works.yard, stretch))}/>
    }
  </g>
}

pub view Picks() {
  <g class="picks">
    for pick in studio.works.picks { <Ghost class="pick" job={pick}/> }
  </g>
  if picking.ghost is some(job) {
    <Ghost class="trial" job={job}/>
  } else if choice.chosen is some(id) and picking.offered_at is some(at) {
    object = studio.works.yard.objects.get(id) else return
    <path class="rope" d={svg.path([studio.works.grip_of(object), at])}/>
  }
}

// An object as it would be welded, with a rope to where it is now, and marks on what would fall.
view Ghost(job: Job, ...g) {
  live marked = marked_by(studio.works.yard, job)

  object = studio.works.yard.objects.get(job.id) else return

  <g data-id={job.id} ...>
    for id in @marked {
      piece = studio.works.yard.objects.get(id) else continue
      <path
        class="mark"
        data-id={id}
        d={svg.path(piece.scrap.spine)}
        transform={svg.transform(studio.works.pose_of(piece))}
      />
    }
    <path
      class="rope"
      d={svg.path([studio.works.grip_of(object), object.scrap.grip_in(job.fit.pose)])}
    />
    <g class="ghost" transform={svg.transform(job.fit.pose)}>
      <path class="aura" d={svg.path(object.scrap.spine)}/>
      <Junk scrap={object.scrap}/>
    </g>
  </g>
}
