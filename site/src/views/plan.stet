// Shows the crane's plan. Each chosen object has a number, and so has the stretch that it's for.
import ../rules/geometry { Point }
import ../rules/planner { Job }
import ../rules/sculpture
import ../rules/yard { Object }
import ../studio
import ./metal { beside }
import ./svg

pub view Plan() {
  <g class="plan" aria-hidden="true">
    for i, job in studio.works.plan {
      object = studio.works.yard.objects.get(job.id) else continue
      <g class="job" data-id={job.id}>
        <Destination job={job} object={object} number={i + 1}/>
        <Choice object={object} number={i + 1}/>
      </g>
    }
  </g>
}

view Destination(job: Job, object: Object, number: Int) {
  spine = object.scrap.spine

  <g class="destination">
    <path class="shape" d={svg.path(spine)} transform={svg.transform(job.fit.pose)}/>
    for i, end in sculpture.ends_of(studio.works.yard, job.fit.stretch) key i {
      <circle class="division" cx={end.x} cy={end.y} r="4"/>
    }
    <Tag at={job.fit.pose.place(beside(spine, -24.0)[spine.size / 2])} number={number}/>
  </g>
}

view Choice(object: Object, number: Int) {
  live grip = studio.works.grip_of(object)

  <g class="choice" transform={svg.moved_to(@grip)}>
    <path class="pin" d="M0 0v-14"/>
    <Tag at={Point(0.0, -23.0)} number={number}/>
  </g>
}

view Tag(at: Point, number: Int) {
  <g class="tag" transform={svg.moved_to(at)}><circle r="10"/><text y="4.5">"{number}"</text></g>
}
