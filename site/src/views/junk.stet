// A drawing for each kind of scrap. Each is built on the object's spine, so what's matched with the
// chalk is the shape that's seen.
import ../rules/geometry { Point }
import ../rules/scrap { Scrap }
import ./metal { At, Paint, Rod, beside, ink, paint_of, steel, wood, zigzag }
import ./svg

pub view Junk(scrap: Scrap) {
  (spine, paint) = (scrap.spine, paint_of(scrap.finish))

  <g fill="none" stroke-linejoin="round">
    match scrap.kind {
      :nut => <Nut paint={paint}/>
      :cog => <Cog paint={paint}/>
      :bolt => <Bolt spine={spine} paint={paint}/>
      :nail => <Nail spine={spine} paint={paint}/>
      :can => <Can half={-spine[0].x} paint={paint}/>
      :spark_plug => <SparkPlug spine={spine} paint={paint}/>
      :wrench => <Wrench spine={spine} paint={paint}/>
      :saw => <Saw spine={spine} paint={paint}/>
      :fork => <Fork spine={spine} paint={paint}/>
      :spring => <Spring spine={spine} paint={paint}/>
      :chain => <Chain spine={spine} paint={paint}/>
      :pipe => <Pipe spine={spine} paint={paint}/>
      :hex_key => <Rod along={spine} width={7.0} paint={paint}/>
      :tongs => <Tongs spine={spine} paint={paint} hinge={scrap.grip()}/>
      :horseshoe => <Horseshoe spine={spine} paint={paint}/>
      :gear => <Gear spine={spine} paint={paint}/>
      :hook => <Hook spine={spine} paint={paint}/>
      :crank => <Crank spine={spine} paint={paint}/>
      :mudguard => <Mudguard spine={spine} paint={paint}/>
      :clamp => <Clamp spine={spine} paint={paint}/>
    }
  </g>
}

view Nut(paint: Paint) {
  <path d="M9 0 4.5 7.8h-9L-9 0l4.5-7.8h9z" fill={paint.base} stroke={ink} stroke-width="1.2"/>
  <circle r="4.2" fill={ink} stroke={paint.light} stroke-width="1.3"/>
}

view Cog(paint: Paint) {
  <circle r="8" stroke={paint.dark} stroke-width="5" stroke-dasharray="3.4 2.88"/>
  <circle r="7.2" fill={paint.base}/>
  <circle r="3.2" fill={ink} stroke={paint.light} stroke-width="1.3"/>
}

view Bolt(spine: List<Point>, paint: Paint) {
  <Rod along={spine} width={7.5} paint={paint}/>
  <path d={svg.path(spine[1..])} stroke={paint.dark} stroke-width="9" stroke-dasharray="1.2 2.2"/>
  <At spine={spine} index={0} fill={paint.base}><path d="M-7-8.5h7v17h-7zM-7-3h7M-7 3h7"/></At>
}

view Nail(spine: List<Point>, paint: Paint) {
  <Rod along={spine} width={4.5} paint={paint}/>
  <At spine={spine} index={0} fill={paint.light}><path d="M-4-7h3.5v14H-4z"/></At>
}

view Can(half: F64, paint: Paint) {
  <rect x={-half} y="-12" width={half * 2.0} height="24" rx="2" fill={steel.base} stroke={ink}/>
  <path d="M{5.0 - half} 0H{half - 5.0}" stroke={paint.base} stroke-width="23"/>
  <ellipse rx="7" ry="8" fill="#f6ecd3"/>
  <circle r="3.5" fill={paint.dark}/>
  <path d="M{-half} -7H{half}" stroke="#fff6" stroke-width="3"/>
  <path d="M{-half} 9H{half}" stroke="#0004" stroke-width="5"/>
  <path d="M{1.5 - half} -13v26M{half - 1.5} -13v26" stroke={steel.light} stroke-width="2"/>
}

view SparkPlug(spine: List<Point>, paint: Paint) {
  <Rod along={spine} width={4.5} paint={steel}/>
  <At spine={spine} index={0} fill={paint.base}>
    <rect x="-42" y="-5.5" width="24" height="11" rx="3" fill="#f1ead9"/>
    <path d="M-37-5v10m4-10v10m4-10v10" stroke="#a79e8a"/>
    <path d="M-13-5h10v10h-10zM-9-5v10M-6-5v10M-22-8.5h9v17h-9zM-22-3h9M-22 3h9"/>
  </At>
}

view Wrench(spine: List<Point>, paint: Paint) {
  last = spine.size - 1

  <Rod along={spine[1..last]} width={9.0} paint={paint}/>
  <path d={svg.path(spine[3..last - 2])} stroke={paint.dark} stroke-width="2.5"/>
  <At spine={spine} index={0} fill={paint.base}>
    <path d="M3-5H-6l-3 5 3 5h9a11.5 11.5 0 1 1 0-10z"/>
    <path d="M-15-4a8.5 8.5 0 0 1 11-4" fill="none" stroke={paint.light} stroke-width="1.6"/>
  </At>
  <At spine={spine} index={last} fill={paint.base}>
    <circle cx="-8" r="9.5"/>
    <path d="M-2.5 0l-2.75 4.8h-5.5L-13.5 0l2.75-4.8h5.5z" fill={ink} stroke={paint.light}/>
  </At>
}

view Saw(spine: List<Point>, paint: Paint) {
  outline = zigzag(spine, -3.0, -9.0, lean: 0.1) + beside(spine, 6.0).reversed()

  <path d="{svg.path(outline)}z" fill={steel.base} stroke={ink} stroke-width="1.2"/>
  <path d={svg.path(beside(spine, 2.4))} stroke={paint.base} stroke-width="6"/>
  for index in [1, spine.size - 2] {
    <At spine={spine} index={index} fill={ink}><circle r="1.6"/></At>
  }
}

view Fork(spine: List<Point>, paint: Paint) {
  <Rod along={spine[2..]} width={5.0} paint={paint}/>
  <At spine={spine} index={0} fill={paint.base}>
    <path d="M1-9h-14a9 9 0 0 0 0 18H1V5h-12V2H1v-4h-12v-3H1z"/>
  </At>
  <At spine={spine} index={spine.size - 1} fill={paint.base}>
    <ellipse cx="-13" rx="14" ry="5.5"/>
    <path d="M-20 0h14" stroke={paint.light} stroke-width="1.6"/>
  </At>
}

view Spring(spine: List<Point>, paint: Paint) {
  coil = zigzag(spine, -8.0, 8.0)
  wire = svg.path([spine[0]] + coil + [spine[spine.size - 1]])
  near_side = List.filled_by(spine.size - 1, i => svg.path(coil[i * 2..i * 2 + 2])).join("")

  <g stroke-linecap="round">
    <path d={wire} stroke={ink} stroke-width="5"/>
    <path d={wire} stroke={paint.dark} stroke-width="2.8"/>
    <path d={near_side} stroke={paint.base} stroke-width="3.4"/>
    <path d={near_side} stroke={paint.light} stroke-width="1"/>
  </g>
}

view Chain(spine: List<Point>, paint: Paint) {
  d = svg.path(spine)

  <g stroke-linecap="round">
    <path d={d} stroke={ink} stroke-width="13" stroke-dasharray="0 10.6"/>
    <path d={d} stroke={paint.dark} stroke-width="6"/>
    <path d={d} stroke={paint.base} stroke-width="9.6" stroke-dasharray="0 10.6"/>
    <path d={d} stroke={paint.light} stroke-width="5.5" stroke-dasharray="10.6 10.6"/>
    <path d={d} stroke={ink} stroke-width="3" stroke-dasharray="0 10.6"/>
  </g>
}

view Pipe(spine: List<Point>, paint: Paint) {
  <Rod along={spine} width={12.0} paint={paint}/>
  for index in [0, spine.size - 1] {
    <At spine={spine} index={index} fill={paint.base}>
      <rect x="-9" y="-9" width="8" height="18" rx="1.5"/>
      <path d="M-6.5-7v14" stroke={paint.light}/>
    </At>
  }
}

view Tongs(spine: List<Point>, paint: Paint, hinge: Point) {
  <Rod along={spine} width={5.0} paint={steel}/>
  <Rod along={spine[..3]} width={8.0} paint={paint}/>
  <Rod along={spine[spine.size - 3..]} width={8.0} paint={paint}/>
  <circle cx={hinge.x} cy={hinge.y} r="6" fill={paint.base} stroke={ink} stroke-width="1.2"/>
  <circle cx={hinge.x} cy={hinge.y} r="2" fill={ink}/>
}

view Horseshoe(spine: List<Point>, paint: Paint) {
  holes = svg.path(beside(spine[1..spine.size - 1], 1.0))

  <Rod along={spine} width={11.0} paint={paint}/>
  <path d={holes} stroke={ink} stroke-width="2.4" stroke-dasharray="3 5.5"/>
}

view Gear(spine: List<Point>, paint: Paint) {
  teeth = svg.path(beside(spine, -7.0))

  <path d={teeth} stroke={ink} stroke-width="10" stroke-dasharray="8 4"/>
  <Rod along={spine} width={10.0} paint={paint}/>
  <path d={teeth} stroke={paint.base} stroke-width="7.6" stroke-dasharray="0 1.2 5.6 5.2"/>
  <path d={svg.path(beside(spine, 3.0))} stroke={paint.dark} stroke-width="3"/>
}

view Hook(spine: List<Point>, paint: Paint) {
  <g stroke-linecap="round"><Rod along={spine[1..]} width={6.5} paint={paint}/></g>
  <At spine={spine} index={0} fill={paint.base}>
    <circle cx="-7" r="8"/>
    <circle cx="-7" r="3.6" fill={ink} stroke={paint.light}/>
  </At>
}

view Crank(spine: List<Point>, paint: Paint) {
  <Rod along={spine} width={6.0} paint={paint}/>
  <g stroke-linecap="round"><Rod along={spine[..3]} width={11.0} paint={wood}/></g>
  <At spine={spine} index={spine.size - 1} fill={paint.dark}><path d="M-10-6H0V6h-10z"/></At>
}

view Mudguard(spine: List<Point>, paint: Paint) {
  <Rod along={spine} width={14.0} paint={paint}/>
  <path
    d={svg.path(beside(spine, 4.5))}
    stroke={paint_of(:rust).dark}
    stroke-width="4"
    stroke-dasharray="7 19 2 4 13 27"
    stroke-linecap="round"
  />
  for index in [1, spine.size / 2, spine.size - 2] {
    <At spine={spine} index={index} fill={steel.light}><circle r="2.2"/></At>
  }
}

view Clamp(spine: List<Point>, paint: Paint) {
  <Rod along={spine} width={5.0} paint={paint}/>
  <path d={svg.path(spine)} stroke={ink} stroke-width="2.6" stroke-dasharray="1 3"/>
  <At spine={spine} index={1} fill={steel.base}><path d="M-7-5H5V5H-7zM5-3h4v6H5z"/></At>
}
