import test_tabs { BrowserTab, becomes_true, css, wait }
import ../driver { Seen, open_page, see, stage, store }
import ../rules/fit { weld_reach }
import ../rules/geometry { Bounds, heading }
import ../rules/keepsake { Keepsake, KeptLine, KeptPiece }
import ../rules/layout
import ../rules/scrap { Kind }
import ./picture { Shape, read_pieces }

with test_tabs

// A line in just the shape of an object.
fn tracing(scrap: Scrap) -> KeptLine {
  KeptLine { points: scrap.spine.map(point => (700.0 + point.x, 300.0 + point.y)), pieces: [] }
}

// Has the page weld these objects, and reads their drawings from the picture that it downloads.
fn drawings_of(tab: BrowserTab, objects: [Scrap]) -> List<List<Shape>> {
  lines =
    objects.map(it => KeptLine { ..tracing(it), pieces: [KeptPiece { seed: it.seed, from: 0 }] })
  store(tab, Keepsake { lines })
  tab.click("Unveil")
  tab.click("Download picture")
  drawings = read_pieces(tab.downloads()[0].text())
  expect drawings.size == objects.size
  drawings
}

// The straightest and the most bent of each kind, at each of its lengths.
fn extremes() -> List<Scrap> {
  heap = List.filled_by(4000, seed => Scrap(seed))
  by_span = heap.sorted_by(it => it.spine[0].distance_to(it.spine[it.steps()]))
  var found = List<Scrap>()
  for kind in Kind.all {
    for steps in kind.steps.0..=kind.steps.1 {
      alike = by_span.filter(it => it.kind == kind and it.steps() == steps)
      found.extend([alike[0], alike[alike.size - 1]])
    }
  }

  found
}

fn gap_to_metal(drawing: [Shape], point: Point) -> F64 {
  drawing.map(shape => shape.distance_to(point)).min() else panic("nothing is drawn")
}

// A can's rims stand out farthest, to 14.
const most_from_spine = 14.1

fn fault_in(drawing: [Shape], object: Scrap, weld_radius: F64) -> Text? {
  spine = object.spine

  // A wrench's first step is the opening of its jaw, which grips the weld.
  for i in (if object.kind == :wrench { 1 } else { 0 })..object.steps() {
    along = [0.0, 0.25, 0.5, 0.75, 1.0].map(share => spine[i].toward(spine[i + 1], share))
    if along.any(point => gap_to_metal(drawing, point) > 0.1) { return "leaves its spine bare" }
  }

  if drawing.any(shape => shape.farthest_from(spine) > most_from_spine) {
    return "strays from its spine"
  }

  // A weld may be as far as its reach from an end, in any direction.
  for end in [spine[0], spine[object.steps()]] {
    welds = List.filled_by(12, i => end + heading(F64(i) * 30.0) * weld_reach)
    if welds.any(weld => gap_to_metal(drawing, weld) >= weld_radius) { return "can miss a weld" }
  }

  none
}

test "each kind is drawn along its spine, and reaches both of its welds" {
  set_time_limit(120s)
  (tab, objects) = (open_page(), extremes())
  drawings = drawings_of(tab, objects)
  blob = tab.attribute(css(".welds > :first-child > :first-child"), "r")
  weld_radius = blob?.to_float() else panic("a weld has no radius")

  var faults = Set<Text>()
  for i, object in objects {
    fault = fault_in(drawings[i], object, weld_radius) else continue
    faults.add("a {object.kind.noun} {fault}")
  }

  expect faults.keys() == []
}

// Where the browser put each shape of an object, in the scene's units. So this takes in every style
// and transform above it, and the scale of its layer.
data Sighting { place: Text, object: Seen, boxes: List<Bounds> }

fn sight(tab: BrowserTab, place: Str, id: Int) -> Sighting {
  selector = ".{place} .object[data-id='{id}']"
  expect becomes_true(5s, () => tab.count(css(selector)) == 1)
  scene = tab.bounding_box(stage)
  scale = layout.width / scene.width
  boxes = tab.bounding_boxes(css("{selector} > g :not(g)")).map(box => {
    (left, top) = ((box.x - scene.x) * scale, (box.y - scene.y) * scale)
    Bounds { left, top, right: left + box.width * scale, bottom: top + box.height * scale }
  })

  Sighting { place, object: see(tab, selector), boxes }
}

fn Sighting.matches(self, drawing: [Shape]) -> Bool {
  if @boxes.size != drawing.size { return false }
  for i, shape in drawing {
    (a, b) = (@boxes[i], shape.box(@object.pose))
    errors = [a.left - b.left, a.top - b.top, a.right - b.right, a.bottom - b.bottom]
    if errors.any(error => error.abs() > 0.2) { return false }
  }

  true
}

// Starts over with a new river and a line in the model's shape, and sees what the crane goes for.
fn choice_for(tab: BrowserTab, model: Scrap) -> Seen? {
  // All nuts have one shape, and a save that hasn't changed isn't heard, so the title varies.
  store(tab, Keepsake { lines: [tracing(model)], title: "{model.seed}" })
  wait(400ms)
  if tab.count(css(".job")) == 0 { return none }
  id = tab.attribute(css(".job:first-child"), "data-id") else panic("a job has no id")
  see(tab, ".river .object[data-id='{id}']")
}

test "each kind is the same size in the river, on the crane, on the wall and in the picture" {
  set_time_limit(6m)
  tab = open_page()
  var objects = List<Scrap>(), journeys = List<List<Sighting>>()
  for model in List.filled_by(2000, seed => Scrap(seed)) {
    if objects.any(it => it.kind == model.kind) { continue }
    chosen = choice_for(tab, model) else continue
    if objects.any(it => it.kind == chosen.scrap.kind) { continue }
    objects.push(chosen.scrap)
    journeys.push(["river", "crane", "sculpture"].map(place => sight(tab, place, chosen.id)))
  }

  expect objects.size == Kind.all.size
  for i, drawing in drawings_of(tab, objects) {
    wrong = journeys[i].filter(sighting => not sighting.matches(drawing))
    expect wrong.map(sighting => (objects[i].kind, sighting.place)) == []
  }
}
