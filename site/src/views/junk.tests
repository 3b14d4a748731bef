import json
import test_tabs { BrowserTab, css, open_tab }
import ../rules/fit { weld_reach }
import ../rules/geometry { heading }
import ../rules/keepsake { Keepsake, KeptLine, KeptPiece }
import ../rules/scrap { Kind }
import ./picture { Shape, read_pieces }

with test_tabs

fn open_paused() -> BrowserTab {
  tab = open_tab("/")
  tab.set_frame_rate(5)
  tab.click("Pause")
  tab
}

// A line in just the shape of an object.
fn tracing(scrap: Scrap) -> KeptLine {
  KeptLine { points: scrap.spine.map(point => (700.0 + point.x, 300.0 + point.y)), pieces: [] }
}

// Has the page weld these objects, and reads their drawings from the picture that it downloads.
fn drawings_of(tab: BrowserTab, objects: [Scrap]) -> List<List<Shape>> {
  lines =
    objects.map(it => KeptLine { ..tracing(it), pieces: [KeptPiece { seed: it.seed, from: 0 }] })
  tab.store(:local, "sculpture", json.encode(Keepsake { lines }))
  tab.click("Unveil")
  tab.click("Download picture")
  drawings = read_pieces(tab.downloads()[0].text())
  expect drawings.size == objects.size
  drawings
}

// The straightest and the most bent of each kind, at each of its lengths.
fn extremes() -> List<Scrap> {
  heap = List.filled_by(4000, seed => Scrap(seed))
  by_span = heap.sorted_by(it => it.spine[0].distance_to(it.spine[it.steps()]))
  var found = List<Scrap>()
  for kind in Kind.all {
    for steps in kind.steps.0..=kind.steps.1 {
      alike = by_span.filter(it => it.kind == kind and it.steps() == steps)
      found.extend([alike[0], alike[alike.size - 1]])
    }
  }

  found
}

fn gap_to_metal(drawing: [Shape], point: Point) -> F64 {
  drawing.map(shape => shape.distance_to(point)).min() else panic("nothing is drawn")
}

// Nothing is wider than a can.
const most_from_spine = 14.1

fn fault_in(drawing: [Shape], object: Scrap, weld_radius: F64) -> Text? {
  spine = object.spine

  // A wrench's first step is the opening of its jaw, which grips the weld.
  for i in (if object.kind == :wrench { 1 } else { 0 })..object.steps() {
    along = [0.0, 0.25, 0.5, 0.75, 1.0].map(share => spine[i].toward(spine[i + 1], share))
    if along.any(point => gap_to_metal(drawing, point) > 0.1) { return "leaves its spine bare" }
  }

  if drawing.any(shape => shape.farthest_from(spine) > most_from_spine) {
    return "strays from its spine"
  }

  // A weld may be as far as its reach from an end, in any direction.
  for end in [spine[0], spine[object.steps()]] {
    welds = List.filled_by(12, i => end + heading(F64(i) * 30.0) * weld_reach)
    if welds.any(weld => gap_to_metal(drawing, weld) >= weld_radius) { return "can miss a weld" }
  }

  none
}

test "each kind is drawn along its spine, and reaches both of its welds" {
  set_time_limit(120s)
  (tab, objects) = (open_paused(), extremes())
  drawings = drawings_of(tab, objects)
  blob = tab.attribute(css(".welds > :first-child > :first-child"), "r")
  weld_radius = blob?.to_float() else panic("a weld has no radius")

  var faults = Set<Text>()
  for i, object in objects {
    fault = fault_in(drawings[i], object, weld_radius) else continue
    faults.add("a {object.kind.noun} {fault}")
  }

  expect faults.keys() == []
}
