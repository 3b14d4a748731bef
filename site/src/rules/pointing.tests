import ./animals { Animal }
import ./geometry { Pose }
import ./river { Drift }
import ./samples { bare_line, bolt, can, nut }
import ./scrap { Scrap }

test "the pointer takes what's moored, then what's afloat, and never what has fallen" {
  var yard = Yard()
  lane = river.lanes[1]
  (afloat, fallen) =
    (Drift { lane, x: 700.0, since: 0.0 }, Drift.falling(Pose { at: Point(600.0, 200.0) }, -0.8))
  [some(under), some(over), some(_)] = [
    yard.launch(Scrap(can), afloat),
    yard.launch(Scrap(bolt), Drift { ..afloat, x: 740.0 }),
    yard.launch(Scrap(nut), fallen),
  ] else panic("one was refused")
  expect object_at(yard, 0.0, Point(705.0, 646.0), 16.0) == under
  yard.moor_only([over], 0.0)
  expect object_at(yard, 0.0, Point(705.0, 646.0), 16.0) == over
  expect object_at(yard, 0.0, Point(690.0, 646.0), 16.0) == under
  expect object_at(yard, 0.0, Point(600.0, 670.0), 16.0) is none
  expect object_at(yard, 0.0, Point(700.0, 700.0), 16.0) is none
}

test "the pointer is on a line only within its radius" {
  expect aim_at(bare_line(), Point(176.0, 216.0), 16.0) == Aim { line: 0, step: 9, parts: 500 }
  expect aim_at(bare_line(), Point(176.0, 216.1), 16.0) is none
  expect aim_at(Yard(), Point(176.0, 200.0), 16.0) is none
}

test "the pointer is on the line that the sponge would take" (x: u8, y: u8) {
  var yard = Yard()
  for line in Animal.cat.lines() { yard.draw(line) }
  pointer = Point(480.0 + F64(x) * 1.5, 100.0 + F64(y) * 1.5)
  aimed = aim_at(yard, pointer, 26.0)?.line
  expect aimed.map(id => yard.lines.get(id) else panic("there's no such line"))
    == line_at(yard, pointer, 26.0)
}
