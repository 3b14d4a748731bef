import test_tabs { css, role }
import ../commands
import ../driver { open_phone, put_up }
import ../rules/samples { first_plug, welded_alone }

with test_tabs

test "a phone shows every button" {
  set_time_limit(120s)
  tab = open_phone()
  put_up(tab, [welded_alone(first_plug)])
  expect not tab.overflows_horizontally(css("html"))
  for name in commands.all.map(it => it.label) + ["Animals", "Fussy", "Fair", "Loose"] {
    box = tab.bounding_box(role(:button, name))
    expect (name, 0.0 <= box.x and box.x + box.width <= 360.0 and box.width >= 24.0) == (name, true)
  }
}
