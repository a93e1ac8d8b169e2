import test_tabs { wait }
import ./gestures { draw, is_silver, open_rink }
import ./shapes { humps }

with test_tabs

test "the tracing appears only as she skates it" {
  tab = open_rink()
  draw(tab, humps())
  expect not is_silver(tab, -3.0, 3.0)
  wait(3s)
  expect is_silver(tab, -3.0, 3.0) and not is_silver(tab, 3.0, 3.0)
  wait(7s)
  expect is_silver(tab, 3.0, 3.0)
}
