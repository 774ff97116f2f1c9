import test_tabs { wait }
import ./geometry/plane { Point }
import ./playing { drag, look_at, open_pond, pond }

with test_tabs

test "the pond fills the canvas with lit tiles" {
  tab = open_pond()
  expect look_at(tab, Point { x: 0.1, y: 0.1 }) == :lit
  expect tab.color_at(pond(), 2.0, 2.0).a == 0
}

test "dragging brings the bank into view, and stops at the shore" {
  tab = open_pond()
  for _ in 0..6 { drag(tab, Point { x: 0.8 }, Point { x: -0.8 }) }
  expect look_at(tab, Point { x: 0.15, y: 0.25 }) == :moss
  expect look_at(tab, Point { x: -0.25 }) == :lit
}

test "the wheel slides the water too" {
  tab = open_pond()
  for _ in 0..12 { tab.scroll_by(pond(), 200.0, 0.0) }
  wait(50ms)
  expect look_at(tab, Point { x: 0.15, y: 0.25 }) == :moss
}
