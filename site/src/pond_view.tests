// Sliding the water. presses.tests has the presses that ask nothing, and test/zoom_wheel.mjs has
// the wheel with Ctrl or Command held.
import test_tabs { wait }
import ./helpers/playing { Player, pond }
import ./helpers/scan { Scan }

with test_tabs

test "dragging brings the bank into view, and stops at the shore" {
  var player = Player.at(:pond, "/")
  for _ in 0..6 { player.drag(Point { x: 0.8 }, Point { x: -0.8 }) }
  expect Scan(player.tab).look_at(Point { x: 0.15, y: 0.25 }) == :moss
  expect Scan(player.tab).look_at(Point { x: -0.25 }) == :lit
}

test "the wheel slides the water too" {
  tab = Player.at(:pond, "/").tab
  for _ in 0..12 { tab.scroll_by(pond(), 200.0, 0.0) }
  wait(50ms)
  expect Scan(tab).look_at(Point { x: 0.15, y: 0.25 }) == :moss
}
