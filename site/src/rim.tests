// The lamps and the clues on the rim, as they're painted and as they're tapped.
import math { tau }
import test_tabs { wait }
import ./geometry/dial { Tool }
import ./geometry/plane { Point }
import ./helpers/numerals { digits_on, pad_ink }
import ./helpers/playing { Player }
import ./helpers/scan { Scan }

with test_tabs

test "lamps on the rim point to lit tiles that are too far off to see" {
  var player = Player(:lake, 700)
  player.click(1)
  player.click(9)
  beside_fish = player.sees(700) * 1.02
  expect Scan(player.tab).look_at(beside_fish) == :lit
  expect Scan(player.tab).look_at(-beside_fish) != :lit
}

test "a tap on a lamp goes to the tile that it points to" {
  var player = Player(:lake, 700)
  player.click(0)
  player.press(:mouse, player.sees(1200) * (1.02 / player.sees(1200).length()))
  wait(2s)
  expect player.middle() == 1200 and player.clues().size == 1
}

test "a far-off clue is shown on the rim, in its own direction" {
  player = Player(:pond, 0)
  on_rim = player.sees(100) * (1.038 / player.sees(100).length()) + Point { y: 0.02 }
  expect not player.is_marked(on_rim)
  player.click(100)
  expect player.is_marked(on_rim) and not player.is_marked(-on_rim)
}

// From the heron's hint, these three clues lie within a degree and a half. Their tiles are listed
// from left to right.
const piled: List<(Int, Text)> = [(0, "5"), (6, "7"), (1, "6")]

// Neither is the size that a tab opens at, since its canvas would then not be sharpened.
const windows: List<(Int, Int)> = [(1300, 820), (390, 750)]

fn open_pile(window: (Int, Int)) -> Player {
  var player = Player.at(:marsh, "/?pond=marsh&fish=36")
  for tile in [0, 1, 6] { player.click(tile) }
  player.tab.set_reduced_motion(true)
  player.tab.resize(window.0, window.1, pixel_ratio: 3.0)
  player.tab.click("Heron's hint")
  player.arrive_at(278)
  expect player.middle() == 278
  player
}

// Where each pad should be, if the three touch and are centered on their tiles.
fn place_of(player: Player, at: Int) -> Point {
  dial = Scan(player.tab).dial
  ring = dial.radius() + dial.rim() * 0.56
  middle = piled.sum(((tile, _)) => player.sees(tile).angle()) / 3.0
  plane.polar(ring / dial.radius(), middle + F64(at - 1) * dial.rim() * 0.85 / ring)
}

test "clues that lie the same way are each shown whole on the rim, in their true order" {
  set_time_limit(120s)
  player = open_pile(each(windows))
  scan = Scan(player.tab)
  radius = scan.dial.rim() * 0.41 / scan.dial.radius()
  for at, (_, answer) in piled {
    center = place_of(player, at)
    expect digits_on(scan, center, radius, pad_ink) == answer

    // The notch is on the side toward the water.
    edge = List.filled_by(7, eighth => {
      scan.color_at(
        center + plane.polar(radius * 0.88, center.angle() + F64(eighth - 3) * tau / 8.0)
      )
    })

    expect edge.all(color => color == edge[0] and color.r > 90)
  }
}

test "a click or a tap on each of them goes to its own tile, and asks nothing" {
  set_time_limit(120s)
  player = open_pile(each(windows))
  for at, (tile, _) in piled {
    for tool in Tool.all {
      player.press(tool, place_of(player, at))
      wait(1s)
      expect player.middle() == tile and player.clues().size == 3

      // Any other way back would turn the view.
      player.tab.reload()
      player.tab.click("Heron's hint")
      wait(200ms)
    }
  }
}
