// Asking a tile, and going to one. rivalry.tests follows the heron's hints.
import test_tabs { wait }
import ./geometry/plane { Point }
import ./geometry/waters { Water }
import ./helpers/playing { Player }
import ./helpers/scan { Scan }

with test_tabs

test "asking a tile twice counts once" {
  player = Player(:pool, 9)
  player.click(3)
  player.click(3)
  expect player.clues().size == 1
}

test "a clue in the list leads back to its tile" {
  player = Player(:pool, 9)
  player.click(20)
  player.tab.click("Go to tile 21, which said 4 steps")
  wait(2s)
  expect player.middle() == 20 and player.clues().size == 1
}

test "Show lit tiles goes to the middle of them" {
  var player = Player(:pool, 20)
  player.click(19)
  player.tab.click("Show lit tiles")
  player.arrive_at(19)
  expect player.lit_tiles(29).has(20)
  expect Scan(player.tab).look_at(Point { x: 0.1, y: 0.1 }) == :other
}

// The view goes straight to each tile, which saves painting the glides.
fn open_still(water: Water, number: Int) -> Player {
  player = Player.at(water, "/?pond={water.name}&fish={number}")
  player.tab.set_reduced_motion(true)
  player
}

// Presses the button, and returns the tile that comes to the middle.
fn show_lit(player: Player) -> Tile {
  player.tab.click("Show lit tiles")
  wait(200ms)
  player.middle()
}

test "Show lit tiles goes to one of them when they're all far from their balance point" {
  player = open_still(:lake, 7)
  player.click(0)
  expect show_lit(player) == 617 and player.is_middle_lit()
  expect player.clues() == ["6 Cool at tile 1 1,008 left"]
}

test "it leaves the balance point if they're three steps off, and stays if one is two" {
  player = open_still(:pool, 7)
  player.click(0)
  expect show_lit(player) == 29
  player.tab.press("c")
  wait(200ms)
  player.click(1)
  expect player.clues() == ["3 Warm at tile 1 56 left", "4 Mild at tile 2 29 left"]
  expect show_lit(player) == 4 and not player.is_middle_lit()
}

test "the L key does the same, wherever the view is" {
  player = open_still(:marsh, 36)
  for tile in [0, 1, 6] { player.click(tile) }
  expect player.headline() == "144 tiles could hide it"
  for key_before in ["c", "h", "left"] {
    player.tab.press(key_before)
    wait(200ms)
    player.tab.press("l")
    wait(200ms)
    expect player.middle() == 276
  }
}
