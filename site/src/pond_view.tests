import test_tabs { css, wait }
import ./geometry/dial { Tool }
import ./helpers/playing { Player, pond, tab_for }

with test_tabs

test "a click on the bank says so, and costs nothing" {
  var player = Player(:pool, 9)
  player.drag(Point { x: 0.8 }, Point { x: -0.5 })
  player.press(:mouse, Point { x: 0.7 })
  expect player.tab.is_visible("That's the bank. The fish stays in the water.")
  expect player.clues().is_empty()
}

test "a tap on a lamp goes to the tile that it points to" {
  var player = Player(:lake, 700)
  player.click(0)
  player.press(:mouse, player.sees(1200) * (1.02 / player.sees(1200).length()))
  wait(2s)
  expect player.middle() == 1200 and player.clues().size == 1
}

test "a far-off clue is shown on the rim, in its own direction" {
  player = Player(:pond, 0)
  on_rim = player.sees(100) * (1.038 / player.sees(100).length()) + Point { y: 0.02 }
  expect not player.is_marked(on_rim)
  player.click(100)
  expect player.is_marked(on_rim) and not player.is_marked(-on_rim)
}

test "a flick coasts, and the press that stops it asks nothing" {
  player = Player(:lake, 9)
  player.flick(Point { x: 0.2 })
  expect player.middle() == 0
  wait(300ms)
  player.tab.click(pond())
  stopped_at = player.middle()
  expect stopped_at != 0 and player.passes_through(1s) == [stopped_at]
  expect player.clues().is_empty()
}

test "two fingers ask nothing, and one that's on a small tile only brings it closer" {
  player = Player(:pond, 9)
  player.put_down(:finger, Point { x: -0.22, y: -0.22 })
  player.put_down(:finger, Point { x: 0.21, y: 0.07 }, finger: 2)
  player.lift(:finger)
  player.lift(:finger, finger: 2)

  player.press(:finger, player.sees(100))
  wait(2s)
  expect player.clues().is_empty() and player.middle() == 100
}

// With no glide to wait for, the second tap lands on a view that the first has already moved. At
// this spot it finds another tile, which is just large enough to ask.
test "a double tap on a small tile asks nothing, even for someone who prefers stillness" {
  player = Player(:marsh, 9)
  player.tab.resize(390, 800)
  player.tab.set_reduced_motion(true)
  wait(100ms)
  small = Point { x: 0.417, y: -0.7 }
  for _ in 0..2 {
    player.press(:finger, small)
    wait(150ms)
  }

  expect player.clues().is_empty() and player.middle() != 0

  // A tap in the same place a little later is meant.
  wait(1s)
  player.press(:finger, small)
  expect player.clues().size == 1
}

// This leaves the canvases' pixels alone, so test/graphics_reset.mjs sees to the picture.
fn tell_canvases(player: Player, event: Str) {
  for canvas in [pond(), css("#surface")] { player.tab.fire_event(canvas, event) }
}

test "a tap asks nothing while the browser has taken the canvases away" {
  player = Player.at(:pool, "/?run=7", tab: tab_for(:finger))
  player.tab.tap(pond())
  wait(3s)
  spot = player.middle_of(pond()) + Point { x: 83.0 }
  tell_canvases(player, "contextlost")
  player.press_spot(:finger, spot)
  expect player.clues() == ["3 Warm at tile 1 paid 56 left"] and player.figures() == "11 0 0"

  tell_canvases(player, "contextrestored")
  wait(1s)
  player.press_spot(:finger, spot)
  expect player.clues()[1] == "4 Mild at tile 2 paid 29 left" and player.figures() == "10 0 0"
}

// Moment 0 is before the press lands, 1 is while it's down, and 2 is after it has lifted.
test "a press asks just when both canvases are there as it lands and as it lifts" {
  set_time_limit(120s)
  tool = each(Tool.all)
  player = Player.at(:lake, "/?pond=lake&fish=7", tab: tab_for(tool))
  player.tab.set_reduced_motion(true)
  var asked = 0
  for canvas in [pond(), css("#surface")] {
    for lost_at in 0..3 {
      for back_at in lost_at..3 {
        for moment in 0..3 {
          if moment == lost_at { player.tab.fire_event(canvas, "contextlost") }
          if moment == back_at { player.tab.fire_event(canvas, "contextrestored") }
          match moment {
            0 => player.put_down(tool, player.sees(asked))
            1 => player.lift(tool)
            else => wait(1s)
          }
        }

        if lost_at == back_at { asked += 1 }
        expect (lost_at, back_at, player.clues().size) == (lost_at, back_at, asked)
      }
    }
  }
}

test "the pond isn't asked until the last canvas is back" {
  (first, last) = each((pond(), css("#surface")), (css("#surface"), pond()))
  player = Player.at(:pool, "/?run=7")
  tell_canvases(player, "contextlost")
  player.tab.fire_event(first, "contextrestored")
  player.click(0)
  expect player.clues().is_empty()
  player.tab.fire_event(last, "contextrestored")
  player.click(0)
  expect player.clues().size == 1
}
