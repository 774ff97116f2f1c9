// The page as a whole: a hunt from its first question to its catch.
import test_tabs { open_tab }
import ./geometry/plane { Point }
import ./helpers/playing { Player, pond }
import ./helpers/scan { Scan }

with test_tabs

test "the pond fills the canvas with lit tiles" {
  tab = Player.at(:pond, "/").tab
  expect Scan(tab).look_at(Point { x: 0.1, y: 0.1 }) == :lit
  expect tab.color_at(pond(), 2.0, 2.0).a == 0
}

// Tile 0 is in the middle. In the pool, tiles 1 to 7 surround it, 8 to 28 surround those, and 29 to
// 84 are the shore. Tile 1 touches 8 to 11. The page shows each of these numbers plus one.
test "each answer lights just the tiles that agree with all of them" {
  player = Player(:pool, 9)
  expect player.headline() == "85 tiles could hide it"
  expect player.lit_tiles(85).size == 85

  player.click(0)
  expect player.news() == "The fish is 2 steps from tile 1."
  expect player.headline() == "21 tiles could hide it"
  expect player.lit_tiles(85) == List.filled_by(21, at => at + 8)

  player.click(1)
  expect player.news() == "Warmer! The fish is 1 step from tile 2."
  expect player.lit_tiles(85) == [8, 9, 10, 11]

  player.click(11)
  expect player.news() == "Colder. The fish is 2 steps from tile 12."
  expect player.lit_tiles(85) == [8, 9]

  player.click(8)
  expect player.headline() == "1 tile is left. Go and ask it!"
  expect player.lit_tiles(85) == [9]

  player.click(9)
  expect player.headline() == "Caught in 5 questions"
  expect player.clues() == [
    "2 Hot at tile 1 21 left",
    "1 Scalding at tile 2 4 left",
    "2 Hot at tile 12 2 left",
    "1 Scalding at tile 9 1 left",
    "0 Caught at tile 10 1 left",
  ]
}

test "the hunt in README.md goes as it says" {
  player = Player.at(:pool, "/?pond=pool&fish=7")
  expect player.headline() == "85 tiles could hide it"
  player.tab.click(pond())
  expect player.news() == "The fish is 3 steps from tile 1."
  for button in ["Ask tile 30", "Ask tile 51", "Ask tile 60"] {
    player.tab.click("Heron's hint")
    player.tab.click(button)
  }

  expect player.clues() == [
    "3 Warm at tile 1 56 left",
    "6 Cool at tile 30 21 left",
    "5 Cool at tile 51 5 left",
    "0 Caught at tile 60 1 left",
  ]
  expect player.headline() == "Caught in 4 questions" and player.card() == "The heron wins, 3 to 4."
}

test "an answer that's the same as the last is no warmer" {
  player = Player.at(:pool, "/?pond=pool&fish=7")
  player.click(0)
  player.click(3)
  expect player.headline() == "16 tiles could hide it"
  expect player.news() == "No warmer. The fish is 3 steps from tile 4."
}

test "tiles keep their clues and their light when the water slides" {
  var player = Player(:pool, 9)
  player.click(0)
  player.click(1)

  // Going round a triangle also turns the view, as it wouldn't on flat water.
  player.drag(Point { x: 0.5 }, Point { y: 0.4 })
  player.drag(Point { y: 0.5 }, Point { x: -0.3 })
  player.drag(Point { x: -0.4 }, Point { x: 0.2 })
  expect player.clues().size == 2
  expect player.lit_tiles(29) == [8, 9, 10, 11]
  expect player.look_at(0) == :other and player.look_at(1) == :other and player.look_at(2) == :dark

  player.click(2)
  expect player.news() == "Colder. The fish is 2 steps from tile 3."
}

test "the sound stays off after a reload" {
  tab = Player.at(:pond, "/").tab
  expect tab.attribute("Sound", "aria-pressed") == "true"
  tab.click("Sound")
  tab.reload()
  expect tab.attribute("Sound", "aria-pressed") == "false"
}

test "the page survives being poked at random" {
  set_time_limit(120s)
  tab = open_tab("/?pond=pool&fish=1")
  tab.set_frame_rate(5)
  tab.run_random_steps(60)
}
