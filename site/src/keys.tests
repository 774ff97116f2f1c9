import test_tabs { wait }
import ./helpers/playing { Player }

with test_tabs

test "a whole hunt can be played by keyboard" {
  player = Player(:pool, 9)
  player.tab.press("a")
  player.tab.press("right")
  wait(1s)
  player.tab.press("enter")
  expect player.clues() == ["2 Hot at tile 1 21 left", "1 Scalding at tile 2 4 left"]

  // Quick presses add up, and a question goes to where they lead.
  player.tab.press("n")
  player.tab.press("n")
  player.tab.press("space")
  expect player.news() == "It was under tile 10."
}

test "the arrows step from tile to tile, and stop at the shore" {
  player = Player(:pool, 9)
  for _ in 0..6 { player.tab.press("right") }
  wait(2s)
  expect player.middle() >= 29
  player.tab.press("c")
  wait(2s)
  expect player.middle() == 0
}

test "the keys take the aim from a resting mouse" {
  player = Player(:pool, 9)
  player.hover(4)
  expect player.tab.is_visible("Ask tile 5")
  player.tab.press("right")
  wait(1s)
  player.tab.press("a")
  expect player.news() == "The fish is 1 step from tile 2."
}

test "the keys do nothing while the help is open" {
  player = Player(:pool, 9)
  player.tab.click("How to play")
  player.tab.press("a")
  player.tab.click("Back to the pond")
  expect player.clues().is_empty()
}

test "the Ask button, pressed on the way to a hint, asks the hint's tile" {
  (hasty, patient) = (Player(:pool, 9), Player(:pool, 9))
  patient.tab.click("Heron's hint")
  wait(2s)
  hasty.tab.click("Heron's hint")
  wait(100ms)
  hasty.tab.click("Ask tile {patient.middle() + 1}")
  expect hasty.news().ends_with("from tile {patient.middle() + 1}.")
}

test "the hint's button, pressed by key, takes the aim from a resting mouse" {
  player = Player(:pool, 9)
  player.hover(4)
  player.tab.press_in("Heron's hint", "enter")
  wait(2s)
  player.tab.press("a")
  expect player.news().ends_with("from tile {player.middle() + 1}.")
}

test "so do Show lit tiles and a clue in the list" {
  button = each("Show lit tiles", "Go to tile 2, which said 1 step")
  player = Player(:pool, 9, asked: [1])
  player.hover(4)
  player.tab.press_in(button, "enter")
  wait(2s)
  expect player.middle() == 1 and player.tab.is_visible("Ask tile 2")
}

test "a key that's held down asks once, though the water coasts on under it" {
  set_time_limit(120s)
  key = each("a", "enter", "space")
  player = Player(:pond, 200)
  player.flick(Point { x: 0.3 })
  player.tab.key_down(key)
  for _ in 0..10 {
    wait(50ms)
    player.tab.key_repeat(key)
  }

  player.tab.key_up(key)
  expect player.clues().size == 1 and player.middle() != 0
}
