import test_tabs { css, wait }
import ./helpers/playing { Player }

with test_tabs

// Each bar reads as the number of tiles, and then the answer.
fn bars(player: Player) -> List<Text> { player.tab.texts(css(".bars li")) }

fn says(player: Player) -> Text { player.tab.texts(css(".forecast p")).join("") }

test "the chart starts with the middle tile, and its button asks that one" {
  player = Player(:pool, 9)
  expect bars(player) == ["1 0", "7 1", "21 2", "56 3"]

  // That's (1 + 49 + 441 + 3136) / 85.
  expect says(player) == "Leaves 42.7 lit, on average."
  player.tab.click("Ask tile 1")
  expect says(player) == "It said 2 steps. Its ring is outlined."
  expect player.tab.is_disabled("Ask tile 1")
}

test "the chart follows the mouse, and counts only the lit tiles" {
  player = Player(:pool, 9)
  player.click(0)
  player.click(1)
  player.hover(11)
  expect bars(player) == ["1 0", "1 1", "2 2"]
  expect says(player) == "Leaves 1.5 lit, on average."

  player.click(11)
  player.hover(3)
  expect bars(player) == ["2 3"] and says(player) == "This would tell you nothing new."
  player.hover(10)
  expect says(player) == "This would settle it."

  player.click(10)
  player.hover(9)
  expect says(player) == "The fish has to be here."
}

test "a bar's height is in proportion to its count" {
  player = Player(:pool, 9)
  heights = player.tab.bounding_boxes(css(".bars div")).map(box => box.height.round())
  expect heights[1..] == [6.0, 18.0, 48.0]
}

test "routes are drawn from the tile under the mouse to the lit ones, and nowhere else" {
  player = Player(:pool, 9)
  player.click(0)
  player.click(1)
  player.hover(2)
  wait(50ms)
  expect player.is_line_between(2, 11) and player.is_line_between(2, 1)
  expect not player.is_line_between(2, 3) and not player.is_line_between(2, 13)
}

test "pointing at a clue in the list outlines its whole ring" {
  player = Player(:pool, 9)
  player.click(1)
  player.click(0)
  expect not player.is_outlined(2)
  player.tab.hover("Go to tile 2, which said 1 step")
  wait(50ms)
  expect List.filled_by(8, tile => tile).filter(tile => player.is_outlined(tile)) == [0, 1, 2, 7]
}

test "a click on a bar asks nothing" {
  player = Player.at(:pool, "/?pond=pool&fish=7")
  player.tab.click(css(".bars li:nth-child(2)"))
  expect player.clues().is_empty() and player.headline() == "85 tiles could hide it"
}

// app.stet has a claim that only the button asks, which doesn't say on which of its events.
test "the button asks when it's pressed, and at nothing less" {
  player = Player(:pool, 9)
  button = "Ask tile 1"
  player.tab.hover(button)
  player.tab.focus(button)
  player.tab.press_in(button, "x")
  player.tab.scroll_by(button, 0.0, 40.0)
  player.tab.right_click(button)

  // These presses are taken back.
  player.tab.finger_down(button, 5.0, 5.0)
  player.tab.cancel_touch()
  player.tab.point_at(button, 5.0, 5.0)
  player.tab.pointer_down()
  player.tab.point_at(css(".bars"), 5.0, 5.0)
  player.tab.pointer_up()
  player.tab.focus("Heron's hint")
  expect player.clues().is_empty()

  player.tab.click(button)
  expect player.clues() == ["2 Hot at tile 1 21 left"]
}
