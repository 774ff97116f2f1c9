import test_tabs { css, wait }
import ./helpers/playing { Player }

with test_tabs

fn mark(player: Player) -> Text { player.tab.texts(css(".mark")).join("") }

// What the chart and its button say about the tile that's aimed at.
fn offer(player: Player) -> Text { player.tab.texts(css(".forecast header")).join("") }

test "the panel gives the mark, and the button says whether a tile beats it" {
  player = Player.at(:pool, "/?run=7")
  expect mark(player) == "The mark is 18.2. 14 tiles beat it, and are free."
  player.hover(29)
  expect offer(player) == "Leaves 17.4 lit, on average. Ask tile 30 free"
  player.tab.click("Heron's hint")
  expect offer(player) == "Leaves 18.2 lit, on average. Ask tile 31 costs 1"
  expect player.figures() == "12 0 0"

  player.tab.press("c")
  player.tab.click("Ask tile 1 costs 1")
  wait(50ms)
  expect player.clues() == ["3 Warm at tile 1 paid 56 left"] and player.figures() == "11 0 0"
  expect mark(player) == "The mark is 14.2. No tile beats it."
  expect player.tab.is_disabled("Ask tile 1")
}

test "a free question costs nothing, even on a dark tile, and its clue says so" {
  player = Player.at(:pool, "/?run=8")
  player.click(29)
  expect mark(player) == "The mark is 3.1. 2 tiles beat it, and are free."
  expect player.look_at(40) == :dark and player.look_at(42) == :dark
  free = List.filled_by(7, at => 38 + at).filter(tile => {
    player.hover(tile)
    offer(player).ends_with(" free")
  })

  expect free == [40, 42]

  player.click(40)
  expect player.figures() == "12 0 0"
  player.click(23)
  player.tab.reload()
  expect player.figures() == "14 1 1"
  expect player.clues() == [
    "4 Mild at tile 30 free 16 left",
    "5 Cool at tile 41 free 3 left",
    "0 Caught at tile 24 paid 1 left",
  ]
  expect player.tab.is_visible("Go to tile 30, which said 4 steps, free")

  player.tab.click("Leave the run")
  expect player.tab.is_visible("A heron is after the same fish. Catch it in fewer questions.")
  expect mark(player) == "" and player.tab.is_visible("Ask tile 1")
}

test "a tie pays, and each pond has a mark of its own" {
  set_time_limit(120s)
  var player = Player.at(:pool, "/?run=7")
  player.ask(59)
  player.go_to_pond(:pond, "Next fish")
  expect mark(player).starts_with("The mark is 43.8. ")
  player.hover(174)
  expect offer(player) == "Leaves 43.8 lit, on average. Ask tile 175 costs 1"
  player.ask(174)
  player.go_to_pond(:marsh, "Next fish")
  expect mark(player) == "The mark is 90.9. 40 tiles beat it, and are free."
  player.ask(130)
  player.go_to_pond(:lake, "Next fish")
  expect mark(player) == "The mark is 294.2. No tile beats it."
}

test "an answer doesn't wait for the count, and an old count is never shown with it" {
  player = Player.at(:pool, "/?run=7")
  player.tab.press("a")
  expect player.headline() == "56 tiles could hide it"
  expect mark(player) == "The mark is 14.2. Counting what beats it…"

  // This comes while that count is still being made.
  player.hover(1)
  player.tab.press("a")
  expect player.headline() == "29 tiles could hide it"
  wait(50ms)
  counted = mark(player)
  player.tab.reload()
  wait(50ms)
  expect mark(player) == counted and not counted.contains("Counting")
}
