import test_tabs { css }
import ./helpers/playing { Player }

test "the help explains the run" with test_tabs {
  player = Player.at(:pool, "/?run=7")
  player.tab.click("How to play")
  expect player.tab.is_visible("The run")
  expect player.tab.has_text(css(".help"), "any tile with a lower average is free to ask")
  expect player.tab.has_text(css(".help"), "everyone who plays that day hunts the same fish")
}
