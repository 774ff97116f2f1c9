// test/refused_copy.mjs has a browser that won't copy, and cards.tests has a run's challenge.
import test_tabs { open_blank_tab }
import ./helpers/playing { Player }

test "a challenge's link hides the same fish in a friend's browser" with test_tabs {
  player = Player(:pool, 9)
  player.click(0)
  player.click(9)
  player.tab.click("Challenge a friend")
  (words, some(query)) = (player.tab.copied() else "").cut_last('?') else panic("it has a link")
  expect words.starts_with("I caught this fish in 2 questions. Can you do better? http")

  friend = Player.at(:pool, "/?{query}", tab: open_blank_tab(browser: "friend"))
  friend.click(9)
  expect friend.headline() == "Caught in 1 question"
}
