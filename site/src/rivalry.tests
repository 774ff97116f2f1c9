import test_tabs { css, wait }
import ./helpers/playing { Player }

with test_tabs

fn score(player: Player) -> Text { player.tab.texts(css(".score")).join("") }

// Returns how many questions it took.
fn follow_the_heron(edit player: Player) -> Int {
  for count in 1..10 {
    player.tab.click("Heron's hint")
    wait(1500ms)
    player.tab.click("Ask tile {player.middle() + 1}")
    if player.headline().starts_with("Caught") { return count }
  }

  panic("the heron's hints lead to the fish")
}

test "following every hint ties with the heron" {
  var player = Player(:pool, 60)
  count = follow_the_heron(edit player)
  expect player.card() == "You tied with the heron, at {count} each."
  answers = player.tab.texts(css(".catch dd"))
  expect answers[0] == answers[1]
  expect score(player) == "Against the heron: 0 won, 1 tied, 0 lost. Best here: {count}."
}

test "a slow catch loses, and catching the same fish again doesn't mend the score" {
  player = Player(:pool, 9)
  for tile in [0, 1, 2, 3, 4, 5, 6, 7, 9] { player.click(tile) }
  expect player.card().starts_with("The heron wins")
  expect player.tab.texts(css(".catch dd:first-of-type b")).join(" ") == "2 1 2 3 3 3 3 2 0"
  expect score(player) == "Against the heron: 0 won, 0 tied, 1 lost. Best here: 9."

  again = Player(:pool, 9)
  again.click(9)
  expect score(again) == "Against the heron: 0 won, 0 tied, 1 lost. Best here: 9."
}

test "two tabs have their own hunts, and share one score" {
  (one, other) = (Player(:pool, 9), Player(:pond, 3))
  one.click(0)
  other.click(3)
  one.click(9)
  expect one.card().starts_with("You beat the heron")
  expect score(one) == "Against the heron: 2 won, 0 tied, 0 lost. Best here: 2."
  expect score(other) == "Against the heron: 2 won, 0 tied, 0 lost. Best here: 1."
}

test "a double click on Next fish, or on the winning question, does only the one thing" {
  player = Player(:pool, 0)
  player.tab.double_click("Ask tile 1")
  expect player.headline() == "Caught in 1 question"
  player.tab.double_click("Next fish")
  expect player.headline() == "85 tiles could hide it"
}
