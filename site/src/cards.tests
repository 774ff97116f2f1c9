// The cards that end a hunt: a single hunt's catch, a run's catch, and the end of a run.
import test_tabs { css, wait }
import ./helpers/playing { Player }

with test_tabs

test "each card has its own buttons, and can swim the route again" {
  set_time_limit(120s)
  (address, is_caught, offers) = each<(Text, Bool, List<Text>)>(
    ("/?pond=pool&fish=7", true, ["Next fish", "Swim it again", "Challenge a friend"]),
    ("/?run=7", true, ["Next fish", "Swim it again"]),
    ("/?run=7", false, ["New run", "Today's run", "Swim it again", "Challenge a friend"]),
  )
  player = Player.at(:pool, address)
  if is_caught {
    for tile in [0, 59] { player.ask(tile) }
  } else {
    player.empty_purse()
  }

  expect player.tab.texts(css(".catch button, .catch + .actions button")) == offers
  player.tab.press("c")
  wait(3s)
  expect player.middle() == 0
  player.tab.click("Swim it again")
  wait(4s)
  expect player.middle() == 59
  expect player.route_words() == "The gold route is a shortest one from tile 1: 3 steps."
}

test "once the fish has got away, a clue in the list shows its own route, and costs nothing" {
  set_time_limit(120s)
  player = Player.at(:pool, "/?run=7")
  player.empty_purse()
  player.tab.click("Go to tile 2, which said 4 steps, paid")
  expect player.route_words() == "The gold route is a shortest one from tile 2: 4 steps."
  glide = player.passes_through(5s)
  expect glide.has(1) and glide.last() == 59 and player.figures() == "0 0 0"
}
