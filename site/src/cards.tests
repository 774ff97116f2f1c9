// The cards that end a hunt: a single hunt's catch, a run's catch, and the end of a run.
import test_tabs { css, open_blank_tab, wait }
import ./helpers/playing { Player }

with test_tabs

test "each card has its own buttons, and can swim the route again" {
  set_time_limit(120s)
  (address, is_caught, offers) = each<(Text, Bool, List<Text>)>(
    ("/?pond=pool&fish=7", true, ["Next fish", "Swim it again", "Challenge a friend"]),
    ("/?run=7", true, ["Next fish", "Swim it again"]),
    ("/?run=7", false, ["New run", "Today's run", "Swim it again", "Challenge a friend"]),
  )
  player = Player.at(:pool, address)
  if is_caught {
    for tile in [0, 59] { player.ask(tile) }
  } else {
    player.empty_purse()
  }

  expect player.tab.texts(css(".catch button, .catch + .actions button")) == offers
  player.tab.press("c")
  wait(3s)
  expect player.middle() == 0
  player.tab.click("Swim it again")
  wait(4s)
  expect player.middle() == 59
  expect player.route_words() == "The gold route is a shortest one from tile 1: 3 steps."
}

test "once the fish has got away, a clue in the list shows its own route, and costs nothing" {
  set_time_limit(120s)
  player = Player.at(:pool, "/?run=7")
  player.empty_purse()
  player.tab.click("Go to tile 2, which said 4 steps, paid")
  expect player.route_words() == "The gold route is a shortest one from tile 2: 4 steps."
  glide = player.passes_through(5s)
  expect glide.has(1) and glide.last() == 59 and player.figures() == "0 0 0"
}

// Run 7, once its first eleven tiles have been asked. The best is from an earlier run.
fn down_to_one() -> Player {
  tab = open_blank_tab()
  accounts = `"earlier":0,"paid":11,"asked":[0,1,2,3,4,5,6,7,8,9,10],"free":[],"is_caught":false`
  kept = `{"number":7,"is_practice":false,` + accounts + "}"
  tab.store(:local, "runs", `{"kept":` + kept + `,"best":5,"tried":[3,7]}`)
  Player.at(:pool, "/?run=7", tab: tab)
}

test "the fish gets away when the purse is empty, and nothing more can be asked" {
  set_time_limit(120s)
  player = Player.at(:pool, "/?run=7")
  for tile in 0..11 { player.ask(tile) }
  expect player.figures() == "1 0 0" and not player.shows_fish(59)
  player.ask(11)
  expect player.figures() == "0 0 0" and player.clues().count(clue => clue.contains(" paid ")) == 12
  expect player.headline() == "The fish got away"
  expect player.news() == "The purse is empty. It was under tile 60."
  expect player.route_words() == "The gold route is a shortest one from tile 1: 3 steps."
  glide = player.passes_through(5s)
  expect glide.size == 4 and glide.first() == 0 and glide.last() == 59

  player.tab.press("a")
  player.tab.click(playing.pond())
  expect player.clues().size == 12 and player.figures() == "0 0 0"

  player.tab.reload()
  wait(100ms)
  expect player.headline() == "The fish got away" and player.clues().size == 12
  expect player.card() == "You caught 0 fish. Your best is 0."
  expect player.lit_tiles(85) == [56, 57, 58, 59, 60]
  expect player.shows_fish(59) and player.is_line_between(glide[1], glide[2])
}

test "a catch with the last question saves the run" {
  player = down_to_one()
  player.ask(59)
  expect player.figures() == "3 1 5" and player.tab.is_visible("Next fish")
}

test "an ended run can be shared, stays ended at its link, and is replaced without a yes" {
  player = down_to_one()
  player.ask(11)
  expect player.card() == "You caught 0 fish. Your best is 5."
  player.tab.click("Challenge a friend")
  copied = player.tab.copied() else ""
  expect copied.starts_with("I caught 0 fish in this run. Can you do better? http")
  expect copied.ends_with("/?run=7")

  player.tab.visit("/?run=7")
  expect player.headline() == "The fish got away"
  player.tab.click("New run")
  expect player.figures() == "12 0 5" and player.headline() == "85 tiles could hide it"
  expect player.passes_through(1s) == [0] and not player.shows_fish(59)
}

// Otherwise the second click of two could spend a question, or sweep away the end of a run.
test "no button that moves a run on is ever where the Ask button was" {
  (width, height) = each((1280, 800), (320, 640))
  (tile, button) = each((11, "New run"), (11, "Today's run"), (59, "Next fish"))
  player = down_to_one()
  player.tab.resize(width, height)
  wait(100ms)
  ask = player.tab.bounding_box(css(".forecast button"))
  player.ask(tile)
  box = player.tab.bounding_box(button)
  expect box.x + box.width < ask.x
}
