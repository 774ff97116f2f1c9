// Hiding a new fish in the tab's own hunt, and the yes that it may take.
import test_tabs { wait }
import ./helpers/playing { Player }

with test_tabs

test "leaving a hunt half done has to be confirmed" {
  player = Player(:pool, 9)
  player.click(0)
  player.tab.click("Lake")
  player.tab.click("Keep looking")
  expect player.headline() == "21 tiles could hide it"
  player.tab.click("Lake")
  player.tab.click("Hide a new fish")
  expect player.headline() == "1,625 tiles could hide it" and player.clues().is_empty()

  // The link that this began with doesn't come back.
  player.tab.reload()
  expect player.headline() == "1,625 tiles could hide it"
}

test "Escape keeps a hunt that's half done" {
  player = Player.at(:pool, "/?pond=pool&fish=7")
  player.click(0)
  player.tab.click("Marsh")
  expect player.dialog() == "Let this fish go?"
  player.tab.press("escape")
  expect player.dialog() is none and player.clues() == ["3 Warm at tile 1 56 left"]
  expect player.headline() == "56 tiles could hide it" and player.lit_tiles(85).size == 56
}

test "a new fish in a smaller pond, in the middle of the winning glide, starts afresh" {
  var player = Player(:lake, 700)
  player.click(700)
  player.arrive_at(700)
  player.click(701)
  player.click(700)

  // The ripple, the route and the mouse are all now on tiles that the pool doesn't have.
  player.tab.click("Go to tile 702, which said 1 step")
  wait(300ms)
  player.tab.press_in("Pool", "enter")
  expect player.headline() == "85 tiles could hide it" and player.tab.is_visible("Ask tile 1")
  expect player.passes_through(1s) == [0]

  player.tab.press("a")
  for _ in 0..6 {
    if player.headline().starts_with("Caught") { break }
    player.tab.press("h")
    player.tab.press("a")
  }

  expect player.route_words().starts_with("The gold route is a shortest one from tile 1:")
}

test "the next fish is in the same pond" {
  player = Player(:marsh, 0)
  player.click(0)
  expect player.route_words() == "It was in the very middle of the pond."
  player.tab.click("Next fish")
  expect player.headline() == "441 tiles could hide it"
  expect not player.shows_fish(0)
}

test "a pond or a fish's link acts on the tab's own hunt, while the run waits" {
  own = Player.at(:lake, "/?pond=lake&fish=7")
  own.click(0)
  player = Player.at(:pool, "/?run=7", tab: own.tab)
  player.click(0)
  player.tab.click("Marsh")
  player.tab.click("Keep looking")
  expect player.headline() == "1,008 tiles could hide it"

  player.tab.click("Back to the run")
  player.tab.visit("/?pond=lake&fish=7")
  expect player.headline() == "1,008 tiles could hide it" and player.figures() == ""

  player.tab.click("Back to the run")
  player.tab.click("Marsh")
  player.tab.click("Hide a new fish")
  expect player.headline() == "441 tiles could hide it" and player.figures() == ""

  // The tab's own hunt now has no clues to lose, whatever the run has.
  player.tab.click("Back to the run")
  player.tab.visit("/?pond=pond&fish=1")
  expect player.headline() == "232 tiles could hide it" and player.dialog() is none
  player.tab.click("Back to the run")
  expect player.headline() == "56 tiles could hide it" and player.figures() == "11 0 0"
}

test "choosing a pond in a run asks just when the tab's own hunt is half done" {
  set_time_limit(120s)
  (own_has_clue, run_has_clue) = (each(true, false), each(false, true))
  var player = Player.at(:lake, "/?pond=lake&fish=7")
  if own_has_clue { player.click(0) }
  player.go_to_pond(:pool, "Today's run")
  if run_has_clue { player.ask(0) }
  expect player.figures() == if run_has_clue { "11 0 0" } else { "12 0 0" }
  player.tab.click("Marsh")
  if own_has_clue {
    expect player.dialog() == "Let this fish go?"
    expect player.headline() == "1,008 tiles could hide it"
    player.tab.click("Keep looking")
    expect player.clues() == ["6 Cool at tile 1 1,008 left"]
  } else {
    expect player.dialog() is none and player.headline() == "441 tiles could hide it"
  }
}
