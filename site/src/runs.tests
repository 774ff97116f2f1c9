// The code counts tiles from 0, and the page from 1.
import test_tabs { css, open_blank_tab, wait }
import ./helpers/playing { Player }

with test_tabs

test "a question costs one, and asking it again costs nothing" {
  player = Player.at(:pool, "/?run=7")
  expect player.run_name() == "Run 7 Fish 1, in the pool" and player.figures() == "12 0 0"
  expect player.headline() == "85 tiles could hide it"
  for _ in 0..2 {
    player.click(0)
    wait(1s)
    expect player.news() == "The fish is 3 steps from tile 1."
    expect player.headline() == "56 tiles could hide it" and player.figures() == "11 0 0"
  }

  player.tab.reload()
  expect player.headline() == "56 tiles could hide it" and player.figures() == "11 0 0"
}

test "each catch adds three, and the fish go round the ponds" {
  set_time_limit(120s)
  var player = Player.at(:pool, "/?run=7")
  player.ask(59)
  expect player.figures() == "14 1 1" and player.headline() == "Caught in 1 question"
  player.go_to_pond(:pond, "Next fish")
  expect player.run_name() == "Run 7 Fish 2, in the pond" and player.figures() == "14 1 1"
  player.ask(174)
  expect player.figures() == "16 2 2"
  player.go_to_pond(:marsh, "Next fish")
  player.ask(130)
  expect player.figures() == "18 3 3"
  player.go_to_pond(:lake, "Next fish")
  player.ask(1011)
  expect player.figures() == "20 4 4"
  player.tab.reload()
  player.go_to_pond(:pool, "Next fish")
  player.ask(19)
  expect player.news() == "It was under tile 20."
  expect player.tab.stored(:local, "logbook") is none
}

test "another run's link needs a yes, and a number that's been tried is practice" {
  player = Player.at(:pool, "/?run=7")
  player.click(0)
  player.tab.visit("/?run=8")
  player.tab.click("Keep my run")
  expect player.clues().size == 1 and player.figures() == "11 0 0"
  player.tab.reload()
  expect player.dialog() is none and player.figures() == "11 0 0"

  player.tab.visit("/?run=8")
  player.tab.click("Start run 8")
  expect player.run_name() == "Run 8 Fish 1, in the pool" and player.figures() == "12 0 0"
  player.tab.visit("/?run=7")
  wait(100ms)
  expect player.run_name() == "Run 7 Practice: sets no best" and player.figures() == "12 0 0"
  player.click(59)
  expect player.figures() == "14 1 0"
}

test "the kept run's own link shows it as it stands" {
  Player.at(:pool, "/?run=7").click(0)
  player = Player.at(:pool, "/?run=7")
  expect player.dialog() is none and player.figures() == "11 0 0"
  expect player.run_name() == "Run 7 Fish 1, in the pool" and player.clues().size == 1
}

test "a broken link leaves the run as it was" {
  player = Player.at(:pool, "/?run=7")
  player.click(0)
  before = player.tab.stored(:local, "runs")
  for query in ["run=7.", "run=-1", "run=1000000", "run=8&pond=lake&fish=7", "run", "run=8&fish"] {
    player.tab.visit("/?{query}")
    expect player.tab.is_visible("This link is broken, so its fish wasn't opened.")
    expect player.dialog() is none and player.tab.address() == "/?{query}"
    expect player.figures() == "11 0 0" and player.tab.stored(:local, "runs") == before
  }
}

test "the last run's link opens, whatever else is in the address" {
  player = Player.at(:pool, "/?run=0")
  player.tab.visit("/?run=999999&from=mail")
  wait(100ms)
  player.click(19)
  expect player.run_name() == "Run 999999 Fish 1, in the pool"
  expect player.news() == "It was under tile 20."
}

test "leaving the run and going back lose nothing, and the run outlasts its tab" {
  own = Player.at(:lake, "/?pond=lake&fish=7")
  own.click(0)
  player = Player.at(:pool, "/?run=7", tab: own.tab)
  player.click(0)
  player.tab.click("Leave the run")
  expect player.headline() == "1,008 tiles could hide it" and player.figures() == ""
  player.tab.reload()
  expect player.headline() == "1,008 tiles could hide it"
  player.tab.click("Back to the run")
  expect player.headline() == "56 tiles could hide it" and player.figures() == "11 0 0"
  player.tab.close()

  afresh = Player.at(:pond, "/")
  expect afresh.headline() == "232 tiles could hide it"
  afresh.tab.click("Back to the run")
  expect afresh.headline() == "56 tiles could hide it" and afresh.figures() == "11 0 0"
}

test "a reload stays in the run, though the tab began with a fish's link" {
  button = each("Start a run", "Back to the run")
  _ = Player.at(:pool, "/?run=7")
  player = Player.at(:lake, "/?pond=lake&fish=7")
  player.tab.click(button)
  player.tab.reload()
  expect player.headline() == "85 tiles could hide it" and player.figures() == "12 0 0"
  player.tab.click("Leave the run")
  player.tab.click("Ask tile 1")
  expect player.clues() == ["6 Cool at tile 1 1,008 left"]
}

test "a pond or a fish's link acts on the tab's own hunt, while the run waits" {
  own = Player.at(:lake, "/?pond=lake&fish=7")
  own.click(0)
  player = Player.at(:pool, "/?run=7", tab: own.tab)
  player.click(0)
  player.tab.click("Marsh")
  player.tab.click("Keep looking")
  expect player.headline() == "1,008 tiles could hide it"

  player.tab.click("Back to the run")
  player.tab.visit("/?pond=lake&fish=7")
  expect player.headline() == "1,008 tiles could hide it" and player.figures() == ""

  player.tab.click("Back to the run")
  player.tab.click("Marsh")
  player.tab.click("Hide a new fish")
  expect player.headline() == "441 tiles could hide it" and player.figures() == ""

  // The tab's own hunt now has no clues to lose, whatever the run has.
  player.tab.click("Back to the run")
  player.tab.visit("/?pond=pond&fish=1")
  expect player.headline() == "232 tiles could hide it" and player.dialog() is none
  player.tab.click("Back to the run")
  expect player.headline() == "56 tiles could hide it" and player.figures() == "11 0 0"
}

test "choosing a pond in a run asks just when the tab's own hunt is half done" {
  set_time_limit(120s)
  (own_has_clue, run_has_clue) = (each(true, false), each(false, true))
  var player = Player.at(:lake, "/?pond=lake&fish=7")
  if own_has_clue { player.click(0) }
  player.go_to_pond(:pool, "Today's run")
  if run_has_clue { player.ask(0) }
  expect player.figures() == if run_has_clue { "11 0 0" } else { "12 0 0" }
  player.tab.click("Marsh")
  if own_has_clue {
    expect player.dialog() == "Let this fish go?"
    expect player.headline() == "1,008 tiles could hide it"
    player.tab.click("Keep looking")
    expect player.clues() == ["6 Cool at tile 1 1,008 left"]
  } else {
    expect player.dialog() is none and player.headline() == "441 tiles could hide it"
  }
}

test "a button only replaces a run that has a question after a yes" {
  button = each("New run", "Start a run")
  player = Player.at(:pool, "/?run=7")
  player.click(0)
  before = player.tab.stored(:local, "runs")
  if button == "Start a run" { player.tab.click("Leave the run") }
  player.tab.click(button)
  player.tab.click("Keep my run")
  player.tab.click(button)
  player.tab.press("escape")
  expect player.tab.stored(:local, "runs") == before

  player.tab.click(button)
  player.tab.click("Start a new run")
  second = player.run_name()
  expect player.figures() == "12 0 0" and not second.starts_with("Run 7 ")
  player.tab.click("New run")
  expect player.dialog() is none and player.run_name() != second
}

test "a damaged run isn't shown, and another can be started" {
  tab = open_blank_tab()
  kept =
    `{"number":7,"is_practice":false,"earlier":0,"paid":1,"asked":[85],"free":[],"is_caught":false}`
  tab.store(:local, "runs", `{"kept":` + kept + `,"best":4,"tried":[7]}`)
  player = Player.at(:pond, "/", tab: tab)
  tab.click("Back to the run")
  expect tab.is_visible("The saved run is damaged, so it can't be shown.")
  tab.click("Start a run")
  tab.click("Start a new run")
  expect player.figures() == "12 0 4"
}

test "a run survives being poked at random" {
  set_time_limit(120s)
  player = Player.at(:pool, "/?run=7")
  player.click(0)
  player.tab.set_frame_rate(5)
  player.tab.run_random_steps(40)
}
