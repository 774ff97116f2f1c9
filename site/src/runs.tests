// Playing a run on the page: its purse, leaving it and going back, and replacing it.
import test_tabs { open_blank_tab, wait }
import ./helpers/playing { Player }

with test_tabs

test "a question costs one, and asking it again costs nothing" {
  player = Player.at(:pool, "/?run=7")
  expect player.run_name() == "Run 7 Fish 1, in the pool" and player.figures() == "12 0 0"
  expect player.headline() == "85 tiles could hide it"
  for _ in 0..2 {
    player.click(0)
    wait(1s)
    expect player.news() == "The fish is 3 steps from tile 1."
    expect player.headline() == "56 tiles could hide it" and player.figures() == "11 0 0"
  }

  player.tab.reload()
  expect player.headline() == "56 tiles could hide it" and player.figures() == "11 0 0"
}

test "each catch adds three, and the fish go round the ponds" {
  set_time_limit(120s)
  var player = Player.at(:pool, "/?run=7")
  player.ask(59)
  expect player.figures() == "14 1 1" and player.headline() == "Caught in 1 question"
  player.go_to_pond(:pond, "Next fish")
  expect player.run_name() == "Run 7 Fish 2, in the pond" and player.figures() == "14 1 1"
  player.ask(174)
  expect player.figures() == "16 2 2"
  player.go_to_pond(:marsh, "Next fish")
  player.ask(130)
  expect player.figures() == "18 3 3"
  player.go_to_pond(:lake, "Next fish")
  player.ask(1011)
  expect player.figures() == "20 4 4"
  player.tab.reload()
  player.go_to_pond(:pool, "Next fish")
  player.ask(19)
  expect player.news() == "It was under tile 20."
  expect player.tab.stored(:local, "logbook") is none
}

test "leaving the run and going back lose nothing, and the run outlasts its tab" {
  own = Player.at(:lake, "/?pond=lake&fish=7")
  own.click(0)
  player = Player.at(:pool, "/?run=7", tab: own.tab)
  player.click(0)
  player.tab.click("Leave the run")
  expect player.headline() == "1,008 tiles could hide it" and player.figures() == ""
  player.tab.reload()
  expect player.headline() == "1,008 tiles could hide it"
  player.tab.click("Back to the run")
  expect player.headline() == "56 tiles could hide it" and player.figures() == "11 0 0"
  player.tab.close()

  afresh = Player.at(:pond, "/")
  expect afresh.headline() == "232 tiles could hide it"
  afresh.tab.click("Back to the run")
  expect afresh.headline() == "56 tiles could hide it" and afresh.figures() == "11 0 0"
}

test "a button only replaces a run that has a question after a yes" {
  button = each("New run", "Start a run")
  player = Player.at(:pool, "/?run=7")
  player.click(0)
  before = player.tab.stored(:local, "runs")
  if button == "Start a run" { player.tab.click("Leave the run") }
  player.tab.click(button)
  player.tab.click("Keep my run")
  player.tab.click(button)
  player.tab.press("escape")
  expect player.tab.stored(:local, "runs") == before

  player.tab.click(button)
  player.tab.click("Start a new run")
  second = player.run_name()
  expect player.figures() == "12 0 0" and not second.starts_with("Run 7 ")
  player.tab.click("New run")
  expect player.dialog() is none and player.run_name() != second
}

test "a damaged run isn't shown, and another can be started" {
  tab = open_blank_tab()
  kept =
    `{"number":7,"is_practice":false,"earlier":0,"paid":1,"asked":[85],"free":[],"is_caught":false}`
  tab.store(:local, "runs", `{"kept":` + kept + `,"best":4,"tried":[7]}`)
  player = Player.at(:pond, "/", tab: tab)
  tab.click("Back to the run")
  expect tab.is_visible("The saved run is damaged, so it can't be shown.")
  tab.click("Start a run")
  tab.click("Start a new run")
  expect player.figures() == "12 0 4"
}

test "a run survives being poked at random" {
  set_time_limit(120s)
  player = Player.at(:pool, "/?run=7")
  player.click(0)
  player.tab.set_frame_rate(5)
  player.tab.run_random_steps(40)
}
