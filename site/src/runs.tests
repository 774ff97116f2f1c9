// The code counts tiles from 0, and the page from 1.
import test_tabs { css, open_blank_tab, wait }
import ./playing { Player }

with test_tabs

test "a question costs one, and asking it again costs nothing" {
  player = Player.in_run(7)
  expect player.run_name() == "Run 7 Fish 1, in the pool" and player.figures() == "12 0 0"
  expect player.headline() == "85 tiles could hide it"
  for _ in 0..2 {
    player.click(0)
    wait(1s)
    expect player.news() == "The fish is 3 steps from tile 1."
    expect player.headline() == "56 tiles could hide it" and player.figures() == "11 0 0"
  }

  player.tab.reload()
  expect player.headline() == "56 tiles could hide it" and player.figures() == "11 0 0"
}

test "each catch adds three, and the fish go round the ponds" {
  set_time_limit(120s)
  var player = Player.in_run(7)
  player.ask(59)
  expect player.figures() == "14 1 1" and player.headline() == "Caught in 1 question"
  player.next_fish(:pond)
  expect player.run_name() == "Run 7 Fish 2, in the pond" and player.figures() == "14 1 1"
  player.ask(174)
  expect player.figures() == "16 2 2"
  player.next_fish(:marsh)
  player.ask(130)
  expect player.figures() == "18 3 3"
  player.next_fish(:lake)
  player.ask(1011)
  expect player.figures() == "20 4 4"
  player.tab.reload()
  player.next_fish(:pool)
  player.ask(19)
  expect player.news() == "It was under tile 20."
  expect player.tab.stored(:local, "logbook") is none
}

test "another run's link needs a yes, and a number that's been tried is practice" {
  player = Player.in_run(7)
  player.click(0)
  player.tab.visit("/?run=8")
  player.tab.click("Keep my run")
  expect player.clues().size == 1 and player.figures() == "11 0 0"
  player.tab.reload()
  expect player.tab.count(css("dialog")) == 0 and player.figures() == "11 0 0"

  player.tab.visit("/?run=8")
  player.tab.click("Start run 8")
  expect player.run_name() == "Run 8 Fish 1, in the pool" and player.figures() == "12 0 0"
  player.tab.visit("/?run=7")
  wait(100ms)
  expect player.run_name() == "Run 7 Practice: sets no best" and player.figures() == "12 0 0"
  player.click(59)
  expect player.figures() == "14 1 0"
}

test "the kept run's own link shows it as it stands" {
  Player.in_run(7).click(0)
  player = Player.in_run(7)
  expect player.tab.count(css("dialog")) == 0 and player.figures() == "11 0 0"
  expect player.run_name() == "Run 7 Fish 1, in the pool" and player.clues().size == 1
}

test "a broken link leaves the run as it was" {
  player = Player.in_run(7)
  player.click(0)
  before = player.tab.stored(:local, "runs")
  for query in ["run=7.", "run=-1", "run=1000000", "run=8&pond=lake&fish=7", "run", "run=8&fish"] {
    player.tab.visit("/?{query}")
    expect player.tab.is_visible("This link is broken, so its fish wasn't opened.")
    expect player.tab.count(css("dialog")) == 0 and player.tab.address() == "/?{query}"
    expect player.figures() == "11 0 0" and player.tab.stored(:local, "runs") == before
  }
}

test "the last run's link opens, whatever else is in the address" {
  player = Player.in_run(0)
  player.tab.visit("/?run=999999&from=mail")
  wait(100ms)
  player.click(19)
  expect player.run_name() == "Run 999999 Fish 1, in the pool"
  expect player.news() == "It was under tile 20."
}
