// Following a link to a fish or to a run. broken_link.tests has those that give neither.
import test_tabs { wait }
import ./helpers/playing { Player }

with test_tabs

test "a link doesn't take the place of a hunt that's half done, unless the player says so" {
  player = Player(:pool, 9)
  player.click(0)
  player.tab.visit("/?pond=lake&fish=42")
  expect player.clues() == ["2 Hot at tile 1 21 left"]
  player.tab.click("Keep looking")
  player.click(1)
  player.tab.reload()
  expect player.headline() == "4 tiles could hide it"

  player.tab.click("Hide a new fish")
  expect player.headline() == "1,625 tiles could hide it"
  player.tab.reload()
  player.tab.click("Ask tile 1")
  expect player.news() == "The fish is 4 steps from tile 1."
  expect player.tab.address() == "/?pond=lake&fish=42"
}

test "a link opens at once if there's nothing to lose" {
  player = Player(:pool, 9, asked: each([], [0, 9]))
  player.tab.visit("/?pond=lake&fish=42")
  expect player.headline() == "1,625 tiles could hide it"
  player.tab.click("Ask tile 1")
  expect player.news() == "The fish is 4 steps from tile 1."
}

test "another run's link needs a yes, and a number that's been tried is practice" {
  player = Player.at(:pool, "/?run=7")
  player.click(0)
  player.tab.visit("/?run=8")
  player.tab.click("Keep my run")
  expect player.clues().size == 1 and player.figures() == "11 0 0"
  player.tab.reload()
  expect player.dialog() is none and player.figures() == "11 0 0"

  player.tab.visit("/?run=8")
  player.tab.click("Start run 8")
  expect player.run_name() == "Run 8 Fish 1, in the pool" and player.figures() == "12 0 0"
  player.tab.visit("/?run=7")
  wait(100ms)
  expect player.run_name() == "Run 7 Practice: sets no best" and player.figures() == "12 0 0"
  player.click(59)
  expect player.figures() == "14 1 0"
}

test "the kept run's own link shows it as it stands" {
  Player.at(:pool, "/?run=7").click(0)
  player = Player.at(:pool, "/?run=7")
  expect player.dialog() is none and player.figures() == "11 0 0"
  expect player.run_name() == "Run 7 Fish 1, in the pool" and player.clues().size == 1
}

test "the last run's link opens, whatever else is in the address" {
  player = Player.at(:pool, "/?run=0")
  player.tab.visit("/?run=999999&from=mail")
  wait(100ms)
  player.click(19)
  expect player.run_name() == "Run 999999 Fish 1, in the pool"
  expect player.news() == "It was under tile 20."
}

test "a reload stays in the run, though the tab began with a fish's link" {
  button = each("Start a run", "Back to the run")
  _ = Player.at(:pool, "/?run=7")
  player = Player.at(:lake, "/?pond=lake&fish=7")
  player.tab.click(button)
  player.tab.reload()
  expect player.headline() == "85 tiles could hide it" and player.figures() == "12 0 0"
  player.tab.click("Leave the run")
  player.tab.click("Ask tile 1")
  expect player.clues() == ["6 Cool at tile 1 1,008 left"]
}
