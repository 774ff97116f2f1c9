// A page that Back brings out of the browser's cache, after later pages have played on.
import test_tabs { css }
import ./helpers/playing { Player }
import ./helpers/stand_ins { come_back }

with test_tabs

test "a page that Back restores has the clues that were found since it was left" {
  player = Player(:pool, 9)
  player.click(0)
  come_back(player, "hunt", `{"puzzle":{"water":"pool","number":37},"asked":[0,1,11]}`)
  player.click(8)
  player.tab.reload()
  expect player.clues() == [
    "2 Hot at tile 1 21 left",
    "1 Scalding at tile 2 4 left",
    "2 Hot at tile 12 2 left",
    "1 Scalding at tile 9 1 left",
  ]
}

test "a page that Back restores keeps a later hunt, even one in a smaller pond" {
  var player = Player(:lake, 700, asked: [701, 700])
  player.go_to_clue(0, 701)
  come_back(player, "hunt", `{"puzzle":{"water":"pool","number":37},"asked":[0]}`)
  player.tab.click("Keep looking")
  expect player.clues() == ["2 Hot at tile 1 21 left"] and player.middle() == 0
  player.tab.press("right")
  player.tab.press("a")
  player.tab.press("n")
  player.tab.press("n")
  player.tab.press("a")
  expect player.route_words() == "The gold route is a shortest one from tile 1: 2 steps."
}

test "a page that Back restores drops a question that was about the hunt as it was left" {
  set_time_limit(120s)
  (save, headline) = each(
    (`{"puzzle":{"water":"lake","number":7},"asked":[0]}`, "1,008 tiles could hide it"),
    (`{"puzzle":{"water":"pool","number":7},"asked":[0,1]}`, "29 tiles could hide it"),
  )
  player = Player.at(:pool, "/?pond=pool&fish=7")
  player.click(0)
  player.tab.visit("/")
  player.tab.click("Marsh")
  expect player.dialog() == "Let this fish go?"
  come_back(player, "hunt", save)
  expect player.dialog() is none and player.headline() == headline
}

test "a page that Back restores asks afresh if its link would replace the later hunt" {
  player = Player.at(:pool, "/?pond=pool&fish=7")
  player.click(0)
  player.tab.click("Marsh")
  come_back(player, "hunt", `{"puzzle":{"water":"lake","number":7},"asked":[0]}`)
  expect player.tab.has_text(css("dialog"), "This link is for another fish.")
  player.tab.click("Hide a new fish")
  expect player.headline() == "85 tiles could hide it" and player.dialog() is none
}

test "a page that Back restores shows whichever a later page chose, unless its link says" {
  player = Player.at(:pool, "/?run=7")
  come_back(player, "shows_run", "false")
  expect player.figures() == "" and player.headline() == "232 tiles could hide it"

  player.tab.visit("/?pond=lake&fish=7")
  come_back(player, "shows_run", "true")
  expect player.figures() == "" and player.headline() == "1,625 tiles could hide it"
}
