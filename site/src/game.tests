// Saving the tab's own hunt.
import test_tabs { css, open_blank_tab, wait }
import ./helpers/playing { Player }

with test_tabs

test "a reload keeps the fish and the clues" {
  player = Player(:pool, 9)
  player.click(0)
  player.click(1)
  player.tab.reload()
  wait(100ms)
  expect player.clues() == ["2 Hot at tile 1 21 left", "1 Scalding at tile 2 4 left"]
  expect player.lit_tiles(29) == [8, 9, 10, 11]
  player.click(9)
  player.tab.reload()
  expect player.headline() == "Caught in 3 questions"
  expect player.route_words() == "The gold route is a shortest one from tile 1: 2 steps."
}

test "a damaged save still gives a game" {
  tab = open_blank_tab()
  tab.store(:tab, "hunt", `{"puzzle":{"water":"pool","number":1},"asked":[-1,0,0,5000]}`)
  tab.visit("/")
  expect tab.count(css(".clue")) == 1
}

test "clues that couldn't be saved outlast news from another tab" {
  player = Player(:pool, 9, asked: [0])
  player.tab.set_storage_full(true)
  player.click(1)
  player.tab.store(:local, "muted", "true")
  player.tab.fire_event(css("main"), "storage")
  wait(100ms)
  expect player.clues() == ["2 Hot at tile 1 21 left", "1 Scalding at tile 2 4 left"]
}
