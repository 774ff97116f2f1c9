// Several tabs share the run, and the browser may not always save it.
import test_tabs { wait }
import ./helpers/playing { Player }
import ./helpers/stand_ins { save_unheard }
import ./ledger { Ledger }
import ./runbook { Runbook }

with test_tabs

test "two tabs show the same run, whichever of them asks" {
  (first, second) = (Player.at(:pool, "/?run=7"), Player.at(:pool, "/?run=7"))
  first.click(0)
  expect second.clues() == ["3 Warm at tile 1 paid 56 left"] and second.figures() == "11 0 0"
  second.click(1)
  for player in [first, second] {
    expect player.clues() == ["3 Warm at tile 1 paid 56 left", "4 Mild at tile 2 paid 29 left"]
    expect player.headline() == "29 tiles could hide it" and player.figures() == "10 0 0"
  }
}

test "another tab's question leaves the view alone, and its catch and next fish are followed" {
  (first, second) = (Player.at(:pool, "/?run=7"), Player.at(:pool, "/?run=7"))
  second.tab.set_reduced_motion(true)
  second.tab.press("right")
  wait(100ms)
  first.click(0)
  expect second.middle() == 1
  first.ask(59)
  wait(100ms)
  expect second.middle() == 59 and second.figures() == "13 1 1"
  first.tab.click("Next fish")
  expect second.headline() == "232 tiles could hide it" and second.middle() == 0
}

test "a tab that shows its own hunt isn't disturbed by the run" {
  own = Player(:pool, 9)
  own.click(0)
  Player.at(:pool, "/?run=7").click(1)
  expect own.clues() == ["2 Hot at tile 1 21 left"] and own.tab.is_visible("Back to the run")
}

test "a reload shows the run that another tab has started, and doesn't bring back its link's" {
  (first, second) = (Player.at(:pool, "/?run=7"), Player.at(:pool, "/?run=8"))
  first.tab.reload()
  expect [first, second].all(player => player.run_name().starts_with("Run 8 "))
}

// Another tab starts this run and asks one tile.
fn ask_unheard(player: Player, number: Int, tile: Int) {
  var book = Runbook(), next = Ledger(number, false)
  next.enter(tile, false, false)
  expect book.open(number, none) and book.record(Ledger(number, false), next)
  save_unheard(player, book)
}

test "a tab that has fallen behind catches up, and asks nothing at a price that's out of date" {
  player = Player.at(:pool, "/?run=7")
  player.hover(29)
  ask_unheard(player, 7, 0)
  expect player.tab.is_visible("Ask tile 30 free")
  player.click(29)
  expect player.tab.is_visible("The run has moved on in another tab. Here's how it stands.")
  expect player.clues() == ["3 Warm at tile 1 paid 56 left"] and player.figures() == "11 0 0"
  expect player.tab.is_visible("Ask tile 30 costs 1")
}

test "a tab that has fallen behind still needs a yes to replace the run" {
  player = Player.at(:pool, "/?run=7")
  ask_unheard(player, 7, 0)
  player.tab.click("New run")
  player.tab.click("Keep my run")
  expect player.clues().size == 1 and player.figures() == "11 0 0"
}

test "a yes doesn't give up a run that was started while it was being asked for" {
  player = Player.at(:pool, "/?run=7")
  player.click(0)
  player.tab.visit("/?run=8")
  ask_unheard(player, 9, 0)
  expect player.dialog() == "Give up run 7?"
  player.tab.click("Start run 8")
  expect player.dialog() == "Give up run 9?"
  player.tab.click("Keep my run")
  expect player.run_name().starts_with("Run 9 ") and player.figures() == "11 0 0"
}

test "a yes is for the run that it named, even once the tab has heard of another" {
  set_time_limit(120s)
  first = Player.at(:pool, "/?run=7")
  first.click(0)
  first.tab.visit("/?run=8")
  second = Player.at(:pool, "/?run=9")
  second.tab.click("Start run 9")
  second.click(0)
  expect first.dialog() == "Give up run 7?" and first.run_name().starts_with("Run 9 ")
  first.tab.click("Start run 8")
  expect first.dialog() == "Give up run 9?"
  first.tab.click("Keep my run")
  expect first.run_name().starts_with("Run 9 ") and first.figures() == "11 0 0"
  expect first.clues() == ["2 Hot at tile 1 paid 21 left"]
}

test "a yes in two tabs starts a run once" {
  first = Player.at(:pool, "/?run=7")
  first.click(0)
  first.tab.visit("/?run=8")
  second = Player.at(:pool, "/?run=8")
  first.tab.click("Start run 8")
  first.click(0)
  second.tab.click("Start run 8")
  expect second.run_name() == "Run 8 Fish 1, in the pool" and second.figures() == "11 0 0"
}

const unsaved_notice = "This browser wouldn't save the run, so nothing has changed."

test "a question that can't be saved isn't answered, so a reload has nothing to refund" {
  player = Player.at(:pool, "/?run=7")
  player.click(0)
  player.tab.set_storage_full(true)
  player.click(1)
  expect player.tab.is_visible(unsaved_notice)
  expect player.clues().size == 1 and player.figures() == "11 0 0"

  player.tab.set_storage_full(false)
  player.click(2)
  player.tab.reload()
  expect player.clues().size == 2 and player.figures() == "10 0 0"
}

test "a first run that can't be saved isn't started, and can be once there's room" {
  player = Player.at(:pool, "/?pond=pool&fish=7")
  player.tab.set_storage_full(true)
  player.tab.click("Start a run")
  expect player.tab.is_visible(unsaved_notice) and player.figures() == ""
  player.tab.set_storage_full(false)
  is_started_elsewhere = each(false, true)
  if is_started_elsewhere { Player.at(:pool, "/?run=7").click(0) }
  player.tab.click(if is_started_elsewhere { "Back to the run" } else { "Start a run" })
  player.click(1)
  player.tab.reload()
  expect player.clues().size == 1 + Int(is_started_elsewhere)
}
