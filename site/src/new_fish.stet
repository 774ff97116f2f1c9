// Shows the tab's own hunt and hides a new fish there, which takes a yes if it's half done.
import widgets/dialog
import ./address
import ./game
import ./geometry/waters { Water }
import ./puzzle { Puzzle }
import ./showing

pub fn hide_in(water: Water) {
  showing.switch_to_own_hunt()
  replace_hunt(puzzle.fresh(water), "Your clues will go with it.")
}

pub fn hide_linked(linked: Puzzle) {
  showing.switch_to_own_hunt()
  game.keep()
  if linked != game.own_puzzle {
    replace_hunt(linked, "This link is for another fish. Your clues will go with the old one.")
  }
}

// Closes "Let this fish go?" unanswered, if it's open.
pub fn drop_question() { replace_hunt.stop() }

action replace_hunt(next: Puzzle, warning: Text) {
  skip if running

  if game.own_hunt.is_half_done() {
    is_sure = await dialog.confirm(
      "Let this fish go?",
      detail: warning,
      accept: "Hide a new fish",
      decline: "Keep looking",
    )
    if not is_sure { return }
  }

  showing.leave_pond()
  game.begin(next)
  address.tidy_after(:new_fish(next))
}
