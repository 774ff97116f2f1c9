// Changes which hunt the tab shows, its own or the run's. Nothing here hides a fish or opens a run.
import widgets/toasts
import ./aim
import ./finale
import ./game
import ./runs
import ./surface
import ./viewpoint

pub fn switch_to_own_hunt() {
  runs.choose(false)
  refresh()
}

pub fn switch_to_run() {
  runs.choose(true)
  refresh()
  if runs.shown is none {
    toasts.show("The saved run is damaged, so it can't be shown.")
  }
}

// Brings the page up to date with the kept run, and with whether this tab has chosen to show it.
pub fn refresh() {
  before = runs.shown?.ledger
  if before == runs.wanted { return }

  // If another tab has only asked a question, the view can stay where the player has put it.
  is_same_hunt = before is some(was)
    and runs.wanted is some(now)
    and now.follows(was)
    and now.puzzle() == was.puzzle()
  if not is_same_hunt { leave_pond() }
  runs.reopen()
  if is_same_hunt and game.is_over { finale.celebrate() }
}

// This comes before any other hunt is shown, since these all refer to tiles of the old pond.
pub fn leave_pond() {
  aim.point(:nothing)
  finale.reset()
  surface.reset()
  viewpoint.reset()
}
