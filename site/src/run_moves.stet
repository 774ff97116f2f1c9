// Opens a run, goes back to it, or goes on in it. Giving up one that's under way takes a yes.
import widgets/dialog
import ./address
import ./puzzle { RunNumber }
import ./runs { Choice, Opening }
import ./showing

pub action open_new() {
  skip if running

  await open_by_button(:numbered(puzzle.fresh_run(runs.book.kept?.number)), "Start a new run")
}

pub action open_todays() {
  skip if running

  await open_by_button(:todays, "Start today's run")
}

pub action open_linked(number: RunNumber) {
  skip if running

  // The kept run is shown first, so that it's clear what a yes would give up.
  if runs.book.kept is not none { showing.switch_to_run() }
  _ = await open_and_show(:numbered(number), "Start run {number}")
  address.tidy_after(:run_link_answered)
}

// If this tab shows an earlier day's run, today's takes its place.
pub action renew() {
  skip if running

  if runs.shown is not none { _ = await open_and_show(:renewal, "Start today's run") }
}

// This is "Back to the run".
pub fn resume_or_renew() {
  showing.switch_to_run()
  address.tidy_after(:back_to_run)
  renew()
}

pub fn next_fish() {
  runs.next_fish()
  address.tidy_after(:next_fish_in_run)
}

fn open_by_button(choice: Choice, yes: Str) {
  opening = await open_and_show(choice, yes)
  if opening is :started | :unchanged { address.tidy_after(:run_opened_by_button) }
}

// A yes is only for the run that it named. If another tab has started one since, this asks again.
// So the result is only `:blocked_by` a run that the player has chosen to keep.
fn open_and_show(choice: Choice, yes: Str) -> Opening {
  var opening = runs.open(choice, none)
  while opening is :blocked_by(at_stake) {
    is_sure = await dialog.confirm(
      "Give up run {at_stake}?",
      detail: "The browser keeps one run, so its purse and its clues will go.",
      accept: yes,
      decline: "Keep my run",
    )
    if not is_sure { break }
    opening = runs.open(choice, at_stake)
  }

  if opening is :started | :unchanged { showing.switch_to_run() }
  opening
}
