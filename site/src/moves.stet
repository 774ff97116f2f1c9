// The things that a player can do, whether by pointer, key or button.
import browser
import widgets/dialog
import widgets/toasts
import ./address
import ./aim
import ./finale
import ./game
import ./geometry/dial { Tap }
import ./geometry/tiling { Tiling }
import ./geometry/waters { Water }
import ./puzzle { Puzzle, RunNumber }
import ./rivalry
import ./rules/heron
import ./rules/pond { Tile }
import ./runs { Choice }
import ./sound
import ./surface
import ./viewpoint

pub fn ask(tile: Tile) {
  clue = game.ask(tile) else return
  surface.splash(clue)
  sound.play_answer(clue.steps)
  if game.hunt.is_won() and runs.shown is none { rivalry.record_catch() }
  if game.is_over { finale.celebrate() }
}

// The next question is about this tile, and not whichever one slides under a resting mouse.
fn visit(tile: Tile) {
  aim.point(:nothing)
  viewpoint.visit(tile)
}

pub fn go_to_clue(tile: Tile) {
  is_route = game.is_over and game.fish != tile
  if is_route { finale.swim_from(tile) } else { visit(tile) }
}

pub fn tap(meaning: Tap) {
  match meaning {
    :ask(tile) => ask(tile)
    :visit(tile) => visit(tile)
    :bank => toasts.show("That's the bank. The fish stays in the water.", duration: 3s)
    :rim => return
  }
}

pub fn show_lit_tiles() {
  claim before visit(tile) { Tiling.lookout returned tile }

  visit(game.tiling.lookout(game.lit_tiles))
}

pub fn show_hint() { visit(heron.choice(game.hunt.pond, game.lit_tiles)) }

pub fn new_fish(water: Water) {
  show_own_hunt()
  switch_to(puzzle.fresh(water), "Your clues will go with it.")
}

fn follow_link() {
  // A page that Back restores may still be asking about a hunt that it no longer shows.
  switch_to.stop()
  match address.link() {
    :good(linked) => {
      show_own_hunt()
      game.keep()
      if linked != game.own_puzzle {
        switch_to(linked, "This link is for another fish. Your clues will go with the old one.")
      }
    }
    :run(number) => follow_run_link(number)
    :absent | :broken => return
  }
}

task arrive {
  if address.link() is :absent { renew_run() } else { follow_link() }
}

// Starts again from the save, as a reload would.
pub fn catch_up() {
  leave_pond()
  game.reopen()
  follow_link()
}

// A page that Back restores may find that a later one left the run, or went to it.
pub fn come_back() {
  follow_run()
  follow_link()
}

action switch_to(next: Puzzle, warning: Text) {
  skip if running

  if game.own_hunt.is_half_done() {
    is_sure = await dialog.confirm(
      "Let this fish go?",
      detail: warning,
      accept: "Hide a new fish",
      decline: "Keep looking",
    )
    if not is_sure { return }
  }

  leave_pond()
  game.begin(next)
  address.tidy_after(:new_fish(next))
}

// Brings the page up to date with the kept run, and with whether this tab shows it.
pub fn follow_run() {
  before = runs.shown?.ledger
  if before == runs.wanted { return }

  // If another tab has only asked a question, the view can stay where the player has put it.
  is_same_hunt = before is some(was)
    and runs.wanted is some(now)
    and now.follows(was)
    and now.puzzle() == was.puzzle()
  if not is_same_hunt { leave_pond() }
  runs.reopen()
  if is_same_hunt and game.is_over { finale.celebrate() }
}

pub fn show_own_hunt() {
  runs.choose(false)
  follow_run()
}

fn show_run() {
  runs.choose(true)
  follow_run()
  if runs.shown is none {
    toasts.show("The saved run is damaged, so it can't be shown.")
  }
}

pub fn back_to_run() {
  show_run()
  address.tidy_after(:back_to_run)
  renew_run()
}

// If this tab shows an earlier day's run, today's takes its place.
action renew_run() {
  skip if running

  if runs.shown is not none { _ = await open_run(:renewal, "Start today's run") }
}

pub action new_run() {
  skip if running

  if await open_run(:numbered(puzzle.fresh_run(runs.book.kept?.number)), "Start a new run") {
    address.tidy_after(:run_opened_by_button)
  }
}

pub action todays_run() {
  skip if running

  if await open_run(:todays, "Start today's run") { address.tidy_after(:run_opened_by_button) }
}

pub fn next_in_run() {
  runs.next_fish()
  address.tidy_after(:next_fish_in_run)
}

action follow_run_link(number: RunNumber) {
  skip if running

  if runs.book.kept is not none { show_run() }
  _ = await open_run(:numbered(number), "Start run {number}")
  address.tidy_after(:run_link_answered)
}

// A yes is only for the run that it named. If another tab has started one since, this asks again.
// Returns whether the run was opened.
fn open_run(choice: Choice, yes: Str) -> Bool {
  var saving = runs.open(choice, none)
  while saving is :refused {
    at_stake = runs.book.at_stake() else panic("only a run that's under way is in the way")
    is_sure = await dialog.confirm(
      "Give up run {at_stake}?",
      detail: "The browser keeps one run, so its purse and its clues will go.",
      accept: yes,
      decline: "Keep my run",
    )
    if not is_sure { return false }
    saving = runs.open(choice, at_stake)
  }

  if saving is :saved { show_run() }
  saving is :saved
}

// These all refer to tiles of the old pond.
fn leave_pond() {
  aim.point(:nothing)
  finale.reset()
  surface.reset()
  viewpoint.reset()
}

pub action copy_challenge() {
  skip if running

  (subject, feat, query) = if runs.shown?.ledger is some(ledger) {
    ("run", "{ledger.caught()} fish in this run", "?run={ledger.number}")
  } else {
    count = game.hunt.clues.size.with_noun("question", "questions")
    ("fish", "this fish in {count}", game.current.query())
  }

  link = "{window.location.origin}{window.location.pathname}{query}"
  if await Clipboard.write("I caught {feat}. Can you do better? {link}") {
    toasts.show("Copied a link to this same {subject}.", kind: :success)
  } else {
    toasts.show("This browser wouldn't copy the link, which is {link}", duration: 0s)
  }
}
