// The run that the browser keeps, and whether this tab shows it.
import json
import storage
import widgets/toasts
import ./arrival
import ./calendar { run_for }
import ./ledger { Ledger }
import ./puzzle { RunNumber }
import ./rules/pond { Tile }
import ./run { Run }
import ./runbook { Runbook }
import ./showing
import ./today

const saved_as = "runs"

// This is only for reading. A slot goes on showing a change that it couldn't save, which a reload
// would refund, so `save` does the saving.
live saved = storage.slot(saved_as, Runbook(), on.outside_change: showing.refresh())

live is_chosen =
  storage.slot("shows_run", false, area: :tab, on.outside_change: arrival.back_to_changed_choice())

pub live book = @saved.value

// The accounts of the run that this tab should be showing.
pub live wanted: Ledger? = if @is_chosen.value { @book.kept } else { none }

// This is none while the tab shows its own hunt.
pub var shown = resumed()

// No tab shows a question that hasn't been saved, or misses one that has.
tested claim if @shown is some(run) { run.ledger == @wanted }

fn resumed() -> Run? { Run.resume(try @wanted) }

pub fn reopen() { @shown = resumed() }

pub fn choose(shows_run: Bool) {
  if @is_chosen.value != shows_run { @is_chosen.set(shows_run) }
}

// Today's run has no number until it's opened, since a yes may be given after midnight. A renewal
// only opens it in place of an earlier day's.
pub type Choice = numbered(RunNumber) | todays | renewal

pub type Opening =
  // A new run has been saved in place of the kept one.
  | started
  // The kept run is the one that was chosen, or isn't due for renewal.
  | unchanged
  // This run is under way, and isn't the one that was given up.
  | blocked_by(RunNumber)
  // The browser couldn't tell the date or save the run, and the page has said so.
  | failed

pub fn open(choice: Choice, given_up: RunNumber?) -> Opening {
  date = today.date()
  var draft = start_draft()
  is_allowed = match (choice, date) {
    (:numbered(number), _) => draft.book.open(number, given_up, today: date)
    (:todays, some(day)) => draft.book.open(run_for(day), given_up, today: day)
    (:todays, none) => {
      toasts.show("This browser can't tell what day it is.", kind: :error)
      return :failed
    }
    (:renewal, some(day)) => draft.book.renew(given_up, day)
    (:renewal, none) => return :unchanged
  }

  if not is_allowed {
    return :blocked_by(@book.at_stake() else panic("only a run that's under way is in the way"))
  }

  if draft.book == @book { return :unchanged }
  is_saved = save(draft)
  @saved.read_again()
  if is_saved { :started } else { :failed }
}

// Returns false if nothing was asked. The answer isn't shown until its price has been saved.
pub fn ask(tile: Tile) -> Bool {
  claim if result { record returned true }

  var run = @shown else return false
  seen = copy run.ledger
  if not run.ask(tile) or not record(seen, run.ledger) { return false }

  // In this order, the page is up to date as it hears of the save, and needn't replay the hunt.
  @shown = run
  @saved.read_again()
  true
}

pub fn next_fish() {
  seen = @shown?.ledger else return
  if not seen.is_caught { return }
  var next = copy seen
  next.next_fish()
  if record(seen, next) { @saved.read_again() }
}

// Returns whether the move was saved. If it wasn't, the page has said why.
fn record(seen: Ledger, next: Ledger) -> Bool {
  proved require next.follows(seen)

  var draft = start_draft()
  if draft.book.record(seen, next) { return save(draft) }
  toasts.show("The run has moved on in another tab. Here's how it stands.")
  false
}

// A copy of the book to make a change in, and the saved text that it would replace.
type Draft { book: Runbook, replaced: Text? }

// This starts from what's saved, since a tab that was frozen may not have heard of another's move.
fn start_draft() -> Draft {
  replaced = Storage.get(:local, saved_as)
  @saved.read_again()
  Draft { book: @book, replaced }
}

fn save(draft: Draft) -> Bool {
  if Storage.set_if_unchanged(:local, saved_as, draft.replaced, json.encode(draft.book)) {
    return true
  }

  toasts.show("This browser wouldn't save the run, so nothing has changed.", kind: :error)
  false
}
