// The run that the browser keeps, and whether this tab shows it.
import json
import storage
import widgets/toasts
import ./arrival
import ./calendar { run_for }
import ./ledger { Ledger }
import ./puzzle { RunNumber }
import ./rules/pond { Tile }
import ./run { Run }
import ./runbook { Runbook }
import ./showing
import ./today

const saved_as = "runs"

// This is only for reading. A slot goes on showing a change that it couldn't save, which a reload
// would refund, so `change` does the saving.
live saved = storage.slot(saved_as, Runbook(), on.outside_change: showing.refresh())

live is_chosen =
  storage.slot("shows_run", false, area: :tab, on.outside_change: arrival.back_to_changed_choice())

pub live book = @saved.value

// The accounts of the run that this tab should be showing.
pub live wanted: Ledger? = if @is_chosen.value { @book.kept } else { none }

// This is none while the tab shows its own hunt.
pub var shown = resumed()

// No tab shows a question that hasn't been saved, or misses one that has.
tested claim if @shown is some(run) { run.ledger == @wanted }

fn resumed() -> Run? { Run.resume(try @wanted) }

pub fn reopen() { @shown = resumed() }

pub fn choose(shows_run: Bool) {
  if @is_chosen.value != shows_run { @is_chosen.set(shows_run) }
}

pub type Saving = saved | refused | failed

// Today's run has no number until it's opened, since a yes may be given after midnight. A renewal
// only opens it in place of an earlier day's.
pub type Choice = numbered(RunNumber) | todays | renewal

// It's refused if another run is under way, and isn't the one that was given up.
pub fn open(choice: Choice, given_up: RunNumber?) -> Saving {
  date = today.date()
  saving = match (choice, date) {
    (:numbered(number), _) => change((edit latest) => latest.open(number, given_up, today: date))
    (:todays, some(day)) => change((edit latest) => latest.open(run_for(day), given_up, today: day))
    (:todays, none) => {
      toasts.show("This browser can't tell what day it is.", kind: :error)
      Saving.failed
    }
    (:renewal, some(day)) => change((edit latest) => latest.renew(given_up, day))
    (:renewal, none) => Saving.saved
  }

  @saved.read_again()
  saving
}

// Returns false if nothing was asked. The answer isn't shown until its price has been saved.
pub fn ask(tile: Tile) -> Bool {
  claim if result { record returned true }

  var run = @shown else return false
  seen = copy run.ledger
  if not run.ask(tile) or not record(seen, run.ledger) { return false }

  // In this order, the page is up to date as it hears of the save, and needn't replay the hunt.
  @shown = run
  @saved.read_again()
  true
}

pub fn next_fish() {
  seen = @shown?.ledger else return
  if not seen.is_caught { return }
  var next = copy seen
  next.next_fish()
  if record(seen, next) { @saved.read_again() }
}

fn record(seen: Ledger, next: Ledger) -> Bool {
  proved require next.follows(seen)

  saving = change((edit latest) => latest.record(seen, next))
  if saving is :refused {
    toasts.show("The run has moved on in another tab. Here's how it stands.")
  }

  saving is :saved
}

// This starts from what's saved, since a tab that was frozen may not have heard of another's move.
fn change(make_change: fn(edit Runbook) -> Bool) -> Saving {
  text = Storage.get(:local, saved_as)
  @saved.read_again()
  var changed = copy @book
  if not make_change(edit changed) { return :refused }
  if changed == @book or Storage.set_if_unchanged(:local, saved_as, text, json.encode(changed)) {
    return :saved
  }

  toasts.show("This browser wouldn't save the run, so nothing has changed.", kind: :error)
  :failed
}
