// The run that the browser keeps, and whether this tab shows it.
import storage
import widgets/toasts
import ./ledger { Ledger }
import ./moves
import ./puzzle { RunNumber }
import ./rules/pond { Tile }
import ./run { Run }
import ./runbook { Runbook }

live saved =
  storage.slot("runs", Runbook(), shows_notice: false, on.outside_change: moves.follow_run())

live is_chosen = storage.slot("shows_run", false, area: :tab, on.outside_change: moves.come_back())

pub live book = @saved.value

// The accounts of the run that this tab should be showing.
pub live wanted: Ledger? = if @is_chosen.value { @book.kept } else { none }

// This is none while the tab shows its own hunt.
pub var shown = resumed()

// No tab shows a question that hasn't been saved, or misses one that has.
tested claim if @shown is some(run) { run.ledger == @wanted }

fn resumed() -> Run? { Run.resume(try @wanted) }

pub fn reopen() { @shown = resumed() }

pub fn choose(shows_run: Bool) {
  if @is_chosen.value != shows_run { @is_chosen.set(shows_run) }
}

pub type Saving = saved | refused | failed

// It's refused if another run is under way, and isn't the one that was given up.
pub fn open(number: RunNumber, given_up: RunNumber?) -> Saving {
  before = latest()
  settle(before, @saved.change(it => it.open(number, given_up)))
}

// Returns false if nothing was asked. The answer isn't shown until its price has been saved.
pub fn ask(tile: Tile) -> Bool {
  var run = @shown else return false
  seen = copy run.ledger
  if not run.ask(tile) or not record(seen, run.ledger) { return false }
  @shown = run
  true
}

pub fn next_fish() {
  seen = @shown?.ledger else return
  if not seen.is_caught { return }
  var next = copy seen
  next.next_fish()
  _ = record(seen, next)
}

fn record(seen: Ledger, next: Ledger) -> Bool {
  proved require next.follows(seen)

  before = latest()
  saving = settle(before, @saved.change(it => it.record(seen, next)))
  if saving is :refused {
    toasts.show("The run has moved on in another tab. Here's how it stands.")
  }

  saving is :saved
}

// A tab that was frozen may not have heard of another's move yet.
fn latest() -> Runbook {
  @saved.read_again()
  @book
}

// A slot goes on holding what it couldn't save. A reload would refund that, so it's taken back.
fn settle(before: Runbook, is_accepted: Bool) -> Saving {
  if not is_accepted { return :refused }
  if not @saved.has_failed { return :saved }
  @saved.change(it => it = copy before)
  toasts.show("This browser wouldn't save the run, so nothing has changed.", kind: :error)
  :failed
}
