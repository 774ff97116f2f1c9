// How the run stands, and the buttons that lead into it and out of it.
import icons { Icon }
import ./ledger { Ledger }
import ./run_moves
import ./runs
import ./showing
import ./today

// The way to today's run takes the purse's place while the tab shows its own hunt.
pub view RunBanner() {
  if runs.shown is some(run) { <Purse ledger={run.ledger}/> } else { <TodayButton/> }
}

view Purse(ledger: Ledger) {
  <section class="purse" aria-label="Your run">
    <p>
      <b>
        if ledger.number == today.number { "Today's run" } else { "Run" } " {ledger.number}"
      </b>
      if ledger.is_practice {
        <small class="practice">"Practice: sets no best"</small>
      } else {
        <small>"Fish {ledger.earlier + 1}, in the {ledger.puzzle().water.name}"</small>
      }
    </p>
    <dl aria-live="polite" aria-atomic="true">
      <div class="questions"><dt>"Purse"</dt><dd>"{ledger.purse()}"</dd></div>
      <div><dt>"Caught"</dt><dd>"{ledger.caught()}"</dd></div>
      <div><dt>"Best"</dt><dd>"{runs.book.best}"</dd></div>
    </dl>
  </section>
}

pub view TodayButton() {
  <button class="today" on.click={run_moves.open_todays()}>
    <Icon name={icons.calendar_days}/>"Today's run"
  </button>
}

pub view RunActions() {
  <div class="actions">
    if runs.shown is none {
      if runs.book.kept is not none {
        <button on.click={run_moves.resume_or_renew()}>"Back to the run"</button>
      }
      <button on.click={run_moves.open_new()}>"Start a run"</button>
    } else {
      <button on.click={showing.switch_to_own_hunt()}>"Leave the run"</button>
      if runs.shown?.ledger.has_ended() == false {
        <button on.click={run_moves.open_new()}>"New run"</button>
      }
    }
  </div>
}
