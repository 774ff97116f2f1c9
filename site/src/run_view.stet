// How the run stands, and what to do when one of its hunts is over.
import icons { Icon }
import ./challenge
import ./finale
import ./ledger { Ledger, reward }
import ./run_moves
import ./runs
import ./showing
import ./today
import ./wording { route_words }

pub view Purse(ledger: Ledger) {
  <section class="purse" aria-label="Your run">
    <p>
      <b>
        if ledger.number == today.number { "Today's run" } else { "Run" } " {ledger.number}"
      </b>
      if ledger.is_practice {
        <small class="practice">"Practice: sets no best"</small>
      } else {
        <small>"Fish {ledger.earlier + 1}, in the {ledger.puzzle().water.name}"</small>
      }
    </p>
    <dl aria-live="polite" aria-atomic="true">
      <div class="questions"><dt>"Purse"</dt><dd>"{ledger.purse()}"</dd></div>
      <div><dt>"Caught"</dt><dd>"{ledger.caught()}"</dd></div>
      <div><dt>"Best"</dt><dd>"{runs.book.best}"</dd></div>
    </dl>
  </section>
}

pub view TodayButton() {
  <button class="today" on.click={run_moves.open_todays()}>
    <Icon name={icons.calendar_days}/>"Today's run"
  </button>
}

pub view RunActions() {
  <div class="actions">
    if runs.shown is none {
      if runs.book.kept is not none {
        <button on.click={run_moves.resume_or_renew()}>"Back to the run"</button>
      }
      <button on.click={run_moves.open_new()}>"Start a run"</button>
    } else {
      <button on.click={showing.switch_to_own_hunt()}>"Leave the run"</button>
      if runs.shown?.ledger.has_ended() == false {
        <button on.click={run_moves.open_new()}>"New run"</button>
      }
    }
  </div>
}

pub view RunCatch() {
  <section class="catch in-run" aria-label="Your catch">
    <h3>"That adds {reward} to the purse."</h3>
    <p class="route">{route_words(finale.route)}</p>
    <button class="primary" on.click={run_moves.next_fish()}>
      <Icon name={icons.fish}/>"Next fish"
    </button>
  </section>
  <div class="actions">
    <button on.click={finale.swim_again()}><Icon name={icons.route}/>"Swim it again"</button>
  </div>
}

pub view RunEnd(ledger: Ledger) {
  <section class="catch in-run" aria-label="The end of your run">
    <h3>"You caught {ledger.caught()} fish. Your best is {runs.book.best}."</h3>
    <p class="route">{route_words(finale.route)}</p>
    <button class="primary" on.click={run_moves.open_new()}>
      <Icon name={icons.fish}/>"New run"
    </button>
    if ledger.number != today.number { <TodayButton/> }
  </section>
  <div class="actions">
    <button on.click={finale.swim_again()}><Icon name={icons.route}/>"Swim it again"</button>
    <button on.click={challenge.copy_link()}><Icon name={icons.link}/>"Challenge a friend"</button>
  </div>
}
