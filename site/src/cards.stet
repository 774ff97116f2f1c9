// The cards that end a hunt, which say how it went and what to do next. app.stet's claims go by
// view, so a button that hides a fish or opens a run stays in its own card, and out of `Card`.
import icons { Icon }
import ./challenge
import ./finale
import ./game
import ./ledger { Ledger, reward }
import ./new_fish
import ./panel { Pad }
import ./rivalry
import ./rules/hunt { Clue }
import ./run_moves
import ./run_view { TodayButton }
import ./runs
import ./today
import ./wording { route_words, verdict_words }

// This is only for a hunt that's over.
pub view Ending() {
  match runs.shown?.ledger {
    none => <CatchView/>
    some(ledger) => if ledger.is_caught { <RunCatch/> } else { <RunEnd ledger={ledger}/> }
  }
}

view CatchView() {
  <Card aria-label="Your catch" offers_challenge={true}>
    view summary() {
      <h3>{verdict_words(rivalry.latest)}</h3>
      <dl>
        <Answers who="You" clues={game.hunt.clues}/>
        <Answers who="Heron" clues={rivalry.heron_clues}/>
      </dl>
    }
    <button class="primary" on.click={new_fish.hide_in(game.water)}>
      <Icon name={icons.fish}/>"Next fish"
    </button>
  </Card>
}

view RunCatch() {
  <Card class="in-run" aria-label="Your catch" offers_challenge={false}>
    view summary() { <h3>"That adds {reward} to the purse."</h3> }
    <button class="primary" on.click={run_moves.next_fish()}>
      <Icon name={icons.fish}/>"Next fish"
    </button>
  </Card>
}

view RunEnd(ledger: Ledger) {
  <Card class="in-run" aria-label="The end of your run" offers_challenge={true}>
    view summary() {
      <h3>"You caught {ledger.caught()} fish. Your best is {runs.book.best}."</h3>
    }
    <button class="primary" on.click={run_moves.open_new()}>
      <Icon name={icons.fish}/>"New run"
    </button>
    if ledger.number != today.number { <TodayButton/> }
  </Card>
}

// The children are the ways to go on.
view Card(summary: view(), offers_challenge: Bool, children: view(), ...section) {
  <section class="catch" ...>
    summary()
    <p class="route">{route_words(finale.route)}</p>
    children()
  </section>
  <div class="actions">
    <button on.click={finale.swim_again()}><Icon name={icons.route}/>"Swim it again"</button>
    if offers_challenge {
      <button on.click={challenge.copy_link()}>
        <Icon name={icons.link}/>"Challenge a friend"
      </button>
    }
  </div>
}

view Answers(who: Str, clues: List<Clue>) {
  <dt>{who}</dt>
  <dd>
    for clue in clues { <Pad steps={clue.steps}/> }
  </dd>
}
