// How a finished hunt went, and what to do next.
import icons { Icon }
import ./challenge
import ./finale
import ./game
import ./new_fish
import ./panel { Pad }
import ./rivalry
import ./rules/hunt { Clue }
import ./wording { route_words, verdict_words }

pub view CatchView() {
  <section class="catch" aria-label="Your catch">
    <h3>{verdict_words(rivalry.latest)}</h3>
    <dl>
      <Answers who="You" clues={game.hunt.clues}/>
      <Answers who="Heron" clues={rivalry.heron_clues}/>
    </dl>
    <p class="route">{route_words(finale.route)}</p>
    <button class="primary" on.click={new_fish.hide_in(game.water)}>
      <Icon name={icons.fish}/>"Next fish"
    </button>
  </section>
  <div class="actions">
    <button on.click={finale.swim_again()}><Icon name={icons.route}/>"Swim it again"</button>
    <button on.click={challenge.copy_link()}><Icon name={icons.link}/>"Challenge a friend"</button>
  </div>
}

view Answers(who: Str, clues: List<Clue>) {
  <dt>{who}</dt>
  <dd>
    for clue in clues { <Pad steps={clue.steps}/> }
  </dd>
}
