// How a finished hunt went, and what to do next.
import icons { Icon }
import ./finale
import ./game
import ./moves
import ./panel { Pad }
import ./rivalry
import ./rules/hunt { Clue }
import ./wording { route_words, verdict_words }

pub view CatchView() {
  <section class="catch" aria-label="Your catch">
    <h3>{verdict_words(rivalry.latest)}</h3>
    <dl>
      <Answers who="You" clues={game.hunt.clues}/>
      <Answers who="Heron" clues={rivalry.heron_clues}/>
    </dl>
    <p class="route">{route_words(finale.route)}</p>
    <button class="primary" on.click={moves.new_fish(game.water)}>
      <Icon name={icons.fish}/>"Next fish"
    </button>
  </section>
  <div class="actions">
    <button on.click={finale.swim_again()}><Icon name={icons.route}/>"Swim it again"</button>
    <button on.click={moves.copy_challenge()}><Icon name={icons.link}/>"Challenge a friend"</button>
  </div>
}

view Answers(who: Str, clues: List<Clue>) {
  <dt>{who}</dt>
  <dd>
    for clue in clues { <Pad steps={clue.steps}/> }
  </dd>
}
