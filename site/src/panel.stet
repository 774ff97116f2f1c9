// How the hunt stands, the answers so far, and the score.
import icons { Icon }
import ./aim
import ./game
import ./heat { heat_of }
import ./moves
import ./rivalry
import ./rules/hunt { Clue }
import ./runs
import ./wording { in_steps, name_of, news, score_words }

pub view Standing() {
  live count = game.lit_tiles.size

  <section class="standing" role="status">
    <h2>
      if game.hunt.is_won() {
        "Caught in " <b class="gold">{game.hunt.clues.size.with_noun("question", "questions")}</b>
      } else if game.is_over {
        "The fish " <b class="gold">"got away"</b>
      } else if @count == 1 {
        <b>"1 tile"</b> " is left. Go and ask it!"
      } else {
        <b>"{@count.with_commas()} tiles"</b> " could hide it"
      }
    </h2>
    <p>{news(game.hunt, runs.shown?.escaped_from())}</p>
  </section>
}

pub view Actions() {
  <div class="actions">
    <button on.click={moves.show_lit_tiles()}>
      <Icon name={icons.locate_fixed}/>"Show lit tiles"
    </button>
    <button on.click={moves.show_hint()}><Icon name={icons.bird}/>"Heron's hint"</button>
  </div>
}

pub view Tips() {
  <ul class="tips">
    <li>
      <Icon name={icons.move}/>
      "Drag the water. The tiles at the rim are as large as any, and only look small."
    </li>
    <li><Icon name={icons.sparkles}/>"A tile stays lit while it agrees with every answer."</li>
    <li><Icon name={icons.split}/>"Ask where the pale routes branch into many lengths."</li>
  </ul>
}

pub view Clues() {
  <ol class="clues" aria-label="Your questions" follow={game.hunt.clues.size}>
    for clue in game.hunt.clues { <li><ClueRow clue={clue}/></li> }
  </ol>
}

view ClueRow(clue: Clue) {
  // Only a run's questions have a price.
  live price = runs.shown.map(run => if run.ledger.free.has(clue.tile) { "free" } else { "paid" })
  live spoken_price = @price.map(word => ", {word}") else ""

  <button
    class="plain clue"
    aria-label="Go to {name_of(clue.tile)}, which said {in_steps(clue.steps)}{@spoken_price}"
    on.click={moves.go_to_clue(clue.tile)}
    on.pointerenter={aim.point(:clue(clue.tile))}
    on.pointerleave={aim.point(:nothing)}
  >
    <Pad steps={clue.steps}/>
    <span>
      "{heat_of(clue.steps).word} " <small>"at {name_of(clue.tile)}"</small>
      if @price is some(word) {
        " " <small class="price" class.free={word == "free"}>{word}</small>
      }
    </span>
    <small>"{clue.left.with_commas()} left"</small>
  </button>
}

// A run's fish don't count against the heron.
pub view Score() {
  if runs.shown is none {
    <p class="score">{score_words(rivalry.book, game.water)}</p>
  }
}

pub view Pad(steps: Int) {
  <b class="pad" style.background-color="{heat_of(steps).color}">"{steps}"</b>
}
