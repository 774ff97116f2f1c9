// A chart of the answers that the tile being aimed at might give.
import ./aim
import ./game
import ./heat { heat_of }
import ./moves
import ./rules/forecast { Outcome, average_left }
import ./wording { in_steps, name_of, price_words }

pub view Forecast() {
  live tallest = aim.outcomes.map(outcome => outcome.left).max() else 1

  <section class="forecast" aria-label="What this tile might say">
    <header>
      <p>{verdict()}</p>
      <AskButton/>
    </header>
    <ul class="bars">
      for outcome in aim.outcomes { <Bar outcome={outcome} tallest={@tallest}/> }
    </ul>
    <small>
      "Each bar is an answer that it might give, topped by how many tiles would stay lit."
    </small>
  </section>
}

// app.stet's claims let this view ask, and no other part of the panel, so it holds nothing else.
view AskButton() {
  <button
    class="primary"
    class.free={aim.is_free == true}
    disabled={aim.clue is not none}
    on.click={moves.ask(aim.confirm())}
  >
    "Ask {name_of(aim.tile)}"
    if aim.is_free is some(is_free) { " " <small>{price_words(is_free)}</small> }
  </button>
}

fn verdict() -> Text {
  if aim.clue is some(clue) {
    return "It said {in_steps(clue.steps)}. Its ring is outlined."
  }

  if game.lit_tiles == [aim.tile] { return "The fish has to be here." }
  if aim.outcomes.size == 1 { return "This would tell you nothing new." }
  if aim.outcomes.all(outcome => outcome.left == 1) { return "This would settle it." }
  "Leaves {average_left(aim.outcomes).to_fixed(1)} lit, on average."
}

view Bar(outcome: Outcome, tallest: Int) {
  <li aria-label="{in_steps(outcome.steps)} would leave {outcome.left}">
    <small>"{outcome.left}"</small>
    <div
      style.height="{3.0 * F64(outcome.left) / F64(tallest)}rem"
      style.background-color="{heat_of(outcome.steps).color}"
    ></div>
    <b>"{outcome.steps}"</b>
  </li>
}
