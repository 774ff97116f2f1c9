// The choice of ponds.
import ./game
import ./geometry/waters { Water }
import ./moves

pub view PondPicker() {
  <div class="ponds" role="group" aria-label="Hide a new fish in">
    for water in Water.all {
      <button
        class="plain"
        aria-label={water.title}
        aria-pressed={water == game.water}
        on.click={moves.new_fish(water)}
      >
        <b>{water.title}</b>
        <small>"{water.tiles.with_commas()} tiles"</small>
      </button>
    }
  </div>
}
