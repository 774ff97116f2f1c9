// The choice of ponds.
import ./game
import ./geometry/waters { Water }
import ./new_fish

pub view PondPicker() {
  <div class="ponds" role="group" aria-label="Hide a new fish in">
    for water in Water.all {
      <button
        class="plain"
        aria-label={water.title}
        aria-pressed={water == game.water}
        on.click={new_fish.hide_in(water)}
      >
        <b>{water.title}</b>
        <small>"{water.tiles.with_commas()} tiles"</small>
      </button>
    }
  </div>
}
