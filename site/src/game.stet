// The hunt that's under way, and the pond that it's in.
import router
import ./puzzle { fresh, from_address }
import ./rules/hunt { Clue, Hunt }
import ./rules/pond { Tile }

pub var current = from_address(router.query("pond"), router.query("fish")) else fresh(:pond)
pub live water = @current.water
pub live tiling = @water.tiling()
pub var hunt = Hunt(@tiling.pond, @current.fish_in(@tiling.pond))
pub live lit_tiles = @hunt.lit_tiles()

// Returns none if there was nothing to learn by asking.
pub fn ask(tile: Tile) -> Clue? {
  if @hunt.ask(tile) { @hunt.clue_at(tile) } else { none }
}
