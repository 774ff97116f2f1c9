// Playing by keyboard. The tile in the middle is the one that's aimed at.
import widgets/shortcuts { Command }
import ./aim
import ./game
import ./geometry/plane { Point }
import ./moves
import ./rules/pond { Tile }
import ./viewpoint

pub type Action = left | right | up | down | ask | next_lit | show_lit | hint | center

// As a constant, this would stop the page's claims, since the prover can't work out its `keys`.
pub live commands: List<Command<Action>> = [
  Command { id: :left, label: "Step left", keys: "left" },
  Command { id: :right, label: "Step right", keys: "right" },
  Command { id: :up, label: "Step up", keys: "up" },
  Command { id: :down, label: "Step down", keys: "down" },
  Command { id: :ask, label: "Ask this tile", keys: "a" },
  Command { id: :next_lit, label: "Next lit tile", keys: "n" },
  Command { id: :show_lit, label: "Show lit tiles", keys: "l" },
  Command { id: :hint, label: "Heron's hint", keys: "h" },
  Command { id: :center, label: "Back to the center", keys: "c" },
]

var listener = shortcuts.Listener()

pub fn press(event: KeyEvent) {
  chosen = @listener.press(event, @commands) else return

  // A mouse that's resting on the pond mustn't take the aim from the keys.
  if chosen != :ask { aim.point(:nothing) }
  Window.focus("pond")
  match chosen {
    :left => viewpoint.step(Point { x: -1.0 })
    :right => viewpoint.step(Point { x: 1.0 })
    :up => viewpoint.step(Point { y: -1.0 })
    :down => viewpoint.step(Point { y: 1.0 })
    :ask => if not event.repeat { moves.ask(aim.tile) }
    :next_lit => viewpoint.visit(next_lit())
    :show_lit => moves.show_lit_tiles()
    :hint => moves.show_hint()
    :center => viewpoint.visit(0)
  }
}

fn next_lit() -> Tile {
  game.lit_tiles.first_where(tile => tile > viewpoint.destination) else game.lit_tiles[0]
}
