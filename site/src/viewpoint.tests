import random
import test_tabs { wait }
import ./geometry/plane
import ./helpers/playing { Player, pond }

with test_tabs

type Arrow = left | right | up | down

type Move =
  | drag(i8, i8)
  | flick(i8, i8)
  | wheel(i8, i8)
  | step(Arrow)
  | to_clue
  | to_lit_tiles
  | to_hint
  | resize(u8)

// These are all too far from the middle for a drag there to be a tap.
fn end_of(x: i8, y: i8) -> Point { plane.polar(0.5 + F64(x) / 400.0, F64(y)) }

// No move waits for the last one to finish, so they cut across each other's glides.
fn make(edit player: Player, move: Move) {
  match move {
    :drag(x, y) => player.drag(plane.origin, end_of(x, y))
    :flick(x, y) => player.flick(end_of(x, y))
    :wheel(x, y) => player.tab.scroll_by(pond(), F64(x) * 3.0, F64(y) * 3.0)
    :step(arrow) => player.tab.press(arrow.name)
    :to_clue => player.tab.click("Go to tile 2, which said 1 step")
    :to_lit_tiles => player.tab.click("Show lit tiles")
    :to_hint => player.tab.click("Heron's hint")
    :resize(width) => player.tab.resize(800 + Int(width) * 2, 700)
  }

  wait(100ms)
}

fn expect_the_hunt_to_outlast(moves: [Move]) {
  var player = Player(:pool, 9)
  player.click(0)
  player.click(1)
  save = player.tab.stored(:tab, "hunt")
  for move in moves {
    make(edit player, move)
    expect player.clues() == ["2 Hot at tile 1 21 left", "1 Scalding at tile 2 4 left"]
    expect player.tab.stored(:tab, "hunt") == save
  }

  // The view may have turned, so each tile is brought to the middle to be looked at.
  player.tab.set_reduced_motion(true)
  player.tab.press("c")
  for tile in [8, 9, 10, 11, 8] {
    player.tab.press("n")
    wait(200ms)
    expect player.middle() == tile and player.is_middle_lit()
  }

  player.tab.press("n")
  wait(200ms)
  player.tab.click(pond())
  expect player.headline() == "Caught in 3 questions"
}

test "each way of moving the view leaves the hunt as it was" {
  expect_the_hunt_to_outlast([
    :drag(0, 1),
    :flick(90, 3),
    :wheel(100, -60),
    :step(:left),
    :resize(0),
    :to_clue,
    :drag(50, 5),
    :to_lit_tiles,
    :to_hint,
  ])
}

// Opening a tab for each generated list would take minutes, so this is one long run.
test "so does a long jumble of them" {
  set_time_limit(120s)
  var generator = random.new(1)
  var moves = List<Move>()
  for _ in 0..6 {
    (x, y) = (i8(generator.between(-128, 127)), i8(generator.between(-128, 127)))
    moves.extend([:drag(x, y), :flick(y, x), :wheel(x, y), :resize(u8.wrap(x))])
    moves.extend([:step(Arrow.all[generator.below(4)]), :to_clue, :to_lit_tiles, :to_hint])
  }

  generator.shuffle(edit moves)
  expect_the_hunt_to_outlast(moves)
}
