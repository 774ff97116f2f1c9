import test_tabs { wait }
import ./geometry/plane { origin }
import ./helpers/numerals { bead_ink, digits_on }
import ./helpers/playing { Player }
import ./helpers/scan { Scan }

with test_tabs

// In the pool, the only shortest route from tile 18 to tile 9 is by way of 4, 0 and 1.
fn win_from_afar() -> Player {
  player = Player(:pool, 9)
  player.click(18)
  player.click(2)
  player.click(9)
  player
}

test "the fish is only drawn once it's caught" {
  player = Player(:pool, 1)
  player.click(0)
  wait(2s)
  expect not player.shows_fish(1)
  player.click(1)
  expect player.shows_fish(1) and not player.shows_fish(0)
}

test "the winning route is drawn from the first question to the fish" {
  player = win_from_afar()
  expect player.route_words() == "The gold route is a shortest one from tile 19: 4 steps."
  for (start, end) in [(18, 4), (4, 0), (0, 1), (1, 9)] {
    expect player.is_line_between(start, end)
  }

  expect not player.is_line_between(0, 3) and not player.is_line_between(0, 2)
}

test "the view glides along the route, and comes to rest on the fish" {
  player = win_from_afar()
  wait(1s)
  expect player.passes_through(4s).ends_with([18, 4, 0, 1, 9])
}

test "after the catch, a clue in the list shows its own route" {
  player = win_from_afar()
  player.tab.click("Go to tile 3, which said 2 steps")
  expect player.route_words() == "The gold route is a shortest one from tile 3: 2 steps."
  expect player.passes_through(4s).ends_with([2, 1, 9])
}

test "a drag stops the glide, and nothing more can be asked" {
  var player = win_from_afar()
  wait(3s)
  player.drag(origin, plane.Point { x: 0.2 })
  expect player.passes_through(3s).size == 1
  player.tab.click(playing.pond())
  expect player.clues().size == 3
}

test "for someone who prefers stillness, the view goes straight to the fish" {
  player = Player(:pool, 9)
  player.tab.set_reduced_motion(true)
  player.click(18)
  player.click(9)
  wait(100ms)
  expect player.passes_through(2s) == [9]
}

test "a bead on the route has the steps that are left written on it" {
  (fish, steps) = each((1, "1"), (9, "2"))
  player = Player(:pool, fish)
  player.click(4)
  player.click(fish)
  expect digits_on(Scan(player.tab), origin, 0.11, bead_ink) == steps
}
