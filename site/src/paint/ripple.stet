// A question sends out a ripple, a step at a time, which settles on the ring of its answer.
import browser
import ../geometry/tiling { Tiling }
import ../heat { heat_of }
import ./brush { Brush, Outline }

const steps_a_second = 11.0
const fading_seconds = 0.9

// `steps` are counted from the tile that was asked, and `age` is in seconds.
pub data Ripple { steps: List<Int>, answer: Int, age: F64 = 0.0 }

// The catch has no ring to stop at, so its ripple runs right across the pond.
fn Ripple.reach(self) -> F64 {
  if @answer == 0 { 13.0 } else { F64(@answer) }
}

pub fn Ripple.is_spent(self) -> Bool { @age >= @reach() / steps_a_second + fading_seconds }

// How brightly the tiles this many steps out are outlined, from 0 to 1.
fn Ripple.strength(self, steps: Int) -> F64 {
  since_reached = @age - F64(steps) / steps_a_second
  if F64(steps) > @reach() or since_reached < 0.0 { return 0.0 }
  max(1.0 - since_reached / if steps == @answer { fading_seconds } else { 0.25 }, 0.0)
}

pub fn paint_ripple(brush: Brush, tiling: Tiling, ripple: Ripple) {
  outline = Outline(tiling.shape, 0.035)
  color = "{heat_of(ripple.answer).color}"
  for tile, steps in ripple.steps {
    if ripple.strength(steps) == 0.0 { continue }
    spot = brush.spot(tiling.centers[tile])
    if spot.unit < 1.0 { continue }
    brush.pen.global_alpha = ripple.strength(steps)
    brush.pen.begin_path()
    brush.trace(outline, tiling.frames[tile], spot)
    brush.stroke(color, 1.5 + spot.unit * 0.05)
  }

  brush.pen.global_alpha = 1
}

test "a ripple stops at its answer, and has faded by the time it's spent" {
  late = Ripple { steps: [], answer: 3, age: 0.7 }
  expect late.strength(2) == 0.0 and late.strength(3) > 0.5 and late.strength(4) == 0.0
  spent = Ripple { ..late, age: 1.2 }
  expect not late.is_spent() and spent.is_spent() and spent.strength(3) == 0.0
}
