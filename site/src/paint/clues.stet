// A tile that has been asked carries a lily pad, with its answer and in that answer's color.
import browser
import math { tau }
import ../geometry/dial { legible_radius, pad_radius }
import ../geometry/plane
import ../geometry/tiling { Tiling }
import ../heat { heat_of }
import ../rules/hunt { Clue }
import ./brush { Brush, Circle }

pub fn paint_clues(brush: Brush, tiling: Tiling, clues: [Clue]) {
  for clue in clues {
    if clue.steps == 0 { continue }  // A pad would hide the fish.
    pad = brush.circle_around(tiling.centers[clue.tile], pad_radius)

    // The notch is fixed to the tile, so it turns when the water does.
    stem = brush.spot(tiling.frames[clue.tile].apply(plane.outward(pad_radius, 2.4)))
    paint_pad(brush, pad, (stem.y - pad.y).atan2(stem.x - pad.x), clue.steps)
  }
}

pub fn paint_pad(brush: Brush, pad: Circle, notch: F64, steps: Int) {
  heat = heat_of(steps)
  cleft = plane.polar(pad.radius * 0.62, notch)
  brush.pen.begin_path()
  brush.pen.arc(pad.x, pad.y, pad.radius, notch + 0.17, notch + tau - 0.17)
  brush.pen.line_to(pad.x + cleft.x, pad.y + cleft.y)
  brush.pen.close_path()
  brush.fill("{heat.color}")
  brush.stroke("{heat.edge}", pad.radius * 0.07)
  if pad.radius >= legible_radius { write_number(brush, pad, steps, "#1a1030") }
}

pub fn write_number(brush: Brush, circle: Circle, number: Int, color: Str) {
  size = (3.5 + circle.radius * if number < 10 { 0.95 } else { 0.78 }).round()
  brush.pen.font = "700 {size}px system-ui, sans-serif"
  brush.pen.text_align = :center
  brush.pen.fill_style = color

  // Digits stand about 0.7 of the font's size above the baseline.
  brush.pen.fill_text("{number}", circle.x, circle.y + size * 0.35)
}
