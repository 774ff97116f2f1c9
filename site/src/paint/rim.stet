// The stone rim, which shows the way to lit tiles and clues that are too far off to see.
import browser
import math { tau }
import ../geometry/dial { RimPad }
import ../geometry/plane
import ../geometry/tiling { Tiling }
import ../rules/pond { Tile }
import ./brush { Brush, Spot }
import ./clues { paint_pad }

// A lit tile gets a lamp on the rim once it's narrower than this many pixels.
const lamp_below = 10.0

// Lamps are set at fixed angles, so that a thousand tiles needn't be a thousand strokes.
const lamp_places = 720

pub fn paint_rim(brush: Brush, width: F64) {
  stone = brush.pen.create_radial_gradient(0, 0, brush.radius, 0, 0, brush.radius + width)
  stone.add_color_stop(0, "#03090b")
  stone.add_color_stop(0.2, "#182427")
  stone.add_color_stop(0.85, "#233236")
  stone.add_color_stop(1, "#44585a")
  brush.pen.begin_path()
  brush.pen.arc(0, 0, brush.radius + width / 2.0, 0, tau)
  brush.pen.stroke_style = stone
  brush.pen.line_width = width
  brush.pen.stroke()
}

pub fn paint_lamps(brush: Brush, width: F64, tiling: Tiling, lit: [Tile]) {
  var places = Set<Int>()
  for tile in lit {
    spot = brush.spot(tiling.centers[tile])
    if spot.unit >= lamp_below { continue }
    places.add((bearing(spot) / tau * F64(lamp_places)).round().to_int_clamped())
  }

  brush.pen.begin_path()
  for place in places {
    angle = F64(place) * tau / F64(lamp_places)
    inner = plane.polar(brush.radius + width * 0.06, angle)
    outer = plane.polar(brush.radius + width * 0.36, angle)
    brush.pen.move_to(inner.x, inner.y)
    brush.pen.line_to(outer.x, outer.y)
  }

  brush.stroke("rgb(79 216 207 / 0.2)", 11.0)
  brush.stroke("#6ff0e4", 3.5)
}

pub fn paint_far_clues(brush: Brush, pads: [RimPad]) {
  for pad in pads {
    toward_water = pad.center.angle() + tau / 2.0
    paint_pad(brush, brush.circle(pad.center, pad.radius), toward_water, pad.clue.steps)
  }
}

fn bearing(spot: Spot) -> F64 { spot.y.atan2(spot.x) }
