// The mossy bank around the water.
import browser
import ../geometry/plane { Point, origin }
import ../geometry/tiling { Tiling }
import ./brush { Brush, Circle, Outline, Spot }

// The bank goes on forever. Since the tiling looks the same from every tile, one `patch` of it is
// enough, laid around whichever tile is in the middle of the view. The water is painted over it.
pub fn paint_bank(brush: Brush, tiling: Tiling, patch: Tiling) {
  anchor = tiling.frames[tiling.nearest(brush.lens.inverse().apply(origin))]
  shore = plane.distance(origin, tiling.centers[tiling.centers.size - 1])
  outline = Outline(tiling.shape, 0.06)
  for tile, frame in patch.frames {
    center = anchor.apply(patch.centers[tile])
    spot = brush.spot(center)
    inland = plane.distance(origin, center) - shore

    // Skip the stones that are too small to see, or certainly under water.
    if spot.unit < 1.5 or inland < -1.5 { continue }
    brush.pen.begin_path()
    brush.trace(outline, anchor.after(frame), spot)
    brush.fill(moss(center, inland))
    if spot.unit > 14.0 { paint_plants(brush, center) }
  }
}

// A number from -1 to 1 that depends only on a stone's place, so that it stays put in a slide.
fn mottle(center: Point, salt: Int) -> F64 { (center.angle() * F64(977 + 61 * salt)).sin() }

// The moss darkens away from the water.
fn moss(center: Point, inland: F64) -> Text {
  lightness = max(19.0 - inland * 2.4, 8.0) + mottle(center, 0) * 1.3
  "hsl({(118.0 + mottle(center, 0) * 14.0).round()} 22% {lightness.round_to(1)}%)"
}

fn paint_plants(brush: Brush, center: Point) {
  for plant in 0..3 {
    distance = 0.24 + 0.1 * mottle(center, plant + 1)
    angle = F64(plant) * 2.1 + mottle(center, 4) * 3.0
    spot = brush.spot(plane.shift(center).apply(plane.outward(distance, angle)))
    paint_tuft(brush, spot)
    if mottle(center, plant + 5) > 0.85 {
      brush.pen.begin_path()
      brush.trace_circle(Circle {
        x: spot.x,
        y: spot.y - spot.unit * 0.13,
        radius: spot.unit * 0.022,
      })

      brush.fill("#a9a884")
    }
  }
}

fn paint_tuft(brush: Brush, spot: Spot) {
  brush.pen.begin_path()
  for (lean, height) in [(-0.06, 0.08), (0.0, 0.12), (0.06, 0.09)] {
    (x, y) = (spot.x + spot.unit * lean * 0.3, spot.y - spot.unit * height)
    brush.pen.move_to(x, spot.y)
    brush.pen.quadratic_curve_to(x, (spot.y + y) / 2.0, spot.x + spot.unit * lean, y)
  }

  brush.stroke("#40603a", spot.unit * 0.014)
}
