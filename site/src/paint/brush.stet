// Turns shapes in the pond into paths on the canvas, as they look from the camera.
import browser
import math { tau }
import ../geometry/plane { Isometry, Point }
import ../geometry/tiling { Shape }

// `radius` is the disk's, in CSS pixels, and the pen's origin is in the middle of it.
pub data Brush { pen: CanvasRenderingContext2D, lens: Isometry, radius: F64 }

// Where a point of the pond is on the canvas, and how many pixels a unit of distance covers there.
pub data Spot { x: F64, y: F64, unit: F64 }

pub fn Brush.spot(self, point: Point) -> Spot {
  seen = @lens.apply(point)
  Spot { x: seen.x * @radius, y: seen.y * @radius, unit: seen.scale() * @radius / 2.0 }
}

pub data Circle { x: F64, y: F64, radius: F64 }

pub fn Brush.circle_around(self, center: Point, distance: F64) -> Circle {
  (middle, radius) = plane.circle_around(@lens.apply(center), distance)
  @circle(middle, radius)
}

// Where a circle in the disk is on the canvas.
pub fn Brush.circle(self, middle: Point, radius: F64) -> Circle {
  Circle { x: middle.x * @radius, y: middle.y * @radius, radius: radius * @radius }
}

pub fn Brush.trace_circle(self, circle: Circle) {
  @pen.move_to(circle.x + circle.radius, circle.y)
  @pen.arc(circle.x, circle.y, circle.radius, 0, tau)
}

pub fn Brush.fill(self, color: Str) {
  @pen.fill_style = color
  @pen.fill()
}

pub fn Brush.stroke(self, color: Str, width: F64) {
  @pen.stroke_style = color
  @pen.line_width = width
  @pen.stroke()
}

// One side of the first tile, from its middle to the rounded corner that ends it.
type Side { middle: Point, before: Point, corner: Point, after: Point }

// The edge of the first tile. Every other tile's is the same, once its frame has moved it there.
pub type Outline { sides: List<Side> }

// `inset` is how far the corners are drawn in, to leave a gap between the tiles.
pub fn Outline.new(shape: Shape, inset: F64) -> Outline {
  sides = List.filled_by(shape.sides, side => {
    [last, corner, next] = [-0.5, 0.5, 1.5].map(half => {
      plane.outward(shape.reach() - inset, shape.bearing(F64(side) + half))
    }) else panic("three corners were asked for")

    Side {
      middle: plane.between(last, corner, 0.5),
      before: plane.between(last, corner, 0.84),
      corner,
      after: plane.between(corner, next, 0.16),
    }
  })

  Outline { sides }
}

// Adds a tile to the path. A small one has straight sides, since nobody could see them bend.
pub fn Brush.trace(self, outline: Outline, frame: Isometry, spot: Spot) {
  place = @lens.after(frame)
  if spot.unit < 10.0 { @trace_straight(outline, place) } else { @trace_curved(outline, place) }
}

fn Brush.trace_straight(self, outline: Outline, place: Isometry) {
  for index, side in outline.sides {
    corner = place.apply(side.corner) * @radius
    if index == 0 { @pen.move_to(corner.x, corner.y) } else { @pen.line_to(corner.x, corner.y) }
  }

  @pen.close_path()
}

fn Brush.trace_curved(self, outline: Outline, place: Isometry) {
  var start = place.apply(outline.sides[outline.sides.size - 1].after) * @radius
  @pen.move_to(start.x, start.y)
  for side in outline.sides {
    before = place.apply(side.before) * @radius
    corner = place.apply(side.corner) * @radius
    @curve_through(start, place.apply(side.middle) * @radius, before)
    start = place.apply(side.after) * @radius
    @pen.quadratic_curve_to(corner.x, corner.y, start.x, start.y)
  }

  @pen.close_path()
}

// Continues the path from `start` to `end`, bending it as far as `middle`.
fn Brush.curve_through(self, start: Point, middle: Point, end: Point) {
  // Toward the rim, `middle` looks nearer to one end, so only its sideways offset is used.
  chord = end - start
  bulge = chord * Point { y: ((middle - start) / chord).y }
  pull = (start + end) / 2.0 + bulge * 2.0
  @pen.quadratic_curve_to(pull.x, pull.y, end.x, end.y)
}

// Adds the straightest line between two points of the pond, which looks like an arc.
pub fn Brush.trace_line(self, start: Point, end: Point) {
  first = @lens.apply(start) * @radius
  middle = @lens.apply(plane.between(start, end, 0.5)) * @radius
  @pen.move_to(first.x, first.y)
  @curve_through(first, middle, @lens.apply(end) * @radius)
}
