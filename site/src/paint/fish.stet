// The golden fish, seen from above as it circles its tile. It's drawn in a bowl of radius 1.
import browser
import math { pi }
import ../geometry/plane { Point, polar }
import ./brush { Brush, Circle }

// Half of the body's width, at even intervals from the nose to the root of the tail.
const girth = [0.0, 0.125, 0.18, 0.205, 0.21, 0.195, 0.17, 0.135, 0.1, 0.065, 0.04]

pub fn paint_fish(brush: Brush, bowl: Circle, seconds: F64) {
  spine = List.filled_by(girth.size, joint => spine_at(F64(joint) / F64(girth.size - 1), seconds))
  brush.pen.save()
  brush.pen.translate(bowl.x, bowl.y)
  brush.pen.scale(bowl.radius, bowl.radius)
  brush.pen.shadow_color = "rgb(2 40 48 / 0.55)"
  brush.pen.shadow_blur = bowl.radius * 0.15
  paint_fins(brush, spine, seconds)
  paint_body(brush, spine)
  brush.pen.shadow_color = "transparent"
  paint_markings(brush, spine)
  brush.pen.restore()
}

// A place on the backbone, and the direction in which the fish is heading there.
data Joint { at: Point, heading: F64 }

fn Joint.beside(self, offset: F64) -> Point { @at + polar(offset, @heading + pi / 2.0) }

// A wave runs down the body, and grows toward the tail.
fn spine_at(fraction: F64, seconds: F64) -> Joint {
  angle = seconds * 1.1 - fraction * 1.9
  wave = seconds * 7.0 - fraction * 4.0
  Joint {
    at: polar(0.53 + 0.05 * fraction * wave.sin(), angle),
    heading: angle + pi / 2.0 - 0.25 * fraction * wave.cos(),
  }
}

fn paint_body(brush: Brush, spine: [Joint]) {
  left = List.filled_by(spine.size, at => spine[at].beside(girth[at]))
  right = List.filled_by(spine.size, at => spine[at].beside(-girth[at]))
  edge = left.reversed() + right[1..]
  brush.pen.begin_path()
  brush.pen.move_to(edge[0].x, edge[0].y)
  for at in 1..edge.size - 1 {
    halfway = (edge[at] + edge[at + 1]) / 2.0
    brush.pen.quadratic_curve_to(edge[at].x, edge[at].y, halfway.x, halfway.y)
  }

  brush.fill("#ffb81f")
}

fn paint_fins(brush: Brush, spine: [Joint], seconds: F64) {
  flutter = 0.2 * (seconds * 5.0).sin()
  for side in [-1.0, 1.0] {
    paint_fin(brush, spine[3], side * 0.15, side * (2.1 + flutter), 0.3)
    paint_fin(brush, spine[7], side * 0.1, side * (2.5 - flutter), 0.18)
    paint_fin(brush, spine[spine.size - 2], 0.0, pi + side * 0.36 - 0.3, 0.58)
  }
}

fn paint_fin(brush: Brush, joint: Joint, offset: F64, turn: F64, length: F64) {
  middle = joint.beside(offset) + polar(length / 2.0, joint.heading + turn)
  brush.pen.begin_path()
  brush.pen.ellipse(
    middle.x,
    middle.y,
    length / 2.0,
    length / 5.5,
    joint.heading + turn,
    0,
    2.0 * pi,
  )
  brush.fill("rgb(255 138 31 / 0.92)")
}

fn paint_markings(brush: Brush, spine: [Joint]) {
  dot(brush, spine[3].beside(0.03), 0.11, "#ffe28a")
  dot(brush, spine[5].beside(-0.05), 0.1, "#ff8a1f")
  dot(brush, spine[7].beside(0.02), 0.065, "#ffe28a")
  for side in [-1.0, 1.0] { dot(brush, spine[1].beside(side * 0.085), 0.028, "#2a1600") }
}

fn dot(brush: Brush, center: Point, radius: F64, color: Str) {
  brush.pen.begin_path()
  brush.trace_circle(Circle { x: center.x, y: center.y, radius })
  brush.fill(color)
}
