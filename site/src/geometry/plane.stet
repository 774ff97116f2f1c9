// The hyperbolic plane, drawn inside a disk of radius 1 as Poincaré drew it. A point is a complex
// number, which makes each way of sliding or turning the plane one short formula.

pub data Point { x: F64 = 0.0, y: F64 = 0.0 }
pub Point is vector

pub const origin = Point {}

pub fn polar(length: F64, angle: F64) -> Point {
  Point { x: length * angle.cos(), y: length * angle.sin() }
}

pub fn Point.times(self, other: Point) -> Point {
  Point { x: @x * other.x - @y * other.y, y: @x * other.y + @y * other.x }
}

pub fn Point.over(self, other: Point) -> Point { self * other.conjugate() / other.square() }

pub fn Point.conjugate(self) -> Point { Point { x: @x, y: -@y } }

pub fn Point.square(self) -> F64 { @x * @x + @y * @y }

pub fn Point.length(self) -> F64 { @square().sqrt() }

pub fn Point.angle(self) -> F64 { @y.atan2(@x) }

// How large things look here, compared with the middle of the disk.
pub fn Point.scale(self) -> F64 { 1.0 - @square() }

// The same point, drawn in to `length` from the middle if it's further out than that.
pub fn Point.within(self, length: F64) -> Point {
  if @length() > length { self * (length / @length()) } else { self }
}

// The point that's `distance` from the middle, as a swimmer would measure it.
pub fn outward(distance: F64, angle: F64) -> Point { polar((distance / 2.0).tanh(), angle) }

pub fn distance(one: Point, other: Point) -> F64 { 2.0 * shift(-one).apply(other).length().atanh() }

// The point that's this fraction of the way along the straightest line from `start` to `end`.
pub fn between(start: Point, end: Point, fraction: F64) -> Point {
  heading = shift(-start).apply(end).angle()
  shift(start).apply(outward(distance(start, end) * fraction, heading))
}

// The points at this distance from `center` make a circle in the disk too, though its middle is a
// little further from the rim. Returns that middle, and the radius.
pub fn circle_around(center: Point, distance: F64) -> (Point, F64) {
  reach = (distance / 2.0).tanh()
  zoom = 1.0 / (1.0 - reach * reach * center.square())
  (center * (1.0 - reach * reach) * zoom, reach * center.scale() * zoom)
}

// A movement of the whole plane that keeps every distance. It takes z to (az + b) / (b̄z + ā).
pub type Isometry { a: Point, b: Point }

pub const unmoved = Isometry { a: Point { x: 1.0 }, b: origin }

// Slides the middle of the disk to `target`.
pub fn shift(target: Point) -> Isometry { balanced(Point { x: 1.0 }, target) }

pub fn turn(angle: F64) -> Isometry { Isometry { a: polar(1.0, angle / 2.0), b: origin } }

// The slide that carries `start` to `end`, and doesn't turn the middle of the disk.
pub fn carry(start: Point, end: Point) -> Isometry {
  shift((end * start.scale() - start * end.scale()) / (1.0 - start.square() * end.square()))
}

pub fn Isometry.apply(self, point: Point) -> Point {
  (@a * point + @b) / (@b.conjugate() * point + @a.conjugate())
}

// This movement, made after `first`.
pub fn Isometry.after(self, first: Isometry) -> Isometry {
  balanced(@a * first.a + @b * first.b.conjugate(), @a * first.b + @b * first.a.conjugate())
}

pub fn Isometry.inverse(self) -> Isometry { Isometry { a: @a.conjugate(), b: -@b } }

// Scaling both numbers changes nothing, and stops them from drifting over thousands of slides.
fn balanced(a: Point, b: Point) -> Isometry {
  size = (a.square() - b.square()).sqrt()
  Isometry { a: a / size, b: b / size }
}
