import math { pi }

// A point up to about five units from the middle.
fn spot(pick: (u8, u8)) -> Point { outward(F64(pick.0) / 50.0, F64(pick.1)) }

fn is_same(one: Point, other: Point) -> Bool { distance(one, other) < 0.000001 }

expect distance(origin, Point { x: 0.5 }).is_near(3.0.ln(), 0.000001)
expect is_same(turn(pi / 2.0).apply(Point { x: 0.5 }), Point { y: 0.5 })
expect Point { x: 3.0, y: 4.0 }.within(2.5) == Point { x: 1.5, y: 2.0 }

test "a movement keeps distances, and can be undone" (
  one: (u8, u8),
  other: (u8, u8),
  by: (u8, u8),
) {
  movement = shift(spot(by)).after(turn(F64(by.0)))
  moved = distance(movement.apply(spot(one)), movement.apply(spot(other)))
  expect moved.is_near(distance(spot(one), spot(other)), 0.000001)
  expect is_same(movement.inverse().apply(movement.apply(spot(one))), spot(one))
}

test "carry takes its start to its end" (start: (u8, u8), end: (u8, u8)) {
  expect is_same(carry(spot(start), spot(end)).apply(spot(start)), spot(end))
}

test "a point between two others makes no detour" (start: (u8, u8), end: (u8, u8)) {
  whole = distance(spot(start), spot(end))
  quarter = between(spot(start), spot(end), 0.25)
  expect distance(spot(start), quarter).is_near(whole * 0.25, 0.000001)
  expect distance(quarter, spot(end)).is_near(whole * 0.75, 0.000001)
}
