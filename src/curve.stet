// Straight-line interpolation, which noise tables, climb profiles and the annoyance curve all use.

pub data Knot { x: F64, y: F64 }

// A line through two or more knots. Beyond its ends, it continues along its first or last piece.
pub type Curve { pub readonly knots: List<Knot> } where knots.size >= 2

// Returns none unless there are two or more knots, and each has a larger x than the one before.
pub fn Curve.through(take knots: List<Knot>) -> Curve? {
  if knots.size < 2 { return none }
  for i in 1..knots.size {
    if not (knots[i - 1].x < knots[i].x) { return none }
  }

  Curve { knots }
}

pub fn Curve.at(self, x: F64) -> F64 {
  piece = @piece_at(x)
  interpolate(@knots[piece], @knots[piece + 1], x)
}

// Returns the index of the knot that starts the piece for x.
fn Curve.piece_at(self, x: F64) -> Size {
  @knots[1..@knots.size - 1].partition_point(knot => knot.x <= x)
}

// Returns the y at this x, on the endless line through two knots.
pub fn interpolate(first: Knot, second: Knot, x: F64) -> F64 {
  first.y + (second.y - first.y) * ((x - first.x) / (second.x - first.x))
}
