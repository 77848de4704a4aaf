import ./curve { Knot }

fn annoyance_through(pairs: [(F64, F64)]) -> Annoyance {
  knots = pairs.map(((x, y)) => Knot { x, y })
  Annoyance { percent_by_level: Curve.through(knots) else panic("these knots are in order") }
}

test "the share follows the curve, from nobody to everybody" {
  annoyance = annoyance_through([(45.0, 10.0), (55.0, 20.0), (65.0, 50.0)])
  expect [45.0, 50.0, 60.0].map(level => annoyance.share_at(level)) == [0.1, 0.15, 0.35]
  expect [40.0, 35.0, -20.0].map(level => annoyance.share_at(level)) == [0.05, 0.0, 0.0]
  expect [75.0, 90.0, 200.0].map(level => annoyance.share_at(level)) == [0.8, 1.0, 1.0]
}
