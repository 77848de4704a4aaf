import ./samples { curve_through }

test "the share follows the curve, from nobody to everybody" {
  percent_by_level = curve_through([(45.0, 10.0), (55.0, 20.0), (65.0, 50.0)])
  annoyance = Annoyance { percent_by_level }
  expect [45.0, 50.0, 60.0].map(level => annoyance.share_at(level)) == [0.1, 0.15, 0.35]
  expect [40.0, 35.0, -20.0].map(level => annoyance.share_at(level)) == [0.05, 0.0, 0.0]
  expect [75.0, 90.0, 200.0].map(level => annoyance.share_at(level)) == [0.8, 1.0, 1.0]
}
