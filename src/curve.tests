fn through(pairs: [(F64, F64)]) -> Curve? { Curve.through(pairs.map(((x, y)) => Knot { x, y })) }

test "a curve passes through its knots, and continues beyond its ends" {
  curve = through([(0.0, 1.0), (2.0, 5.0), (6.0, 3.0)]) else panic("these knots are in order")
  expect [0.0, 2.0, 6.0].map(x => curve.at(x)) == [1.0, 5.0, 3.0]
  expect [1.0, 4.0].map(x => curve.at(x)) == [3.0, 4.0]
  expect [-1.0, 10.0].map(x => curve.at(x)) == [-1.0, 1.0]
}

test "a curve needs two knots, in order" {
  expect through([]) is none
  expect through([(1.0, 1.0)]) is none
  expect through([(1.0, 1.0), (1.0, 2.0)]) is none
  expect through([(1.0, 1.0), (3.0, 2.0), (2.0, 2.0)]) is none
}
