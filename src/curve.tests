test "a curve is straight between its points and level beyond them" {
  curve: Curve = [(0.0, 1.0), (10.0, 3.0), (20.0, 2.0)]
  expect [-5.0, 0.0, 5.0, 10.0, 15.0, 20.0, 99.0].map(x => value_at(curve, x))
    == [1.0, 1.0, 2.0, 3.0, 2.5, 2.0, 2.0]
}

test "a curve of one point is the same everywhere" {
  expect value_at([(4.0, 7.0)], each(-1.0, 4.0, 9.0)) == 7.0
}

test "points have to be in order, with no ties" {
  expect not is_curve([])
  expect not is_curve([(1.0, 0.0), (1.0, 2.0)])
  expect not is_curve([(2.0, 0.0), (1.0, 2.0)])
}

test "a curve's values can be checked" {
  expect stays_within([(0.0, 0.0), (1.0, 5.0)], 0.0, 5.0)
  expect not stays_within([(0.0, 0.0), (1.0, 5.1)], 0.0, 5.0)
  expect never_falls([(0.0, 1.0), (1.0, 1.0)]) and not never_falls([(0.0, 1.0), (1.0, 0.9)])
}
