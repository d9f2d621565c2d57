test "a tank is over its limit from one milligram above it" {
  expect not Fill { load: 100, limit: 100 }.is_over_limit()
  expect Fill { load: 100.000001, limit: 100 }.is_over_limit()
}

test "tanks that are exactly as full tie, though their ratios may not" {
  large = Fill { load: 3.3, limit: 3 }
  small = Fill { load: 1.1, limit: 1 }
  expect not large.is_below(small) and not small.is_below(large)
  expect large.ratio() < small.ratio()
}
