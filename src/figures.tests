import ./stock { Kg }

test "only a tank that's over its limit reads as more than 100%" {
  loads: List<Kg> = [0, 10_000, 5_500_000, 9_990_000, 10_000_000, 10_000_000.000001, 125_000_000]
  expect loads.map(load => percent_full(Fill { load, limit: 10_000_000 }))
    == ["0%", "1%", "55%", "100%", "100%", "101%", "1,250%"]
}
