test "only a tank that's over its limit reads as more than 100%" {
  expect [0.0, 0.001, 0.55, 0.999, 1.0, 1.0000000000001, 12.5].map(percent_full)
    == ["0%", "1%", "55%", "100%", "100%", "101%", "1,250%"]
}
