test "the scale bar has a round length" {
  expect [0.4, 1.9, 2.0, 9.9, 10.0, 49.0, 700.0].map(round_length) == [1, 1, 2, 5, 10, 20, 500]
}
