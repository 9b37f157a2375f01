test "a length is shown in milliseconds, without needless zeros" {
  expect [0, 1, 50, 400, 33_500, 100_010, 1_000_000].map(micros => of(micros, 1).text())
    == ["0 ms", "0.001 ms", "0.05 ms", "0.4 ms", "33.5 ms", "100.01 ms", "1000 ms"]
}

test "more than a day has no known end" {
  expect of(86_400, 1_000_000).text() == "86400000 ms"
  expect of(day, 1).plus(:micros(1)) == :endless
  expect of(2, 1).times(each(day / 2 + 1, Int.max_value())) == :endless
}
