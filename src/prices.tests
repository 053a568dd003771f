test "a difference is counted in ticks, with its direction" {
  expect ticks_between(100.00, 100.00, 0.01) == 0
  expect ticks_between(100.00, 100.07, 0.01) == 7
  expect ticks_between(100.00, 99.25, 0.25) == -3
  expect ticks_between(-37.63, 0.01, 0.01) == 3764
}

test "a part of a tick counts as a whole one" {
  expect ticks_between(100.00, 100.025, 0.01) == 3
  expect ticks_between(100.00, 99.975, 0.01) == -3
  expect ticks_between(100.00, 100.00000001, 0.01) == 1
}

test "the widest difference fits" {
  expect ticks_between(10_000_000_000, -10_000_000_000, 0.00000001) == -2_000_000_000_000_000_000
}

test "a difference that equals the tolerance isn't over it" {
  expect not is_over(each(-2..=2), 2)
  expect is_over(each(-3, 3), 2)
}

test "a price is written with two places or more" {
  expect format(100) == "100.00"
  expect format(0) == "0.00"
  expect format(-0.5) == "-0.50"
  expect format(1.0625) == "1.0625"
}
