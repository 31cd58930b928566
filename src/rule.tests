const half = Change.scale(500_000_000)

test "a scaled amount goes to the nearest cent, and a half away from zero" {
  expect Change.scale(1_050_000_000).apply(1009) == 1059
  expect Change.scale(1_050_000_000).apply(1010) == 1061
  expect half.apply(1) == 1 and half.apply(-1) == -1 and half.apply(0) == 0
}

test "a cut can take two amounts to one, and only one of them comes back" {
  expect half.apply(5) == 3 and half.apply(6) == 3
  expect half.unapply(3) == 6
}

test "an amount that's too large is refused, and never wraps" {
  expect Change.add(1).apply(Int.max_value()) is none
  expect Change.add(-1).apply(Int.min_value()) is none
  expect Change.scale(unit_factor + 1).apply(Int.max_value()) is none
  expect half.apply(Int.max_value()) == 1 << 62
}

test "the largest amounts come back from a factor of 1" {
  cents = each(Int.min_value(), Int.max_value())
  expect Change.scale(unit_factor).apply(cents) == cents
  expect Change.scale(unit_factor).unapply(cents) == cents
}
