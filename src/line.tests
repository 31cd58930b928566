fn month(number: time.Month) -> YearMonth { YearMonth { year: 2026, month: number } }

test "each condition of a filter counts, and bounds are inclusive" {
  line = Line { payee: "Ada", territory: "US", period: month(6), cents: 100 }
  expect Filter {}.matches(line)
  expect Filter {
    payee: "Ada",
    territory: "US",
    first_period: month(6),
    last_period: month(6),
    min_cents: 100,
    max_cents: 100,
  }.matches(line)

  expect not Filter { payee: "ada" }.matches(line)
  expect not Filter { territory: "USA" }.matches(line)
  expect not Filter { first_period: month(7) }.matches(line)
  expect not Filter { last_period: month(5) }.matches(line)
  expect not Filter { first_period: YearMonth { year: 2027, month: 1 } }.matches(line)
  expect not Filter { min_cents: 101 }.matches(line)
  expect not Filter { max_cents: 99 }.matches(line)
}
