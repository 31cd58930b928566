import time { YearMonth }

fn card_of(filters: [Filter]) -> Card {
  Card.of(filters.map(filter => Rate { filter, change: :add(1) }))
}

fn line_of(payee: Str, territory: Str, cents: Int) -> Line {
  Line { payee, territory, period: YearMonth { year: 2026, month: 1 }, cents }
}

test "the first row that a line meets takes it, even if a later one names its payee" {
  card = card_of([
    Filter { max_cents: 0 },
    Filter { payee: "Ada", territory: "DE" },
    Filter { territory: "US" },
    Filter { payee: "Ada" },
    Filter { payee: "Ada" },
  ])

  expect card.first_met(line_of("Ada", "DE", 0)) == 0
  expect card.first_met(line_of("Ada", "DE", 5)) == 1
  expect card.first_met(line_of("Ada", "US", 5)) == 2
  expect card.first_met(line_of("Ada", "JP", 5)) == 3
  expect card.first_met(line_of("US", "Ada", 5)) is none
}

// Payees and territories share these names, so that a mix-up of the two shows.
type Name = a | b

data Conditions { payee: Name?, territory: Name?, needs_cent: Bool }

test "the index finds the row that trying each in turn does" (rows: List<Conditions>) {
  filters = rows.map(row => Filter {
    payee: row.payee?.name,
    territory: row.territory?.name,
    min_cents: Int(row.needs_cent),
  })

  line = line_of(each("a", "b"), each("a", "b"), each(0, 1))
  expect card_of(filters).first_met(line) == filters.find_where(filter => filter.matches(line))
}
