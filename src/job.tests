import time { YearMonth }
import ./card { Card, Rate }
import ./line { Filter }
import ./rule { Change }

fn row_of(cents: Cents, territory: Str = "US") -> Row {
  period = YearMonth { year: 2026, month: 1 }
  Row { id: 1, line: Line { payee: "Ada", territory, period, cents } }
}

fn job_in_us(change: Change) -> Job {
  Job { number: 7, rule: Rule { filter: Filter { territory: "US" }, terms: :single(change) } }
}

test "only an amount that the arithmetic can't give back is saved" {
  halving = job_in_us(:scale(500_000_000))
  expect halving.settle(row_of(6)).undo == :reverse(0)
  expect halving.settle(row_of(5)).undo == :restore(5)
  expect job_in_us(:add(-300)).settle(row_of(5)).undo == :reverse(0)
  expect job_in_us(:set(9)).settle(row_of(5)).undo == :restore(5)
  expect job_in_us(:set(9)).settle(row_of(9)).undo == :reverse(0)
}

test "an edit doesn't change whether a row qualifies" {
  job = job_in_us(:add(10))
  left = job.revise(row_of(100), Revision { territory: "DE" })
  arrived = job.revise(row_of(100, "DE"), Revision { territory: "US" })
  expect job.view(left).cents == 110 and job.original_cents(left) == 100
  expect job.view(arrived).cents == 100
}

test "a cancel keeps an amount that was typed during the job" {
  job = job_in_us(:set(1))
  typed = job.revise(job.settle(row_of(100)), Revision { cents: 55 })
  expect Job { ..job, phase: :canceling }.view(typed).cents == 55
}

test "what an earlier job saved means nothing to this one" {
  row = Row { ..row_of(100, "DE"), stamp: 6, undo: :restore(1) }
  job = job_in_us(:add(10))
  canceling = Job { ..job, phase: :canceling }
  expect canceling.view(row).cents == 100
  expect canceling.view(job.revise(row, Revision { note: "checked" })).cents == 100
}

test "a row is reversed by the rate that took it, whichever it meets afterward" {
  card = Card.of([
    Rate { filter: Filter { territory: "DE" }, change: :add(1) },
    Rate { filter: Filter { min_cents: 200 }, change: :add(20) },
    Rate { filter: Filter {}, change: :add(300) },
  ])

  job = Job { number: 7, rule: Rule { filter: Filter {}, terms: :card(card) } }
  moved = job.revise(row_of(100), Revision { territory: each("US", "DE") })
  expect moved.undo == :reverse(2) and job.view(moved).cents == 400
  expect Job { ..job, phase: :canceling }.view(moved).cents == 100
}
