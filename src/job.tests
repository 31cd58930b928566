import time { YearMonth }
import ./card { Card, Rate }
import ./line { Filter }
import ./rule { Change }

fn row_of(cents: Cents, territory: Str = "US") -> Row {
  period = YearMonth { year: 2026, month: 1 }
  Row { id: 1, line: Line { payee: "Ada", territory, period, cents } }
}

fn job_in_us(change: Change) -> Job {
  Job { number: 7, rule: Rule { filter: Filter { territory: "US" }, terms: :single(change) } }
}

// As in `Sweep.revise`, a row is settled before it's edited.
fn Job.amend(self, row: Row, revision: Revision) -> Row? { @revise(@settle(row), revision) }

test "only an amount that the arithmetic can't give back is saved" {
  halving = job_in_us(:scale(500_000_000))
  expect halving.settle(row_of(6)).undo == :reverse(0)
  expect halving.settle(row_of(5)).undo == :restore(5)
  expect job_in_us(:add(-300)).settle(row_of(5)).undo == :reverse(0)
  expect job_in_us(:set(9)).settle(row_of(5)).undo == :restore(5)
  expect job_in_us(:set(9)).settle(row_of(9)).undo == :reverse(0)
}

test "an edit doesn't change whether a row qualifies" {
  job = job_in_us(:add(10))
  left = try job.amend(row_of(100), Revision { territory: "DE" })
  arrived = try job.amend(row_of(100, "DE"), Revision { territory: "US" })
  expect job.view(left).cents == 110 and job.original_cents(left) == 100
  expect job.view(arrived).cents == 100
}

test "a cancel keeps an amount that was typed during the job" {
  job = job_in_us(:set(1))
  typed = try job.amend(job.settle(row_of(100)), Revision { amount: :set(55) })
  expect Job { ..job, phase: :canceling }.view(typed).cents == 55
}

test "what an earlier job saved means nothing to this one" {
  row = Row { ..row_of(100, "DE"), stamp: 6, undo: :restore(1) }
  job = job_in_us(:add(10))
  canceling = Job { ..job, phase: :canceling }
  expect canceling.view(row).cents == 100
  expect canceling.view(try job.amend(row, Revision { note: "checked" })).cents == 100
}

test "a row is reversed by the rate that took it, whichever it meets afterward" {
  card = Card.of([
    Rate { filter: Filter { territory: "DE" }, change: :add(1) },
    Rate { filter: Filter { min_cents: 200 }, change: :add(20) },
    Rate { filter: Filter {}, change: :add(300) },
  ])

  job = Job { number: 7, rule: Rule { filter: Filter {}, terms: :card(card) } }
  moved = try job.amend(row_of(100), Revision { territory: each("US", "DE") })
  expect moved.undo == :reverse(2) and job.view(moved).cents == 400
  expect Job { ..job, phase: :canceling }.view(moved).cents == 100
}

test "a cancel takes back the rule, and keeps an adjustment" {
  job = job_in_us(each(Change.scale(500_000_000), Change.add(-300), Change.set(9)))
  row = row_of(each(1000, 1001), each("US", "DE"))
  stored = if each(false, true) { job.settle(row) } else { row }
  extra = each(150, 0, -5000)
  adjusted = try job.amend(stored, Revision { amount: :add(extra) })
  expect job.view(adjusted).cents == job.view(row).cents + extra
  expect Job { ..job, phase: :canceling }.view(adjusted).cents == row.line.cents + extra
}

test "an adjusted row saves its old amount only if the arithmetic can't give it back" {
  (raise, cut) = (Revision { amount: :add(1) }, Revision { amount: :add(-1) })
  halving = job_in_us(:scale(500_000_000))
  expect halving.amend(row_of(6), raise)?.undo == :restore(7)
  expect halving.amend(row_of(5), cut)?.undo == :reverse(0)
  expect halving.amend(row_of(6, "DE"), raise)?.undo == :not_needed
  expect job_in_us(:add(-300)).amend(row_of(5), raise)?.undo == :reverse(0)
}

test "an adjustment has to fit both now and after a cancel" {
  (most, raise) = (Int.max_value(), Revision { amount: :add(1) })
  expect job_in_us(:set(most)).amend(row_of(0), raise) is none

  zeroing = job_in_us(:set(0))
  expect zeroing.amend(row_of(most), raise) is none
  expect zeroing.amend(row_of(most - 1), raise)?.undo == :restore(most)

  finished = Job { ..zeroing, phase: :finished }
  expect finished.amend(zeroing.settle(row_of(most)), raise)?.line.cents == 1
}
