import system { FakeDisk }
import time { YearMonth }

with Fs, Disk, FileInfo, FileControl = FakeDisk.new()

fn change(action: fn(edit Ledger)) {
  folder = TableFolder.find("db")
  var ledger = Ledger.open(folder, :write)
  action(edit ledger)
  ledger.commit()
}

fn line_of(cents: Int, note: Str) -> Line {
  Line { payee: "Ada", territory: "US", period: YearMonth { year: 2026, month: 1 }, cents, note }
}

// Makes a table whose amounts are 1, 2, 3 cents and so on.
fn create_with(count: Size, note_size: Size) {
  create("db")
  note = "x".repeat(note_size)
  change((edit ledger) => for cents in 1..=count { ledger.append(line_of(cents, note)) })
}

fn resize_note(id: LineId, size: Size) {
  note = "y".repeat(size)
  change((edit ledger) => { _ = ledger.revise(id, Revision { note }) })
}

fn page_of(id: LineId) -> Size? { Ledger.open(TableFolder.find("db"), :read).rows.locate(id) }

fn amounts() -> List<Int> {
  var found = List<Int>()
  Ledger.open(TableFolder.find("db"), :read)
    .each_line(Filter {}, (_, line) => found.push(line.cents))
  found
}

test "a row grows in place while it can, then moves, and its space is used again" {
  create_with(6, 2300)
  expect page_of(3) == 0 and page_of(4) == 1
  resize_note(1, 3000)
  expect page_of(1) == 0
  resize_note(1, 4000)
  expect page_of(1) == 2

  change((edit ledger) => ledger.remove(2))
  resize_note(4, 4000)
  expect page_of(4) == 0
  expect amounts() == [1, 3, 4, 5, 6]
}

test "the largest row can reuse an empty page" {
  create_with(2, 7995)
  change((edit ledger) => ledger.remove(1))
  note = "x".repeat(7995)
  change((edit ledger) => { _ = ledger.add(line_of(3, note)) })
  expect page_of(3) == 0
}

test "lines stay in order across index pages and batches" {
  create_with(17_000, 0)
  resize_note(1, 4000)
  resize_note(16_368, 4000)
  expect amounts() == List.filled_by(17_000, at => at + 1)
}

fn start_job(rule: Rule) {
  change((edit ledger) => { _ = ledger.start(rule) })
}

fn step_once() {
  change((edit ledger) => { _ = ledger.step(1) })
}

fn latest() -> Sweep {
  latest_sweep(TableFolder.find("db")) else panic("a job was started")
}

fn run_to_end() {
  while latest().job.phase.is_active { step_once() }
}

test "a row that moves ahead of the cursor isn't changed twice" {
  create_with(7, 2300)
  start_job(Rule { filter: Filter {}, terms: :single(:add(100)) })
  step_once()
  resize_note(1, 4000)
  expect latest().cursor == 1 and page_of(1) == 2 and latest().end == 3
  run_to_end()
  expect amounts() == [101, 102, 103, 104, 105, 106, 107]
}

test "a row that moves behind the cursor isn't missed" {
  create_with(6, 2300)
  for id in [1, 2] { change((edit ledger) => ledger.remove(id)) }
  start_job(Rule { filter: Filter {}, terms: :single(:add(100)) })
  step_once()
  resize_note(6, 4000)
  expect latest().cursor == 1 and page_of(6) == 0
  run_to_end()
  expect amounts() == [103, 104, 105, 106]
}

test "rows that the job itself makes too large move ahead of it, and are changed once" {
  create_with(600, 0)
  expect page_of(400) == 0
  start_job(Rule { filter: Filter { min_cents: 1 }, terms: :single(:add(1 << 50)) })
  step_once()
  expect page_of(400) == 1 and latest().end == 2
  run_to_end()
  expect amounts() == List.filled_by(600, at => at + 1 + (1 << 50))
  expect latest().rewritten == 600 and latest().saved == 0
}

test "a cancel finds a changed row that has moved to a new page" {
  create_with(6, 2300)
  start_job(Rule { filter: Filter {}, terms: :single(:set(0)) })
  step_once()
  resize_note(1, 4000)
  expect page_of(1) == 2
  change((edit ledger) => { _ = ledger.cancel() })
  run_to_end()
  expect amounts() == [1, 2, 3, 4, 5, 6]
}

// This is enough for a load to write pages out before it commits.
const large_load = lines_per_flush + 100

fn load_large(edit ledger: Ledger) {
  for _ in 0..large_load { ledger.append(line_of(7, "")) }
}

// The load starts in the job's last page, whose old line is still pending.
test "a large load during a job is left alone, whether the job finishes or is canceled" {
  create_with(7, 2300)
  start_job(Rule { filter: Filter {}, terms: :single(:add(100)) })
  step_once()
  change((edit ledger) => load_large(edit ledger))
  expect page_of(7) == 2 and page_of(8) == 2

  is_canceled = each(false, true)
  if is_canceled {
    change((edit ledger) => { _ = ledger.cancel() })
  }

  step_once()
  change((edit ledger) => load_large(edit ledger))

  first = if is_canceled { 1 } else { 101 }
  expected = List.filled_by(7, at => first + at) + List.filled(2 * large_load, 7)
  expect amounts() == expected
  run_to_end()
  folder = TableFolder.find("db")
  expect amounts() == expected and Ledger.open(folder, :read).verify() == expected.size
}

test "a job doesn't pick up the pages that an abandoned load wrote" {
  create_with(800, 0)
  start_job(Rule { filter: Filter {}, terms: :single(:add(1 << 50)) })
  folder = TableFolder.find("db")
  var abandoned = Ledger.open(folder, :write)
  load_large(edit abandoned)
  _ = take abandoned

  run_to_end()
  expect Ledger.open(folder, :read).rows.page_count() > latest().end
  expect amounts() == List.filled_by(800, at => at + 1 + (1 << 50))
}

fn expect_damage(ledger: Ledger, reason: Str) {
  _ = ledger.verify() catch Damaged(damage) {
    expect damage.reason == reason
    return
  }

  expect false
}

test "a check finds a line that's stored twice, or not at all" {
  create_with(3, 2300)
  folder = TableFolder.find("db")
  var doubled = Ledger.open(folder, :read), emptied = Ledger.open(folder, :read)
  doubled.rows.place(Row { id: 1, line: line_of(1, "") })
  expect_damage(doubled, "page 0 of lines.pages has a stray copy of line 1")
  emptied.rows.rewrite(0, [])
  expect_damage(emptied, "line 1 is missing from its page")
}

test "a job that has skipped a page is noticed, and doesn't finish" {
  create_with(6, 2300)
  start_job(Rule { filter: Filter {}, terms: :single(:add(100)) })
  folder = TableFolder.find("db")
  var ledger = Ledger.open(folder, :write)
  if edit ledger.sweep is some(active) { active.cursor = 1 }
  expect_damage(ledger, "line 1 is where the job won't reach it")
  expect ledger.step(1) fails Damaged { .. }
}
