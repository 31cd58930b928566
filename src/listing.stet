// What readers see of a whole table, as claims describe it. None of this is built into the program.
import ./job { Job, LineId, Row }
import ./line { Filter, Line, Revision }
import ./placement { all_rows, has_exchanged, has_gained }
import ./rule { Rule }

pub data Entry { id: LineId, line: Line }

// coverage.stet rules out a row that has no visible amount.
pub spec fn entry_of(job: Job?, row: Row) -> Entry {
  latest = job else return Entry { id: row.id, line: row.line }
  Entry { id: row.id, line: Line { ..row.line, cents: latest.visible_cents(row) else 0 } }
}

pub spec fn entries_of(job: Job?, rows: [Row]) -> List<Entry> {
  rows.map(row => entry_of(job, row))
}

pub spec fn lines_of(entries: [Entry]) -> List<Line> { entries.map(entry => entry.line) }

pub spec fn matching(filter: Filter, entries: [Entry]) -> List<Line> {
  lines_of(entries).filter(line => filter.matches(line))
}

pub spec fn taken_by(rule: Rule, entries: [Entry]) -> List<Line> {
  lines_of(entries).filter(line => rule.takes(line))
}

// The job as a cancel would leave it.
pub spec fn taken_back(job: Job?) -> Job? {
  if job is some(latest) and latest.phase.is_active {
    Job { ..latest, phase: :canceling }
  } else {
    job
  }
}

// Each line that qualified has been changed exactly once, and nothing else has been changed.
pub spec fn is_rerated(after: [Entry], before: [Entry], rule: Rule) -> Bool {
  after.size == before.size and every at, was in before {
    cents = after[at].line.cents
    after[at] == Entry { id: was.id, line: Line { ..was.line, cents } }
      and cents == rule.exact(was.line)
  }
}

// Readers see that `removed` has given way to `added`, and no other difference.
pub spec fn shows_exchange(
  job: Job?,
  after: [List<Row>],
  before: [List<Row>],
  removed: [Entry],
  added: [Entry],
) -> Bool {
  is_permutation(
    entries_of(job, all_rows(after)) + removed,
    entries_of(job, all_rows(before)) + added,
  )
}

pub spec fn shows_removal(job: Job?, after: [List<Row>], before: [List<Row>], row: Row) -> Bool {
  shows_exchange(job, after, before, [entry_of(job, row)], [])
}

pub spec fn shows_revision(
  job: Job?,
  after: [List<Row>],
  before: [List<Row>],
  row: Row,
  revision: Revision,
) -> Bool {
  was = entry_of(job, row)
  was.line.revised(revision) is some(line)
    and shows_exchange(job, after, before, [was], [Entry { ..was, line }])
}

pub proof fn gaining_rows(job: Job?, after: [List<Row>], before: [List<Row>], added: [Row]) {
  require has_gained(after, before, added)
  claim shows_exchange(job, after, before, [], entries_of(job, added))
}

pub proof fn rewriting_a_page(
  job: Job?,
  after: [List<Row>],
  before: [List<Row>],
  number: Int,
  rows: [Row],
  kept: Int,
) {
  require 0 <= number < before.size, 0 <= kept <= rows.size
  require has_gained(after, before.with_item_at(number, rows[..kept]), rows[kept..])
  claim shows_exchange(job, after, before, entries_of(job, before[number]), entries_of(job, rows))

  placement.replacing_a_page(before, number, rows[..kept])
  prove is_permutation(all_rows(after) + before[number], all_rows(before) + rows)
  permutation_map(
    all_rows(after) + before[number],
    all_rows(before) + rows,
    row => entry_of(job, row),
  )
}

proof fn exchanging_a_row(
  job: Job?,
  after: [List<Row>],
  before: [List<Row>],
  removed: Row,
  added: [Row],
) {
  require has_exchanged(after, before, removed, added)
  claim shows_exchange(job, after, before, [entry_of(job, removed)], entries_of(job, added))
}

pub proof fn removing_a_row(job: Job?, after: [List<Row>], before: [List<Row>], row: Row) {
  require has_exchanged(after, before, row, [])
  claim shows_removal(job, after, before, row)
  claim shows_removal(taken_back(job), after, before, row)

  // It's the same exchange, whether it's seen now or after a cancel.
  exchanging_a_row(job, after, before, row, [])
  exchanging_a_row(taken_back(job), after, before, row, [])
}

spec fn is_revised(job: Job?, revised: Row, row: Row, revision: Revision) -> Bool {
  revised.id == row.id and entry_of(job, row).line.revised(revision) == entry_of(job, revised).line
}

pub proof fn revising_a_row(
  job: Job?,
  after: [List<Row>],
  before: [List<Row>],
  row: Row,
  revised: Row,
  revision: Revision,
) {
  require has_exchanged(after, before, row, [revised])
  require is_revised(job, revised, row, revision),
    is_revised(taken_back(job), revised, row, revision)
  claim shows_revision(job, after, before, row, revision)
  claim shows_revision(taken_back(job), after, before, row, revision)

  // It's the same exchange, whether it's seen now or after a cancel.
  exchanging_a_row(job, after, before, row, [revised])
  exchanging_a_row(taken_back(job), after, before, row, [revised])
}

pub proof fn settling_a_page(
  job: Job,
  after: [List<Row>],
  before: [List<Row>],
  number: Int,
  settled: [Row],
  kept: Int,
) {
  require 0 <= number < before.size, 0 <= kept <= settled.size, settled.size == before[number].size
  require every at in 0..settled.size { job.settles_to(before[number][at], settled[at]) }
  require has_gained(after, before.with_item_at(number, settled[..kept]), settled[kept..])
  claim shows_exchange(job, after, before, [], [])
  claim shows_exchange(taken_back(job), after, before, [], [])

  prove entries_of(job, settled) == entries_of(job, before[number])
  prove entries_of(taken_back(job), settled) == entries_of(taken_back(job), before[number])

  rewriting_a_page(job, after, before, number, settled, kept)
  rewriting_a_page(taken_back(job), after, before, number, settled, kept)
}

// Two jobs that agree on every row show the same table.
pub proof fn agreeing_jobs(first: Job?, second: Job?, pages: [List<Row>]) {
  require every rows in pages {
    every row in rows { entry_of(first, row) == entry_of(second, row) }
  }

  claim entries_of(first, all_rows(pages)) == entries_of(second, all_rows(pages))
}

pub proof fn showing_one_more(job: Job?, rows: [Row], row: Row) {
  claim lines_of(entries_of(job, rows + [row]))
    == lines_of(entries_of(job, rows)) + [entry_of(job, row).line]
}
