// A job's pass over the pages: its durable cursor, and counts of what it has done.
import bytes { Bytes }
import ./job { Job, Row }
import ./line { Cents, Line, Revision }
import ./page_file { Damaged }
import ./rule { Rule }

// The lines that qualified when the job started, and their total before and after the change.
pub data Scope { lines: Size = 0, cents_before: i128 = 0, cents_after: i128 = 0 }

pub fn Scope.add(edit self, before: Cents, after: Cents) {
  @lines += 1
  @cents_before += before
  @cents_after += after
}

// Whether this is the count of these lines, and their totals before and after the rule.
pub spec fn Scope.describes(self, rule: Rule, lines: [Line]) -> Bool {
  @lines == lines.size
    and @cents_before == lines.sum(line => line.cents)
    and @cents_after == lines.sum(line => rule.exact(line))
}

// Every row that's pending is in a page from `cursor` up to `end`. That holds because a row is
// always settled before it moves, so pages that are added later can't have one either
// (coverage.stet).
pub data Sweep {
  job: Job,
  scope: Scope,
  cursor: Size = 0,
  end: Size,
  rewritten: Size = 0,
  saved: Size = 0,
  restored: Size = 0,
} where cursor <= end

pub Sweep is Bytes { is_saved = true }

// Nothing but the counts has changed, and none has been forgotten.
pub spec fn Sweep.has_only_counted_since(self, earlier: Sweep) -> Bool {
  @job == earlier.job
    and @cursor == earlier.cursor
    and @end == earlier.end
    and @rewritten >= earlier.rewritten
}

// The same job is this many pages nearer to the same end, and it's over if it has reached it.
pub spec fn Sweep.has_advanced(self, earlier: Sweep, pages: Int) -> Bool {
  @cursor == earlier.cursor + pages
    and @end == earlier.end
    and @job.number == earlier.job.number
    and @job.phase.is_active == (@cursor < @end)
}

// Counts a row that's about to be stored as settled, or removed.
pub fn Sweep.settle(edit self, row: Row) -> Row {
  from row
  claim result == @job.settle(row) and @has_only_counted_since(old self)
  claim if @job.is_pending(row) and @job.phase is :applying { @rewritten > 0 }

  if not @job.is_pending(row) { return row }
  settled = @job.settle(row)
  if @job.phase is :canceling { @restored += 1 } else { @rewritten += 1 }
  if @job.has_saved(settled) { @saved += 1 }
  settled
}

// Settles a row and counts it, and returns it after an edit by hand.
pub fn Sweep.revise(edit self, row: Row, revision: Revision) -> Row? {
  from row, revision
  claim result == @job.revise(@job.settle(row), revision) and @has_only_counted_since(old self)

  settled = @settle(row)
  revised = try @job.revise(settled, revision)

  // An adjustment can make the row need its old amount, or stop needing it. A typed amount drops it
  // too, but the count has never followed that, or a removal (NOTES.md).
  if revision.amount is :add(_) {
    @saved += Int(@job.has_saved(revised)) - Int(@job.has_saved(settled))
  }

  revised
}

// Returns the rows of the page at the cursor as they should be stored, in the same order.
pub fn Sweep.settle_page(edit self, rows: [Row]) -> List<Row> {
  from rows
  claim @has_only_counted_since(old self) and result.size == rows.size
  claim every row in rows {
    if @job.is_pending(row) and @job.phase is :applying { @rewritten > 0 }
  }

  claim every at in 0..rows.size { result[at] == @job.settle(rows[at]) }
  claim every at in 0..rows.size { @job.settles_to(rows[at], result[at]) }

  // What's stored adds up to what readers were already seeing, to the cent.
  claim result.sum(row => row.line.cents) == rows.sum(row => @job.visible_cents(row) else 0)

  var settled = List<Row>()
  for row in rows { settled.push(@settle(row)) }
  settled
}

// Fails unless every line that qualified has been rewritten once, or is one of those still pending.
pub fn Sweep.check_count(self, pending: Size) {
  found = @rewritten + pending
  if found != @scope.lines {
    fail Damaged { reason: "{@scope.lines} lines qualified, but the job found {found}" }
  }
}

// Moves the cursor past a page that has been settled. After the last one, the job is over.
pub fn Sweep.advance(edit self) {
  require @job.phase.is_active, @cursor < @end

  @cursor += 1
  if @cursor < @end { return }
  if @job.phase is :applying { @check_count(pending: 0) }
  @job.phase = if @job.phase is :applying { :finished } else { :canceled }
}

// Turns the job around. A row that it has changed may have moved to any page, so it covers them
// all.
pub fn Sweep.cancel(edit self, page_count: Size) {
  require @job.phase is :applying

  @job.phase = if @rewritten == 0 { :canceled } else { :canceling }
  @cursor = 0
  @end = page_count
}
