// Why the cursor misses no row: the rule that ties every stored row to the job, and its lemmas.
// None of this is built into the program.
import ./job { Row }
import ./placement { has_exchanged, has_gained }
import ./sweep { Sweep }

// Whether this row may be stored in page `number`.
pub spec fn may_hold(sweep: Sweep?, number: Int, row: Row) -> Bool {
  latest = sweep else return row.stamp == 0
  job = latest.job

  // The next job won't mistake the row for one that it has dealt with.
  has_past_stamp = row.stamp <= job.number
  is_within_reach = not job.is_pending(row) or latest.cursor <= number < latest.end

  // A cancel skips its pass if the job says that it has rewritten nothing.
  is_counted = latest.rewritten > 0 or row.stamp != job.number or row.undo is :not_needed

  // Neither a read nor a cancel can meet an amount that's out of range.
  has_amounts = job.visible_cents(row) is not none
    and (not job.phase.is_active or job.original_cents(row) is not none)
  has_past_stamp and is_within_reach and is_counted and has_amounts
}

pub spec fn is_covered(sweep: Sweep?, pages: [List<Row>]) -> Bool {
  every number in 0..pages.size {
    every row in pages[number] { may_hold(sweep, number, row) }
  }
}

// No page is at -1, so this row needs nothing from the cursor, and can go anywhere.
pub spec fn may_move(sweep: Sweep?, row: Row) -> Bool { may_hold(sweep, -1, row) }

// The rows that an edit leaves alone stay where the cursor will find them.
pub proof fn exchanging_a_row(
  later: Sweep?,
  earlier: Sweep?,
  after: [List<Row>],
  before: [List<Row>],
  removed: Row,
  added: [Row],
) {
  require (later is none and earlier is none)
    or (later is some(now) and earlier is some(was) and now.has_only_counted_since(was))
  require has_exchanged(after, before, removed, added), is_covered(earlier, before)
  require every row in added { may_move(later, row) }
  claim is_covered(later, after)
}

// Rows that have been settled can go anywhere, and leave nothing pending in their page.
pub proof fn settling_a_page(
  later: Sweep,
  earlier: Sweep,
  after: [List<Row>],
  before: [List<Row>],
  number: Int,
  settled: [Row],
  kept: Int,
) {
  require 0 <= number < before.size, 0 <= kept <= settled.size, settled.size == before[number].size
  require later.has_only_counted_since(earlier), is_covered(earlier, before)
  require every at in 0..settled.size { later.job.settles_to(before[number][at], settled[at]) }
  require every row in before[number] {
    if later.job.is_pending(row) and later.job.phase is :applying { later.rewritten > 0 }
  }

  require has_gained(after, before.with_item_at(number, settled[..kept]), settled[kept..])
  claim is_covered(later, after)
  claim number < after.size and every row in after[number] { not later.job.is_pending(row) }
}
