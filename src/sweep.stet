// A job's pass over the pages: its durable cursor, and counts of what it has done.
import bytes { Bytes }
import ./job { Job, Row }

// The lines that qualified when the job started, and their total before and after the change.
pub data Scope { lines: Size = 0, cents_before: i128 = 0, cents_after: i128 = 0 }

// Every row that's pending is in a page from `cursor` up to `end`. That holds because a row is
// always settled before it moves, so pages that are added later can't have one either.
pub data Sweep {
  job: Job,
  scope: Scope,
  cursor: Size = 0,
  end: Size,
  rewritten: Size = 0,
  saved: Size = 0,
  restored: Size = 0,
} where cursor <= end

pub Sweep is Bytes

// Counts a row that's about to be stored as settled, or removed.
pub fn Sweep.settle(edit self, row: Row) -> Row {
  from row
  claim result == @job.settle(row) and @job == old @job

  if not @job.is_pending(row) { return row }
  settled = @job.settle(row)
  if @job.phase is :canceling { @restored += 1 } else { @rewritten += 1 }
  if settled.undo is :restore(_) { @saved += 1 }
  settled
}
