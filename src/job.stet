// What a job means for one row: what readers see, what gets stored, and how to take it back.
//
// Nothing here depends on where a row is or where the cursor is. Each row carries the number of the
// last job that dealt with it, so it can move anywhere and be visited any number of times.
import ./line { Cents, Line, Revision }
import ./rule { Rule }

pub type LineId = Int where it >= 1
pub type JobNumber = Int where it >= 1

// The number of the last job that dealt with a row, or 0.
pub type Stamp = Int where it >= 0

// How to take back what the stamped job did to a row's amount. `reverse` names the rate to run
// backward, since the row's new amount or an amendment can make it meet another.
pub type Undo = not_needed | reverse(rate: Size) | restore(Cents)

// A line as it's stored. Its amount may be out of date, so read it through `Job.view`.
pub data Row { id: LineId, line: Line, stamp: Stamp = 0, undo: Undo = :not_needed }

pub table Phase | is_active: Bool {
  applying      | true
  canceling     | true
  finished      | false
  canceled      | false
}

pub data Job { number: JobNumber, rule: Rule, phase: Phase = :applying }

// Returns true if the row is stored with this job's change in it.
fn Job.has_rewritten(self, row: Row) -> Bool {
  row.stamp == @number and row.undo is not :not_needed
}

// Returns true if the row holds an old amount for this job to go back to, should it be canceled.
pub fn Job.has_saved(self, row: Row) -> Bool {
  @phase is :applying and row.stamp == @number and row.undo is :restore(_)
}

// Returns true if the job has yet to rewrite this row, or to restore it.
pub fn Job.is_pending(self, row: Row) -> Bool {
  match @phase {
    :applying => row.stamp != @number and @rule.rate_for(row.line) is not none
    :canceling => @has_rewritten(row)
    :finished | :canceled => false
  }
}

// Returns the amount that the row would have if this job had never started.
pub fn Job.original_cents(self, row: Row) -> Cents? {
  if row.stamp != @number { return row.line.cents }
  match row.undo {
    :not_needed => row.line.cents
    :reverse(rate) => @rule.unapply_rate(rate, row.line.cents)
    :restore(cents) => cents
  }
}

// Returns the amount that readers see. It's none only if the rule takes it out of range, and such a
// job isn't allowed to start.
pub fn Job.visible_cents(self, row: Row) -> Cents? {
  claim if @phase is :canceling { result == @original_cents(row) }
  claim if not @is_pending(row) { result == row.line.cents }

  match @phase {
    :applying => if row.stamp == @number { row.line.cents } else { @rule.apply(row.line) }
    :canceling => @original_cents(row)
    :finished | :canceled => row.line.cents
  }
}

pub fn Job.view(self, row: Row) -> Line {
  from row
  claim @visible_cents(row) == result.cents
  claim result == Line { ..row.line, cents: result.cents }

  cents = @visible_cents(row) else panic("every new amount was checked when the job started")
  Line { ..row.line, cents }
}

// What's true of a row's settled form, for claims that can't suppose that `settle` returns.
pub spec fn Job.settles_to(self, row: Row, settled: Row) -> Bool {
  not @is_pending(settled)
    and settled.stamp <= max(row.stamp, @number)
    and (settled == row or @is_pending(row))
    and @visible_cents(settled) == @visible_cents(row)
    and @original_cents(settled) == @original_cents(row)
    and settled.id == row.id
    and settled.line == Line { ..row.line, cents: settled.line.cents }
}

// Returns the row with what readers already see stored in it.
pub fn Job.settle(self, row: Row) -> Row {
  from row
  claim @settles_to(row, result) and result.line == @view(row)

  // An old amount is saved only if the arithmetic doesn't give it back.
  claim if @is_pending(row) and result.undo is :restore(_) {
    @rule.first_change(row.line) is some(change)
      and change.unapply(result.line.cents) != row.line.cents
  }

  if not @is_pending(row) { return row }
  line = @view(row)
  if @phase is :canceling { return Row { id: row.id, line } }

  rate = @rule.rate_for(row.line) else panic("a rate takes each row that's pending")
  is_reversible = @rule.unapply_rate(rate, line.cents) == row.line.cents
  undo: Undo = if is_reversible { :reverse(rate) } else { :restore(row.line.cents) }
  Row { id: row.id, line, stamp: @number, undo }
}

// Returns the row for a line that's written after the job started, which the job must leave alone.
pub fn Job.exempt(self, id: LineId, line: Line) -> Row {
  from line
  claim result.id == id and result.line == line and not @is_pending(result)
  claim @visible_cents(result) == line.cents and @original_cents(result) == line.cents

  Row { id, line, stamp: if @phase.is_active { @number } else { 0 } }
}

// A row that has saved its old amount no longer says which rate took it, but any that gives it back
// will do.
fn Job.undo_between(self, original: Cents, cents: Cents) -> Undo {
  for rate in 0..@rule.rate_count() {
    if @rule.unapply_rate(rate, cents) == original { return :reverse(rate) }
  }

  :restore(original)
}

// Returns the row after an edit by hand. It has to be settled first, so that an edit can't bring it
// under the rule or take it out. A cancel leaves its amount as if the edit had been made with no
// job, so a typed amount stays, and an adjustment is added to the original. Returns none if either
// amount would be too large.
pub fn Job.revise(self, row: Row, revision: Revision) -> Row? {
  from row, revision
  proved require not @is_pending(row)

  claim if result is some(revised) {
    not @is_pending(revised)
      and revised.id == row.id
      and @view(row).revised(revision) == revised.line
  }

  claim if result is some(revised) and @phase.is_active {
    match revision.amount {
      :keep => @original_cents(revised) == @original_cents(row)
      :set(typed) => @original_cents(revised) == typed
      :add(extra) => @original_cents(row) is some(was) and @original_cents(revised) == was + extra
    }
  }

  // It's only refused if the amount doesn't fit, either now or after a cancel.
  claim if result is none {
    @view(row).revised(revision) is none
      or (@phase is :applying
        and @original_cents(row) is some(was)
        and revision.amount.apply(was) is none)
  }

  // An adjusted row saves its old amount only if the arithmetic doesn't give it back.
  claim if revision.amount is :add(_)
      and result is some(revised)
      and revised.undo is :restore(saved) {
    every rate in 0..@rule.rate_count() { @rule.unapply_rate(rate, revised.line.cents) != saved }
  }

  line = try row.line.revised(revision)
  can_be_taken_back = @phase is :applying and @has_rewritten(row)
  if not can_be_taken_back { return @exempt(row.id, line) }

  match revision.amount {
    :keep => Row { ..row, line }
    :set(_) => @exempt(row.id, line)
    :add(extra) => {
      // Both of the row's amounts move, so its undo has to be worked out again.
      original = @original_cents(row) else panic("an undo is checked when it's recorded")
      Row { ..row, line, undo: @undo_between(try original.checked_add(extra), line.cents) }
    }
  }
}

// Whichever of two people goes first, both adjustments count in full, and a cancel loses neither of
// them and leaves none of the rule behind.
pub proof fn adjustments_add_up(job: Job, row: Row, first: Cents, second: Cents) {
  require job.phase is :applying, row.stamp < job.number

  claim if job.revise(job.settle(row), Revision { amount: :add(first) }) is some(once)
      and job.revise(job.settle(once), Revision { amount: :add(second) }) is some(twice) {
    job.view(twice).cents == job.rule.exact(row.line) + first + second
      and Job { ..job, phase: :canceling }.view(twice).cents == row.line.cents + first + second
  }
}

// However often the cursor comes across a row, the rule changes it once if it qualifies, and
// otherwise not at all. A cancel after any number of those visits gives back the exact line.
//
// This isn't a `proof fn`, because `settle` has a panic in it. A lemma may suppose that the calls
// in its own claim return, but not any number of them in a loop, as ordinary code may.
pub fn is_changed_once_and_restored(job: Job, row: Row, visits: Size) -> ProofOnly<Bool> {
  require job.phase is :applying, row.stamp < job.number
  claim result

  var stored = row
  for _ in 0..visits {
    invariant stored == row or job.settles_to(row, stored)

    stored = job.settle(stored)
  }

  finished = Job { ..job, phase: :finished }
  canceling = Job { ..job, phase: :canceling }
  canceled = Job { ..job, phase: :canceled }
  during = job.view(stored)
  after = finished.view(job.settle(stored))
  restored = canceled.view(canceling.settle(stored))

  proof_only(
    during.cents == job.rule.exact(row.line)
      and after == during
      and canceling.visible_cents(stored) == row.line.cents
      and restored == row.line
  )
}
