// The table of statement lines, as accountants see it.
import bytes { Bytes }
import ./coverage { is_covered, may_hold, may_move }
import ./groups { GroupBy }
import ./job { Job, JobNumber, LineId, Row }
import ./line { Cents, Filter, Line, Revision }
import ./listing {
  Entry, entries_of, is_rerated, lines_of, matching, shows_removal, shows_revision, taken_back,
  taken_by,
}
import ./page
import ./page_file { Damaged, capacity, pages_read_back }
import ./placement { all_rows }
import ./preview { Breakdown, Preview }
import ./rows { Layout, Page, Rows }
import ./rule { Rule }
import ./store { Access, Store, TableFolder }
import ./sweep { Sweep }
import ./tally { Tally }
import ./totals { Totals }

const lines_per_flush = 4096

// Rows that move change other pages too, so a step ends early if it has changed this many for each
// page that it was to sweep. That keeps the journal small however scattered the rows are.
const changed_pages_per_swept = 4

pub type Refusal =
  | no_such_line(LineId)
  | too_much_text
  | no_job
  | job_is_active(JobNumber)
  | job_has_finished(JobNumber)
  | nothing_qualifies
  | out_of_range(LineId)

pub fn Refusal.message(self) -> Text {
  match self {
    :no_such_line(id) => "there's no line {id}"
    :too_much_text => page.too_much_text
    :no_job => "no job has been started"
    :job_is_active(number) => "job {number} isn't over, so run it to its end first"
    :job_has_finished(number) => "job {number} has finished, so it's too late to cancel it"
    :nothing_qualifies => "no line qualifies"
    :out_of_range(id) => "the new amount of line {id} would be too large"
  }
}

// `sweep` is the latest job, which may be over.
data Header { layout: Layout, sweep: Sweep? = none }

Header is Bytes { is_saved = true }

// Changes to a Ledger take effect when it's committed. After a failure, drop it.
pub type Ledger { rows: Rows, pub readonly sweep: Sweep? }
  // Every row that's pending stays between the cursor and the end, and no stamp is above the job's.
  claim every pub method {
    if succeeds and (old self).is_sound() and pages_read_back() { @is_sound() }
  }
  // Only starting, stepping and canceling change the job.
  claim every pub method except [start, step, cancel] { @sweep?.job == (old @sweep)?.job }

spec fn Ledger.is_sound(self) -> Bool { is_covered(@sweep, @rows.pages) }

// The lines that readers see, in the order that they're stored.
spec fn Ledger.shown(self) -> List<Entry> { entries_of(@sweep?.job, all_rows(@rows.pages)) }

// The lines that they'd see after a cancel.
spec fn Ledger.originals(self) -> List<Entry> {
  entries_of(taken_back(@sweep?.job), all_rows(@rows.pages))
}

spec fn Ledger.has_active_job(self) -> Bool {
  @sweep is some(latest) and latest.job.phase.is_active
}

// Readers see the same lines as they did, and so would they after a cancel, if it isn't too late.
spec fn Ledger.reads_as(self, earlier: Ledger) -> Bool {
  is_permutation(@shown(), earlier.shown())
    and if @has_active_job() { is_permutation(@originals(), earlier.originals()) }
}

// This line has been added, as it was given, and a cancel would leave it alone.
spec fn Ledger.has_added(self, earlier: Ledger, line: Line) -> Bool {
  id = @rows.layout.last_id
  id == earlier.rows.layout.last_id + 1
    and is_permutation(@shown(), earlier.shown() + [Entry { id, line }])
    and is_permutation(@originals(), earlier.originals() + [Entry { id, line }])
}

fn decode_header(saved: [u8]) -> Header {
  bytes.try_decode<Header>(saved) else fail Damaged { reason: "the table's header can't be read" }
}

pub fn create(folder: Path) {
  store.create(folder, bytes.encode(Header { layout: Layout {} }))
}

// This doesn't wait for a step or an edit that's under way.
pub fn latest_sweep(folder: TableFolder) -> Sweep? {
  decode_header(store.read_header(folder)).sweep
}

pub fn Ledger.open(folder: TableFolder, access: Access) -> Ledger {
  opened = Store.open(folder, access)
  header = decode_header(opened.header)
  Ledger { rows: Rows.new(opened, header.layout), sweep: header.sweep }
}

pub fn Ledger.commit(take self) {
  header = bytes.encode(Header { layout: @rows.layout, sweep: @sweep })
  (take @rows).commit(header)
}

// Every read goes through this, so nobody sees an amount that a job has yet to bring up to date.
fn Ledger.view(self, row: Row) -> Line {
  from row
  claim result == listing.entry_of(@sweep?.job, row).line

  if @sweep is some(latest) { latest.job.view(row) } else { row.line }
}

pub fn Ledger.add(edit self, line: Line) -> LineId {
  claim if succeeds {
    @has_added(old self, line) and result == @rows.layout.last_id
  }

  if not page.fits_in_page(line) { fail Refusal.too_much_text }
  id = @rows.new_id()
  row = if @sweep is some(latest) { latest.job.exempt(id, line) } else { Row { id, line } }
  @rows.place(row)
  proof listing.gaining_rows(@sweep?.job, @rows.pages, old @rows.pages, [row])
  proof listing.gaining_rows(taken_back(@sweep?.job), @rows.pages, old @rows.pages, [row])
  id
}

// Like `add`, for any number of lines in one commit. It writes new pages out as it goes.
pub fn Ledger.append(edit self, line: Line) {
  claim if succeeds { @has_added(old self, line) }

  @rows.skip_to_last_page()
  id = @add(line)
  if id % lines_per_flush == 0 { @rows.flush_new_pages() }
}

fn Ledger.page_with(self, id: LineId) -> Page {
  claim if succeeds and pages_read_back() { result.is_among(@rows.pages) }

  @rows.read_page(@rows.locate(id) else fail Refusal.no_such_line(id))
}

// A line's amount on either side of an edit, as readers see it.
pub data Amended { before: Cents, after: Cents }

pub fn Ledger.revise(edit self, id: LineId, revision: Revision) -> Amended {
  // One line is revised, both as readers see it and as a cancel would leave it, and no other.
  claim if succeeds and (old self).is_sound() and pages_read_back() {
    any row in all_rows(old @rows.pages) {
      row.id == id
        and result.before == listing.entry_of(@sweep?.job, row).line.cents
        and revision.amount.apply(result.before) == result.after
        and shows_revision(@sweep?.job, @rows.pages, old @rows.pages, row, revision)
        and shows_revision(taken_back(@sweep?.job), @rows.pages, old @rows.pages, row, revision)
    }
  }

  found = @page_with(id).find(id)
  row = found.row
  cents_before = @view(row).cents
  revised = if edit @sweep is some(latest) {
    latest.revise(row, revision) else fail Refusal.out_of_range(id)
  } else {
    Row { id, line: row.line.revised(revision) else fail Refusal.out_of_range(id) }
  }

  if not page.fits_in_page(revised.line) { fail Refusal.too_much_text }
  @rows.exchange(found, [revised])
  proof if (old self).is_sound() and pages_read_back() {
    prove may_hold(old @sweep, found.number, row) and may_move(@sweep, revised)
    coverage.exchanging_a_row(@sweep, old @sweep, @rows.pages, old @rows.pages, row, [revised])
    listing.revising_a_row(@sweep?.job, @rows.pages, old @rows.pages, row, revised, revision)
  }

  Amended { before: cents_before, after: revised.line.cents }
}

pub fn Ledger.remove(edit self, id: LineId) {
  // One line is removed, and a cancel doesn't bring it back.
  claim if succeeds and pages_read_back() {
    any row in all_rows(old @rows.pages) {
      row.id == id
        and shows_removal(@sweep?.job, @rows.pages, old @rows.pages, row)
        and shows_removal(taken_back(@sweep?.job), @rows.pages, old @rows.pages, row)
    }
  }

  found = @page_with(id).find(id)
  if edit @sweep is some(latest) { _ = latest.settle(found.row) }
  @rows.exchange(found, [])
  @rows.forget(id)
  proof if pages_read_back() {
    listing.removing_a_row(@sweep?.job, @rows.pages, old @rows.pages, found.row)
    if (old self).is_sound() {
      coverage.exchanging_a_row(@sweep, old @sweep, @rows.pages, old @rows.pages, found.row, [])
    }
  }
}

pub fn Ledger.each_line<E>(self, filter: Filter, visit: fn(LineId, Line) fails E) {
  @rows.each_by_id(row => {
    line = @view(row)
    if filter.matches(line) { visit(row.id, line) }
  })
}

// Hands over every line as readers see it, in the order that they're stored. That's quicker than
// going through `each_line`.
fn Ledger.scan<T: Tally>(self, edit tally: T) {
  claim if succeeds and pages_read_back() { tally.has_counted(old tally, lines_of(@shown())) }

  for number in 0..@rows.page_count() {
    spec earlier = all_rows(@rows.pages[..number])

    invariant if pages_read_back() {
      tally.has_counted(old tally, lines_of(entries_of(@sweep?.job, earlier)))
    }

    stored = @rows.read_page(number).rows()
    for at, row in stored {
      invariant if pages_read_back() {
        tally.has_counted(old tally, lines_of(entries_of(@sweep?.job, earlier + stored[..at])))
      }

      proof listing.showing_one_more(@sweep?.job, earlier + stored[..at], row)
      prove earlier + stored[..at + 1] == earlier + stored[..at] + [row]
      if not tally.count(@view(row)) { fail Refusal.out_of_range(row.id) }
    }
  }
}

// Adds up the lines that match, as readers see them.
pub fn Ledger.total(self, filter: Filter, by: GroupBy?) -> Totals {
  from filter
  claim if succeeds and pages_read_back() {
    result.by == by and result.added == matching(filter, @shown())
  }

  var sums = Totals.new(filter, by)
  @scan(edit sums)
  sums
}

pub fn Ledger.with_line(self, id: LineId, visit: fn(Line)) {
  visit(@view(@page_with(id).find(id).row))
}

// Works out what the rule would do to the lines that readers see.
pub fn Ledger.preview(self, rule: Rule, by: Breakdown?) -> Preview {
  from rule
  claim if succeeds and pages_read_back() {
    identical(result.rule, rule) and result.by == by and result.taken == taken_by(rule, @shown())
  }

  var preview = Preview.new(rule, by)
  @scan(edit preview)
  preview
}

// `idle_rates` is how many of a card's rows took no line.
pub data Started { sweep: Sweep, idle_rates: Size }

// Records the rule, and changes no page. From this commit on, readers see the whole change.
pub fn Ledger.start(edit self, rule: Rule) -> Started {
  claim if succeeds and pages_read_back() {
    result.sweep.scope.describes(rule, taken_by(rule, (old self).shown()))
      and every line in taken_by(rule, (old self).shown()) { rule.apply(line) is not none }
  }

  claim if succeeds and (old self).is_sound() and pages_read_back() {
    is_rerated(@shown(), (old self).shown(), rule)
      and @originals() == (old self).shown()
      and @has_active_job()
  }

  last_number = @sweep?.job.number else 0
  if @sweep is some(latest) and latest.job.phase.is_active {
    fail Refusal.job_is_active(latest.job.number)
  }

  // This reads the whole table, since a change that has appeared can't fail halfway on a large
  // amount.
  preview = @preview(rule, none)
  scope = preview.overall
  if scope.lines == 0 { fail Refusal.nothing_qualifies }
  started = Sweep { job: Job { number: last_number + 1, rule }, scope, end: @rows.page_count() }
  @sweep = started
  prove if (old self).is_sound() {
    every row in all_rows(@rows.pages) {
      row.stamp <= last_number
        and listing.entry_of((old @sweep)?.job, row) == Entry { id: row.id, line: row.line }
    }
  }

  Started { sweep: started, idle_rates: preview.idle_rates() }
}

// Settles the page at the cursor, and moves the cursor past it.
fn Ledger.sweep_page(edit self) {
  require @sweep is some(active) and active.job.phase.is_active and active.cursor < active.end
  claim if succeeds and (old self).is_sound() and pages_read_back() {
    @is_sound() and @reads_as(old self)
  }

  claim if succeeds and old @sweep is some(was) { @sweep is some(now) and now.has_advanced(was, 1) }

  spec was_sound = @is_sound()
  spec before = @rows.pages
  edit active = @sweep else never
  spec first = active
  number = active.cursor
  stored = @rows.read_page(number).rows()
  if stored.any(row => active.job.is_pending(row)) {
    settled = active.settle_page(stored)
    @rows.rewrite(number, settled)
    spec kept = page.pack(settled, capacity).1
    proof if was_sound and pages_read_back() {
      coverage.settling_a_page(active, first, @rows.pages, before, number, settled, kept)
      listing.settling_a_page(active.job, @rows.pages, before, number, settled, kept)
    }
  }

  prove if was_sound and pages_read_back() {
    is_covered(active, @rows.pages)
      and number < @rows.pages.size
      and every row in @rows.pages[number] { not active.job.is_pending(row) }
  }

  spec job = active.job
  active.advance()
  proof if was_sound and pages_read_back() { listing.agreeing_jobs(active.job, job, @rows.pages) }
}

// Settles up to `max_pages` pages at the cursor. Those pages, the rows that moved out of them and
// the cursor are then committed together. Returns false if there was nothing to do.
pub fn Ledger.step(edit self, max_pages: Int) -> Bool {
  require max_pages >= 1

  // Each step brings the job nearer to an end that doesn't move.
  claim if succeeds { result == (old self).has_active_job() }
  claim if succeeds { @sweep?.job.number == (old @sweep)?.job.number }
  claim if succeeds and result and old @sweep is some(was) and was.cursor < was.end {
    @sweep is some(now)
      and now.end == was.end
      and now.cursor > was.cursor
      and @has_active_job() == (now.cursor < now.end)
  }

  // Wherever its rows move, a step changes nothing that readers see, or would see after a cancel.
  claim if succeeds and (old self).is_sound() and pages_read_back() { @reads_as(old self) }

  latest = @sweep else return false
  if not latest.job.phase.is_active { return false }
  spec first = latest
  for done in 0..min(max_pages, latest.end - latest.cursor) {
    invariant if first.cursor < first.end { @sweep is some(now) and now.has_advanced(first, done) }
    invariant if (old self).is_sound() and pages_read_back() { @is_sound() and @reads_as(old self) }

    @sweep_page()
    if @rows.changed_page_count() / changed_pages_per_swept >= max_pages { break }
  }

  true
}

// Changes no page. From this commit on, readers see the original amounts, and steps restore them.
pub fn Ledger.cancel(edit self) -> Sweep {
  claim fails == (old @sweep is none or (old @sweep)?.job.phase == :finished)
  claim if succeeds and (old self).is_sound() {
    @shown() == (old self).originals() and @originals() == @shown()
  }

  edit latest = @sweep else fail Refusal.no_job
  match latest.job.phase {
    :applying => latest.cancel(@rows.page_count())
    :canceling | :canceled => {}
    :finished => fail Refusal.job_has_finished(latest.job.number)
  }

  latest
}

// Checks the whole table, and that the job has left nothing behind. Returns the number of lines.
pub fn Ledger.verify(self) -> Size {
  var pending = 0
  count = @rows.verify((number, row) => {
    if @sweep is some(latest) and latest.job.is_pending(row) {
      if not (latest.cursor <= number < latest.end) {
        fail Damaged { reason: "line {row.id} is where the job won't reach it" }
      }

      pending += 1
    }
  })

  if @sweep is some(latest) and latest.job.phase is :applying { latest.check_count(pending) }
  count
}
