// Statement lines, and the filters that choose among them.
import time { YearMonth }

pub type Cents = Int

// A line borrows its text from the page or the input that it was read from.
pub data Line { payee: Str, territory: Str, period: YearMonth, cents: Cents, note: Str = "" }

// A line has to meet every condition that's given. The bounds are inclusive.
pub data Filter {
  payee: Text? = none,
  territory: Text? = none,
  first_period: YearMonth? = none,
  last_period: YearMonth? = none,
  min_cents: Cents? = none,
  max_cents: Cents? = none,
}

spec fn months_since_year_zero(period: YearMonth) -> Int { period.year * 12 + period.month - 1 }

pub fn Filter.matches(self, line: Line) -> Bool {
  spec month = months_since_year_zero(line.period)
  claim result
    == ((@payee is none or @payee == line.payee)
      and (@territory is none or @territory == line.territory)
      and (if @first_period is some(first) { months_since_year_zero(first) <= month })
      and (if @last_period is some(last) { month <= months_since_year_zero(last) })
      and (if @min_cents is some(least) { least <= line.cents })
      and (if @max_cents is some(most) { line.cents <= most }))

  if @payee is some(payee) and line.payee != payee { return false }
  if @territory is some(territory) and line.territory != territory { return false }
  if @first_period is some(first) and line.period < first { return false }
  if @last_period is some(last) and line.period > last { return false }
  if @min_cents is some(least) and line.cents < least { return false }
  if @max_cents is some(most) and line.cents > most { return false }
  true
}

// Re-rating up to one month and then from the next neither skips a line nor takes it twice.
pub proof fn adjacent_periods_share_no_line(
  filter: Filter,
  line: Line,
  last: YearMonth,
  next: YearMonth,
) {
  require filter.first_period is none, filter.last_period is none
  require months_since_year_zero(next) == months_since_year_zero(last) + 1

  spec is_earlier = Filter { ..filter, last_period: last }.matches(line)
  spec is_later = Filter { ..filter, first_period: next }.matches(line)
  claim Int(is_earlier) + Int(is_later) == Int(filter.matches(line))
}

// A rule for one payee never touches another's money, and a note never decides anything.
pub proof fn only_the_named_payee_matches(filter: Filter, line: Line, note: Str) {
  claim if filter.payee is some(payee) and payee.bytes != line.payee.bytes {
    not filter.matches(line)
  }

  claim filter.matches(Line { ..line, note }) == filter.matches(line)
}

// What an edit does to an amount. `add` is an adjustment.
pub type Correction = keep | set(Cents) | add(Cents)

// Returns the new amount, or none if it's too large to store.
pub fn Correction.apply(self, cents: Cents) -> Cents? {
  match self {
    :keep => cents
    :set(typed) => typed
    :add(extra) => cents.checked_add(extra)
  }
}

// An edit by hand. A field that's none stays as it is.
pub data Revision {
  payee: Str? = none,
  territory: Str? = none,
  period: YearMonth? = none,
  amount: Correction = :keep,
  note: Str? = none,
}

// Returns none if the new amount is too large to store.
pub fn Line.revised(self, revision: Revision) -> Line? {
  claim (result is none)
    == (revision.amount is :add(extra)
      and not (Int.min_value() <= @cents + extra <= Int.max_value()))

  claim if result is some(line) {
    line.payee == (revision.payee else @payee)
      and line.territory == (revision.territory else @territory)
      and line.period == (revision.period else @period)
      and line.note == (revision.note else @note)
      and match revision.amount {
        :keep => line.cents == @cents
        :set(typed) => line.cents == typed
        :add(extra) => line.cents - @cents == extra
      }
  }

  Line {
    payee: revision.payee else @payee,
    territory: revision.territory else @territory,
    period: revision.period else @period,
    cents: try revision.amount.apply(@cents),
    note: revision.note else @note,
  }
}

// An amendment that's repeated, as after a commit that wasn't confirmed, does no more than one,
// unless it's an adjustment.
pub proof fn revising_twice_is_harmless(line: Line, revision: Revision) {
  require revision.amount is not :add(_)

  claim line.revised(revision) is some(once) and once.revised(revision) == once
}
