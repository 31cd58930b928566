// Statement lines, and the filters that choose among them.
import time { YearMonth }

pub type Cents = Int

// A line borrows its text from the page or the input that it was read from.
pub data Line { payee: Str, territory: Str, period: YearMonth, cents: Cents, note: Str = "" }

// A line has to meet every condition that's given. The bounds are inclusive.
pub data Filter {
  payee: Text? = none,
  territory: Text? = none,
  first_period: YearMonth? = none,
  last_period: YearMonth? = none,
  min_cents: Cents? = none,
  max_cents: Cents? = none,
}

pub fn Filter.matches(self, line: Line) -> Bool {
  if @payee is some(payee) and line.payee != payee { return false }
  if @territory is some(territory) and line.territory != territory { return false }
  if @first_period is some(first) and line.period < first { return false }
  if @last_period is some(last) and line.period > last { return false }
  if @min_cents is some(least) and line.cents < least { return false }
  if @max_cents is some(most) and line.cents > most { return false }
  true
}

// An edit by hand. A field that's none stays as it is.
pub data Revision {
  payee: Str? = none,
  territory: Str? = none,
  period: YearMonth? = none,
  cents: Cents? = none,
  note: Str? = none,
}

pub fn Line.revised(self, revision: Revision) -> Line {
  Line {
    payee: revision.payee else @payee,
    territory: revision.territory else @territory,
    period: revision.period else @period,
    cents: revision.cents else @cents,
    note: revision.note else @note,
  }
}
