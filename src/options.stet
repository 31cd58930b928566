// The command line.
import cli
import system
import time { YearMonth }
import ./groups { GroupBy }
import ./job { LineId }
import ./line { Correction, Filter, Line, Revision }
import ./money { Money }
import ./preview { Breakdown }
import ./rule { Change }

// Keeps royalty statement lines in FOLDER, and re-rates them in resumable steps.
pub data Options { folder: cli.File, command: Command }

pub Options is cli.Cli { folder as "FOLDER", command as "COMMAND" }

pub type Command =
  | init  // create an empty table
  | load(file: cli.FileOrDash)  // add all the lines of a CSV file, or none
  | add(NewLine)  // add a line
  | amend(id: LineId, Amendment)  // change some fields of a line
  | remove(id: LineId)  // remove a line
  | show(id: LineId)  // print a line
  | list(Selection)  // print lines as CSV
  | total(Selection, Grouping)  // count lines and add up their amounts
  | start(Selection, Pricing)  // record a rule, which takes effect at once
  | preview(Selection, Pricing, Splitting)  // print what a rule would do, and change nothing
  | run(Pace)  // work through the job, from wherever it stopped
  | cancel  // take the job back at once; run then restores the pages
  | status(Watching)  // print the latest job and its progress
  | check  // read the whole table, and report any damage

// Returns the CSV file that the command reads, if it has one.
pub fn Command.file(self) -> cli.FileOrDash? {
  match self {
    :load(file) => file
    :start(_, pricing) | :preview(_, pricing, _) => pricing.card
    else => none
  }
}

// Text as it was typed. A plain Text would take any bytes, and escape those that aren't UTF-8.
pub data Words { typed: Text }

pub Words is Shown, FromText {
  misfit = "must be UTF-8"

  fn text(self) -> Text { @typed }
  fn read(text: Str) -> Words? { Words { typed: try system.raw_name_bytes(text).into_text() } }
}

pub data NewLine {
  payee: Words,
  territory: Words,
  period: YearMonth,  // a month, such as 2026-11
  amount: Money,      // such as 12.50
  note: Words?,
}

pub NewLine is cli.Cli { period as "--period MONTH", amount as "--amount AMOUNT" }

pub fn NewLine.line(self) -> Line {
  Line {
    payee: @payee.typed,
    territory: @territory.typed,
    period: @period,
    cents: @amount.cents,
    note: @note?.typed else "",
  }
}

pub data Amendment {
  payee: Words?,
  territory: Words?,
  period: YearMonth?,
  amount: Money?,
  add: Money?,  // add this to the line's amount, such as 1.50 or -12
  note: Words?,
} where amount is none or add is none, "give either --add or --amount, but not both"

pub Amendment is cli.Cli {
  period as "--period MONTH", amount as "--amount AMOUNT", add as "--add AMOUNT"
}

fn Amendment.correction(self) -> Correction {
  if @add is some(extra) { return :add(extra.cents) }
  if @amount is some(typed) { :set(typed.cents) } else { :keep }
}

pub fn Amendment.revision(self) -> Revision {
  Revision {
    payee: @payee?.typed,
    territory: @territory?.typed,
    period: @period,
    amount: @correction(),
    note: @note?.typed,
  }
}

pub data Selection {
  payee: Words?,      // only this payee's lines
  territory: Words?,  // only this territory's
  from: YearMonth?,   // only this period and later ones
  to: YearMonth?,     // only this period and earlier ones
  min: Money?,        // only amounts of at least this
  max: Money?,        // only amounts of at most this
}

pub Selection is cli.Cli {
  from as "--from MONTH"
  to as "--to MONTH"
  min as "--min AMOUNT"
  max as "--max AMOUNT"
}

pub fn Selection.filter(self) -> Filter {
  Filter {
    payee: @payee?.typed,
    territory: @territory?.typed,
    first_period: @from,
    last_period: @to,
    min_cents: @min?.cents,
    max_cents: @max?.cents,
  }
}

pub data Grouping {
  by: GroupBy?,  // print a total for each of these
}

pub Grouping is cli.Cli { by as "--by" }

pub data Splitting {
  by: Breakdown?,  // print a row for each of these
}

pub Splitting is cli.Cli { by as "--by" }

pub type Multiplier = Decimal(9) where it > 0, "must be more than 0"

pub data Pricing {
  add: Money?,            // add this to each amount
  scale: Multiplier?,     // multiply each amount by this, such as 1.05
  set: Money?,            // replace each amount with this
  card: cli.FileOrDash?,  // change each line by the first row of this CSV file that it meets
}
  where Int(add is not none) + Int(scale is not none) + Int(set is not none) + Int(card is not none)
      == 1, "give exactly one of --add, --scale, --set and --card"

pub Pricing is cli.Cli {
  add as "--add AMOUNT", scale as "--scale FACTOR", set as "--set AMOUNT", card as "--card FILE"
}

pub fn Pricing.change(self) -> Change? {
  claim (result is none) == (@card is not none)

  if @add is some(extra) { return :add(extra.cents) }
  if @scale is some(factor) { return :scale(factor.units) }
  if @set is some(amount) { return :set(amount.cents) }
  none
}

pub type Count = Int where it >= 1, "must be at least 1"

pub data Pace {
  steps: Count?,       // stop after this many steps
  pages: Count = 128,  // how many pages of 8 KB a step covers
}

pub data Watching {
  watch: Bool,  // keep printing progress until the job is over
}
