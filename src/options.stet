// The command line.
import cli
import time { YearMonth }
import ./job { LineId }
import ./line { Line }
import ./money { Money }

// Keeps royalty statement lines in FOLDER, and re-rates them in resumable steps.
pub data Options { folder: cli.File, command: Command }

pub Options is cli.Cli { folder as "FOLDER", command as "COMMAND" }

pub type Command =
  | init              // create an empty table
  | add(NewLine)      // add a line
  | show(id: LineId)  // print a line

pub data NewLine {
  payee: Text,
  territory: Text,
  period: YearMonth,  // a month, such as 2026-11
  amount: Money,      // such as 12.50
  note: Text = "",
}

pub fn NewLine.line(self) -> Line {
  Line { payee: @payee, territory: @territory, period: @period, cents: @amount.cents, note: @note }
}
