// Adds up lines in whole cents.
import csv
import ./line { Line }
import ./money

pub type GroupBy = payee | territory | period

pub data Total { lines: Size = 0, cents: i128 = 0 }

pub fn Total.add(edit self, line: Line) {
  claim @lines == old @lines + 1 and @cents == old @cents + line.cents

  @lines += 1
  @cents += line.cents
}

pub type Totals { by: GroupBy?, overall: Total = Total {}, groups: Map<Text, Total> = Map() }

pub fn Totals.new(by: GroupBy?) -> Totals { Totals { by } }

pub fn Totals.add(edit self, line: Line) {
  match @by {
    none => @overall.add(line)
    some(:payee) => @groups.get_or_insert(line.payee, Total {}).add(line)
    some(:territory) => @groups.get_or_insert(line.territory, Total {}).add(line)
    some(:period) => @groups.get_or_insert("{line.period}", Total {}).add(line)
  }
}

// Groups are sorted, so the report doesn't depend on the order in which rows are stored.
pub fn Totals.report(self) -> Text {
  by = @by else return "lines,amount\n{@overall.lines},{money.format(@overall.cents)}\n"
  var text = "{by.name},lines,amount\n"
  for name in @groups.keys().sorted() {
    total = @groups[name]
    csv.add_exact_row(edit text, [name, "{total.lines}", money.format(total.cents)], ',', :lf)
  }

  text
}
