// Adds up lines in whole cents.
import csv
import ./line { Filter, Line }
import ./money
import ./tally { Tally }

pub type GroupBy = payee | territory | period

pub data Total { lines: Size = 0, cents: i128 = 0 }

pub fn Total.add(edit self, line: Line) {
  claim @lines == old @lines + 1 and @cents == old @cents + line.cents

  @lines += 1
  @cents += line.cents
}

spec fn Total.is_of(self, lines: [Line]) -> Bool {
  @lines == lines.size and @cents == lines.sum(line => line.cents)
}

spec fn GroupBy.name_of(self, line: Line) -> [u8] {
  match self {
    :payee => line.payee.bytes
    :territory => line.territory.bytes
    :period => "{line.period}".bytes
  }
}

pub type Totals {
  pub readonly filter: read Filter,
  pub readonly by: GroupBy?,
  overall: Total = Total {},
  groups: Map<Text, Total> = Map(),
  pub readonly added: ProofOnly<List<Line>> = proof_only([]),
}
  claim if @by is none { @overall.is_of(@added) }
  // Each line is in its own group's total and in no other, and no group is empty.
  claim if @by is some(by) {
    (every line in @added {
      any name, _ in @groups { name.bytes == by.name_of(line) }
    })
      and every name, total in @groups {
        total.lines > 0 and total.is_of(@added.filter(line => by.name_of(line) == name.bytes))
      }
  }

pub fn Totals.new(filter: Filter, by: GroupBy?) -> Totals {
  from filter

  Totals { filter, by }
}

pub Totals is Tally {
  fn count(edit self, line: Line) -> Bool {
    if @filter.matches(line) { @add(line) }
    true
  }

  spec fn has_counted(self, earlier: Totals, lines: [Line]) -> Bool {
    identical(@filter, earlier.filter)
      and @by == earlier.by
      and @added == earlier.added + lines.filter(line => @filter.matches(line))
  }
}

fn Totals.add(edit self, line: Line) {
  claim @added == old @added + [line] and @by == old @by and identical(@filter, old @filter)

  match @by {
    none => @overall.add(line)
    some(:payee) => @groups.get_or_insert(line.payee, Total {}).add(line)
    some(:territory) => @groups.get_or_insert(line.territory, Total {}).add(line)
    some(:period) => @groups.get_or_insert("{line.period}", Total {}).add(line)
  }

  @added = proof_only(@added + [line])
}

spec fn Total.row_bytes(self, name: Text) -> List<u8> {
  csv.format_row([name, "{@lines}", money.format(@cents)], 3, ',') + ['\n']
}

// Groups are sorted, so the report doesn't depend on the order in which rows are stored.
pub fn Totals.report(self) -> Text {
  claim if @by is none {
    result
      == "lines,amount\n".bytes
        + signed_decimal(@added.size)
        + [',']
        + fixed_point_text(@added.sum(line => line.cents), 2)
        + ['\n']
  }

  claim if @by is some(by) {
    result
      == "{by.name},lines,amount\n".bytes + @groups.keys()
        .sorted()
        .flat_map(name => (@groups.get(name) else Total {}).row_bytes(name))
  }

  by = @by else return "lines,amount\n{@overall.lines},{money.format(@overall.cents)}\n"
  var text = "{by.name},lines,amount\n"
  for name in @groups.keys().sorted() {
    total = @groups[name]
    csv.add_exact_row(edit text, [name, "{total.lines}", money.format(total.cents)], ',', :lf)
  }

  text
}
