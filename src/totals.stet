// Adds up lines in whole cents.
import csv
import ./groups { GroupBy, Groups }
import ./line { Filter, Line }
import ./money
import ./tally { Tally }

pub data Total { lines: Size = 0, cents: i128 = 0 }

pub fn Total.add(edit self, line: Line) {
  claim @lines == old @lines + 1 and @cents == old @cents + line.cents

  @lines += 1
  @cents += line.cents
}

spec fn Total.is_of(self, lines: [Line]) -> Bool {
  @lines == lines.size and @cents == lines.sum(line => line.cents)
}

pub type Totals {
  pub readonly filter: read Filter,
  pub readonly by: GroupBy?,
  overall: Total = Total {},
  groups: Groups<Total> = Groups(),
  pub readonly added: ProofOnly<List<Line>> = proof_only([]),
}
  claim if @by is none { @overall.is_of(@added) }
  claim if @by is some(by) {
    @groups.describe(by, @added, (total, lines) => total.is_of(lines))
  }

pub fn Totals.new(filter: Filter, by: GroupBy?) -> Totals {
  from filter

  Totals { filter, by }
}

pub Totals is Tally {
  fn count(edit self, line: Line) -> Bool {
    if @filter.matches(line) { @add(line) }
    true
  }

  spec fn has_counted(self, earlier: Totals, lines: [Line]) -> Bool {
    identical(@filter, earlier.filter)
      and @by == earlier.by
      and @added == earlier.added + lines.filter(line => @filter.matches(line))
  }
}

fn Totals.add(edit self, line: Line) {
  claim @added == old @added + [line] and @by == old @by and identical(@filter, old @filter)

  if @by is some(by) {
    @groups.add(by, line, Total {}, (edit total) => total.add(line))
    proof groups.joining_a_group(
      @groups,
      old @groups,
      by,
      @added,
      line,
      (total, lines) => total.is_of(lines),
    )
  } else {
    @overall.add(line)
  }

  @added = proof_only(@added + [line])
}

spec fn Total.row_bytes(self, name: Text) -> List<u8> {
  csv.format_row([name, "{@lines}", money.format(@cents)], 3, ',') + ['\n']
}

pub fn Totals.report(self) -> Text {
  claim if @by is none {
    result
      == "lines,amount\n".bytes
        + signed_decimal(@added.size)
        + [',']
        + fixed_point_text(@added.sum(line => line.cents), 2)
        + ['\n']
  }

  claim if @by is some(by) {
    result
      == "{by.name},lines,amount\n".bytes + @groups.rows((name, total) => total.row_bytes(name))
  }

  by = @by else return "lines,amount\n{@overall.lines},{money.format(@overall.cents)}\n"
  var text = "{by.name},lines,amount\n"
  @groups.each_sorted((name, total) => {
    csv.add_exact_row(edit text, [name, "{total.lines}", money.format(total.cents)], ',', :lf)
  })

  text
}
