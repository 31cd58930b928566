// Adds up what a rule would do to some lines.
import csv
import ./groups { GroupBy, Groups }
import ./line { Line }
import ./money
import ./rule { Rule }
import ./sweep { Scope }
import ./tally { Tally }

// A preview is split by a kind of group, or else by the rows of its card.
pub table Breakdown | group: GroupBy? {
  payee             | :payee
  territory         | :territory
  period            | :period
  row               | none
}

claim every by: Breakdown {
  if by.group is some(group) { group.name == by.name } else { by is :row }
}

pub type Preview {
  pub readonly rule: read Rule,
  pub readonly by: Breakdown?,
  pub readonly overall: Scope = Scope {},
  by_rate: List<Scope>,
  groups: Groups<Scope> = Groups(),
  pub readonly taken: ProofOnly<List<Line>> = proof_only([]),
}
  claim @overall.describes(@rule, @taken)
  claim every line in @taken { @rule.apply(line) is not none }
  claim @by_rate.size == @rule.rate_count()
  claim every at, scope in @by_rate {
    scope.describes(@rule, @taken.filter(line => @rule.first_rate(line) == at))
  }
  claim if @by?.group is some(by) {
    @groups.describe(by, @taken, (scope, lines) => scope.describes(@rule, lines))
  }

pub fn Preview.new(rule: Rule, by: Breakdown?) -> Preview {
  from rule

  Preview { rule, by, by_rate: List.filled(rule.rate_count(), Scope {}) }
}

pub Preview is Tally {
  fn count(edit self, line: Line) -> Bool { @add(line) }

  spec fn has_counted(self, earlier: Preview, lines: [Line]) -> Bool {
    identical(@rule, earlier.rule)
      and @by == earlier.by
      and @taken == earlier.taken + lines.filter(line => @rule.takes(line))
  }
}

// Counts the line if the rule takes it. Returns false if its new amount would be too large.
inline fn Preview.add(edit self, line: Line) -> Bool {
  claim result == (@rule.apply(line) is not none)
  claim identical(@rule, old @rule) and @by == old @by
  claim @taken == if result and @rule.takes(line) { old @taken + [line] } else { old @taken }

  rate = @rule.rate_for(line) else return true
  changed = @rule.apply_rate(rate, line.cents) else return false
  prove changed == @rule.exact(line) and rate == @rule.first_rate(line)
  @overall.add(line.cents, changed)
  @by_rate[rate].add(line.cents, changed)
  if @by?.group is some(by) {
    @groups.add(by, line, Scope {}, (edit scope) => scope.add(line.cents, changed))
    proof groups.joining_a_group(
      @groups,
      old @groups,
      by,
      @taken,
      line,
      (scope, lines) => scope.describes(@rule, lines),
    )
  }

  @taken = proof_only(@taken + [line])
  true
}

// Returns how many of the rule's rates have taken no line.
pub fn Preview.idle_rates(self) -> Size { @by_rate.count(scope => scope.lines == 0) }

const columns = "lines,before,after,change"

fn cells_of(scope: Scope) -> List<Text> {
  [
    "{scope.lines}",
    money.format(scope.cents_before),
    money.format(scope.cents_after),
    money.format(scope.cents_after - scope.cents_before),
  ]
}

fn add_row(edit text: Text, take name: Text, scope: Scope) {
  csv.add_exact_row(edit text, [name] + cells_of(scope), ',', :lf)
}

spec fn row_bytes(name: Text, scope: Scope) -> List<u8> {
  csv.format_row([name] + cells_of(scope), 5, ',') + ['\n']
}

pub fn Preview.report(self) -> Text {
  claim if @by is none {
    result
      == "lines,before,after,change\n".bytes
        + signed_decimal(@taken.size)
        + [',']
        + fixed_point_text(@taken.sum(line => line.cents), 2)
        + [',']
        + fixed_point_text(@taken.sum(line => @rule.exact(line)), 2)
        + [',']
        + fixed_point_text(@overall.cents_after - @overall.cents_before, 2)
        + ['\n']
  }

  claim if @by is some(:row) {
    result
      == "row,lines,before,after,change\n".bytes
        + range_list(0, @by_rate.size).flat_map(at => row_bytes("{at + 1}", @by_rate[at]))
  }

  claim if @by is some(by) and by is not :row {
    result
      == "{by.name},lines,before,after,change\n".bytes
        + @groups.rows((name, scope) => row_bytes(name, scope))
  }

  by = @by else return "{columns}\n{cells_of(@overall).join(",")}\n"
  var text = "{by.name},{columns}\n"
  if by is :row {
    for at, scope in @by_rate { add_row(edit text, "{at + 1}", scope) }
  } else {
    @groups.each_sorted((name, scope) => add_row(edit text, name, scope))
  }

  text
}
