// Adds up what a rule would do to some lines.
import csv
import ./line { Line }
import ./money
import ./rule { Rule }
import ./sweep { Scope }

pub type Breakdown = payee | territory | period | row

pub type Preview {
  pub readonly rule: read Rule,
  pub readonly by: Breakdown?,
  pub readonly overall: Scope = Scope {},
  by_rate: List<Scope>,
  groups: Map<Text, Scope> = Map(),
}

pub fn Preview.new(rule: Rule, by: Breakdown?) -> Preview {
  from rule

  Preview { rule, by, by_rate: List.filled(rule.rate_count(), Scope {}) }
}

// Counts the line if the rule takes it. Returns false if its new amount would be too large.
pub inline fn Preview.add(edit self, line: Line) -> Bool {
  rate = @rule.rate_for(line) else return true
  changed = @rule.apply_rate(rate, line.cents) else return false
  @overall.add(line.cents, changed)
  @by_rate[rate].add(line.cents, changed)
  match @by {
    none | some(:row) => {}
    some(:payee) => @groups.get_or_insert(line.payee, Scope {}).add(line.cents, changed)
    some(:territory) => @groups.get_or_insert(line.territory, Scope {}).add(line.cents, changed)
    some(:period) => @groups.get_or_insert("{line.period}", Scope {}).add(line.cents, changed)
  }

  true
}

// Returns how many of the rule's rates have taken no line.
pub fn Preview.idle_rates(self) -> Size { @by_rate.count(scope => scope.lines == 0) }

const columns = "lines,before,after,change"

fn cells_of(scope: Scope) -> List<Text> {
  [
    "{scope.lines}",
    money.format(scope.cents_before),
    money.format(scope.cents_after),
    money.format(scope.cents_after - scope.cents_before),
  ]
}

fn add_row(edit text: Text, take name: Text, scope: Scope) {
  csv.add_exact_row(edit text, [name] + cells_of(scope), ',', :lf)
}

pub fn Preview.report(self) -> Text {
  by = @by else return "{columns}\n{cells_of(@overall).join(",")}\n"
  var text = "{by.name},{columns}\n"
  if by is :row {
    for at, scope in @by_rate { add_row(edit text, "{at + 1}", scope) }
  } else {
    for name in @groups.keys().sorted() { add_row(edit text, name, @groups[name]) }
  }

  text
}
