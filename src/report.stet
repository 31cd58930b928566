// Describes a job and its progress, or an adjustment.
import decimal
import ./job { JobNumber, LineId }
import ./ledger { Amended }
import ./line { Filter }
import ./money
import ./rule { Change, Rule }
import ./sweep { Sweep }

fn describe_change(change: Change) -> Text {
  match change {
    :add(cents) => "add {money.format(cents)}"
    :scale(factor) => "scale by {decimal.text(factor, rule.factor_places).without_trailing_zeros()}"
    :set(cents) => "set to {money.format(cents)}"
  }
}

fn describe_filter(filter: Filter) -> Text? {
  var parts = List<Text>()
  if filter.payee is some(payee) { parts.push("payee is {payee}") }
  if filter.territory is some(territory) { parts.push("territory is {territory}") }
  if filter.first_period is some(first) { parts.push("period >= {first}") }
  if filter.last_period is some(last) { parts.push("period <= {last}") }
  if filter.min_cents is some(least) { parts.push("amount >= {money.format(least)}") }
  if filter.max_cents is some(most) { parts.push("amount <= {money.format(most)}") }
  if parts.is_empty() { none } else { " where {parts.join(" and ")}" }
}

fn describe_rule(rule: Rule) -> Text {
  conditions = describe_filter(rule.filter)
  match rule.terms {
    :single(change) => describe_change(change) + (conditions else " on every line")
    :card(card) => "rate card of {card.rates.size.with_noun("row", "rows")}{conditions else ""}"
  }
}

pub fn rule_line(sweep: Sweep) -> Text { "job {sweep.job.number}: {describe_rule(sweep.job.rule)}" }

pub fn scope_line(sweep: Sweep) -> Text {
  lines = sweep.scope.lines.with_noun("line", "lines")
  before = money.format(sweep.scope.cents_before)
  after = money.format(sweep.scope.cents_after)
  "it takes {lines} from {before} to {after}"
}

pub fn idle_line(idle_rates: Size, rule: Rule) -> Text {
  "{idle_rates.with_commas()} of {rule.rate_count().with_noun("row", "rows")} took no line"
}

pub fn progress_line(sweep: Sweep) -> Text {
  pages = "{sweep.cursor.with_commas()} of {sweep.end.with_noun("page", "pages")}"
  rewritten = "{sweep.rewritten.with_noun("line", "lines")} rewritten"
  saved = "{sweep.saved.with_noun("old amount", "old amounts")} saved"
  restored = "{sweep.restored.with_commas()} restored"
  match sweep.job.phase {
    :applying => "applying: {pages}, {rewritten}, {saved}"
    :canceling => "canceling: {pages}, {rewritten}, {restored}"
    :finished => "finished: {rewritten}, {saved}"
    :canceled => "canceled: {rewritten}, {restored}"
  }
}

pub fn replaced_line(earlier: JobNumber, later: JobNumber) -> Text {
  "job {earlier} is over, and job {later} has started"
}

pub fn adjustment_line(id: LineId, amended: Amended) -> Text {
  "line {id} goes from {money.format(amended.before)} to {money.format(amended.after)}"
}
