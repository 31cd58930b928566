// Which lines a mass update takes, and its arithmetic, forward and backward.
import bytes { Bytes }
import ./card { Card }
import ./line { Cents, Filter, Line }

// A factor is counted in billionths, so this is a factor of 1.
pub const unit_factor = 1_000_000_000
pub const factor_places = 9

pub type Factor = Int where it >= 1
pub type Change = add(Cents) | scale(Factor) | set(Cents)

// A single change counts as a card of one rate, which every line meets.
pub type Terms = single(Change) | card(Card)

// The filter narrows all of the terms.
pub data Rule { filter: Filter, terms: Terms }

pub Rule is Bytes {
  version = 2

  fn upgrade(take old: RuleV1) -> Rule { Rule { filter: old.filter, terms: :single(old.change) } }
}

// A rule in layouts 1 to 3, from before there were cards (README.md).
data RuleV1 { filter: Filter, change: Change }

pub RuleV1 is Bytes

// Returns the position of the rate that takes this line, or none if the rule leaves it alone.
pub inline fn Rule.rate_for(self, line: Line) -> Size? {
  claim result == @first_rate(line)

  if not @filter.matches(line) { return none }
  match @terms {
    :single(_) => 0
    :card(card) => card.first_met(line)
  }
}

// Returns the change of the rate at this position, if there is one.
fn Rule.change_at(self, rate: Size) -> Change? {
  match @terms {
    :single(change) => if rate == 0 { change } else { none }
    :card(card) => card.rates.get(rate)?.change
  }
}

pub fn Rule.rate_count(self) -> Size {
  match @terms {
    :single(_) => 1
    :card(card) => card.rates.size
  }
}

// Returns the line's amount after the rule, or none if it's too large to store.
pub fn Rule.apply(self, line: Line) -> Cents? {
  claim if result is some(changed) { changed == @exact(line) }
  claim if -Int.max_value() < @exact(line) < Int.max_value() { result is not none }

  rate = @rate_for(line) else return line.cents
  @apply_rate(rate, line.cents)
}

pub inline fn Rule.apply_rate(self, rate: Size, cents: Cents) -> Cents? {
  (try @change_at(rate)).apply(cents)
}

pub fn Rule.unapply_rate(self, rate: Size, changed: Cents) -> Cents? {
  (try @change_at(rate)).unapply(changed)
}

// What a rule means, with no index and no limits: the first rate that a line meets, and no other.
pub spec fn Rule.first_rate(self, line: Line) -> Int? {
  if not @filter.matches(line) { return none }
  match @terms {
    :single(_) => 0
    :card(card) => card.rates.find_where(rate => rate.filter.matches(line))
  }
}

pub spec fn Rule.first_change(self, line: Line) -> Change? {
  at = try @first_rate(line)
  match @terms {
    :single(change) => change
    :card(card) => card.rates[at].change
  }
}

pub spec fn Rule.takes(self, line: Line) -> Bool { @first_rate(line) is not none }

pub spec fn Rule.exact(self, line: Line) -> Int {
  opaque

  if @first_change(line) is some(change) { change.exact(line.cents) } else { line.cents }
}

// What a change means, in arithmetic that has no limits.
pub spec fn Change.exact(self, cents: Int) -> Int {
  match self {
    :add(extra) => cents + extra
    :set(amount) => amount
    :scale(factor) => if cents >= 0 {
      (cents * factor + 500_000_000) / 1_000_000_000
    } else {
      -((-cents * factor + 500_000_000) / 1_000_000_000)
    }
  }
}

// Returns the new amount, or none if it's too large to store.
pub fn Change.apply(self, cents: Cents) -> Cents? {
  claim if result is some(changed) { changed == @exact(cents) }
  claim if -Int.max_value() < @exact(cents) < Int.max_value() { result is not none }

  match self {
    :add(extra) => cents.checked_add(extra)
    :scale(factor) => cents.mul_div(factor, unit_factor, :half_up)
    :set(amount) => amount
  }
}

// Runs the arithmetic backward. Where rounding took several amounts to `changed`, this is only one
// of them, so the caller has to compare it with the real one before relying on it.
pub fn Change.unapply(self, changed: Cents) -> Cents? {
  match self {
    :add(extra) => changed.checked_sub(extra)
    :scale(factor) => changed.mul_div(unit_factor, factor, :half_up)
    :set(_) => changed
  }
}

pub proof fn adding_can_be_reversed(extra: Cents, cents: Cents) {
  claim if Change.add(extra).apply(cents) is some(changed) {
    Change.add(extra).unapply(changed) == cents
  }
}

pub proof fn raising_can_be_reversed(factor: Factor, cents: Cents) {
  require factor >= unit_factor

  claim if Change.scale(factor).apply(cents) is some(changed) {
    Change.scale(factor).unapply(changed) == cents
  }
}

// Re-rating never turns a payment into a debt, and a refund still cancels the line that it refunds.
pub proof fn scaling_is_fair(factor: Factor, cents: Cents) {
  require cents >= 0

  claim if Change.scale(factor).apply(cents) is some(paid) {
    paid >= 0 and if Change.scale(factor).apply(-cents) is some(refunded) { paid + refunded == 0 }
  }
}

// A card pays nobody at another's rate, and doesn't reach past the filter that narrows it.
pub proof fn a_card_only_uses_a_rate_that_fits(filter: Filter, card: Card, line: Line) {
  claim if Rule { filter, terms: :card(card) }.apply(line) is some(cents) and cents != line.cents {
    filter.matches(line) and any rate in card.rates {
      (rate.filter.payee is none or rate.filter.payee == line.payee)
        and (rate.filter.territory is none or rate.filter.territory == line.territory)
        and cents == rate.change.exact(line.cents)
    }
  }
}
