// The arithmetic of a mass update, forward and backward.
import ./line { Cents, Filter }

// A factor is counted in billionths, so this is a factor of 1.
pub const unit_factor = 1_000_000_000
pub const factor_places = 9

pub type Factor = Int where it >= 1
pub type Change = add(Cents) | scale(Factor) | set(Cents)
pub data Rule { filter: Filter, change: Change }

// What a change means, in arithmetic that has no limits.
pub spec fn Change.exact(self, cents: Int) -> Int {
  match self {
    :add(extra) => cents + extra
    :set(amount) => amount
    :scale(factor) => if cents >= 0 {
      (cents * factor + 500_000_000) / 1_000_000_000
    } else {
      -((-cents * factor + 500_000_000) / 1_000_000_000)
    }
  }
}

// Returns the new amount, or none if it's too large to store.
pub fn Change.apply(self, cents: Cents) -> Cents? {
  claim if result is some(changed) { changed == @exact(cents) }
  claim if -Int.max_value() < @exact(cents) < Int.max_value() { result is not none }

  match self {
    :add(extra) => cents.checked_add(extra)
    :scale(factor) => cents.mul_div(factor, unit_factor, :half_up)
    :set(amount) => amount
  }
}

// Runs the arithmetic backward. Where rounding took several amounts to `changed`, this is only one
// of them, so the caller has to compare it with the real one before relying on it.
pub fn Change.unapply(self, changed: Cents) -> Cents? {
  match self {
    :add(extra) => changed.checked_sub(extra)
    :scale(factor) => changed.mul_div(unit_factor, factor, :half_up)
    :set(_) => changed
  }
}

pub proof fn adding_can_be_reversed(extra: Cents, cents: Cents) {
  claim if Change.add(extra).apply(cents) is some(changed) {
    Change.add(extra).unapply(changed) == cents
  }
}

pub proof fn raising_can_be_reversed(factor: Factor, cents: Cents) {
  require factor >= unit_factor

  claim if Change.scale(factor).apply(cents) is some(changed) {
    Change.scale(factor).unapply(changed) == cents
  }
}

// Re-rating never turns a payment into a debt, and a refund still cancels the line that it refunds.
pub proof fn scaling_is_fair(factor: Factor, cents: Cents) {
  require cents >= 0

  claim if Change.scale(factor).apply(cents) is some(paid) {
    paid >= 0 and if Change.scale(factor).apply(-cents) is some(refunded) { paid + refunded == 0 }
  }
}
