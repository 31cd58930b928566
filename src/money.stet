// Amounts as people type and read them.
import decimal
import ./line { Cents }

pub data Money { cents: Cents }

pub Money is Shown, FromText {
  misfit = "must be an amount with at most two decimals, such as 12.50"

  fn text(self) -> Text { format(@cents) }
  fn read(text: Str) -> Money? { Money { cents: try decimal.read_entered(text, 2) } }
}

// Totals are wider than amounts, so they can't overflow.
pub fn format(cents: i128) -> Text {
  claim result == fixed_point_text(cents, 2)

  decimal.text(cents, 2)
}

expect Money.read("-0.5") == Money { cents: -50 }
expect Money.read("0.005") is none and Money.read("60.000") is none and Money.read("") is none

test "an amount reads back as it's printed" (money: Money) { expect Money.read("{money}") == money }
