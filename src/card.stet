// A rate card, and which of its rows takes a line.
import bytes { Bytes }
import ./line { Filter, Line }
import ./rule { Change }

// One row of a card.
pub data Rate { filter: Filter, change: Change }

pub Rate is Bytes

// A card may have a row for every payee in every territory, so a line is only tried against those
// that could meet it. Each row's position is filed, in order, by its territory and then its payee.
pub type Card {
  pub readonly rates: List<Rate> = [],
  by_territory: Map<Text, PayeeIndex> = Map(),
  any_territory: PayeeIndex = PayeeIndex {},
}
  claim every territory, index in @by_territory { index.files(@rates, territory) }
  claim @any_territory.files(@rates, none)
  claim every rate in @rates {
    if rate.filter.territory is some(territory) { @by_territory.has(territory) }
  }

type PayeeIndex { by_payee: Map<Text, List<Size>> = Map(), any_payee: List<Size> = [] }

// It has all of this territory's rows, each under its own payee.
spec fn PayeeIndex.files(self, rates: [Rate], territory: Text?) -> Bool {
  (every payee, filed in @by_payee { are_rows_for(filed, rates, payee, territory) })
    and are_rows_for(@any_payee, rates, none, territory)
    and every at, rate in rates {
      if rate.filter.territory == territory {
        if rate.filter.payee is some(payee) {
          @by_payee.get(payee) is some(filed) and filed.has(at)
        } else {
          @any_payee.has(at)
        }
      }
    }
}

spec fn are_rows_for(positions: [Size], rates: [Rate], payee: Text?, territory: Text?) -> Bool {
  is_in_order(positions, rates.size) and every at in positions {
    rates[at].filter.payee == payee and rates[at].filter.territory == territory
  }
}

spec fn is_in_order(positions: [Size], count: Int) -> Bool {
  positions.is_sorted() and every at in positions { at < count }
}

// Only the rows are saved.
pub Card is StandIn {
  fn stand_in(self) -> List<Rate> { copy @rates }
  fn from_stand_in(take rates: List<Rate>) -> Card? { Card.of(rates) }
}

pub fn Card.of(take rates: List<Rate>) -> Card {
  claim result.rates == rates

  var card = Card {}
  for rate in take rates { card.push(rate) }
  card
}

fn Card.push(edit self, take rate: Rate) {
  claim @rates == old @rates + [rate]

  at = @rates.size
  if rate.filter.territory is some(territory) {
    @by_territory.get_or_insert(territory, PayeeIndex {}).file(rate, at)
  } else {
    @any_territory.file(rate, at)
  }

  @rates.push(rate)
}

fn PayeeIndex.file(edit self, rate: Rate, at: Size) {
  if rate.filter.payee is some(payee) {
    @by_payee.get_or_insert(payee, []).push(at)
  } else {
    @any_payee.push(at)
  }
}

// Returns the first of these positions that's below `end` and whose row the line meets, or `end`.
fn first_among(rates: [Rate], positions: [Size], line: Line, end: Size) -> Size {
  proved require is_in_order(positions, rates.size), end <= rates.size

  // No time is spent on a row for another payee or another territory.
  proved require every at in positions {
    (rates[at].filter.payee is none or rates[at].filter.payee == line.payee)
      and (rates[at].filter.territory is none or rates[at].filter.territory == line.territory)
  }

  claim result == end or (result < end and rates[result].filter.matches(line))
  claim every at in positions { at >= result or not rates[at].filter.matches(line) }

  for at in positions {
    if at >= end { break }
    if rates[at].filter.matches(line) { return at }
  }

  end
}

// Returns the position of the first row that the line meets.
pub fn Card.first_met(self, line: Line) -> Size? {
  claim result == @rates.find_where(rate => rate.filter.matches(line))

  // The narrowest lists come first, since a row that's found cuts the longer ones short.
  var first = @rates.size
  local = @by_territory.get(line.territory)
  if local is some(index) and index.by_payee.get(line.payee) is some(filed) {
    first = first_among(@rates, filed, line, first)
  }

  if @any_territory.by_payee.get(line.payee) is some(filed) {
    first = first_among(@rates, filed, line, first)
  }

  if local is some(index) { first = first_among(@rates, index.any_payee, line, first) }
  first = first_among(@rates, @any_territory.any_payee, line, first)
  if first < @rates.size { first } else { none }
}
