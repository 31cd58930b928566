// A rate card, and which of its rows takes a line.
import bytes { Bytes }
import ./line { Filter, Line }
import ./rule { Change }

// One row of a card.
pub data Rate { filter: Filter, change: Change }

pub Rate is Bytes

// A card may have a row for every payee, so a line is only tried against those that could meet it.
// Each row's position is filed, in order, under its payee, or else its territory, or else `others`.
pub type Card {
  pub readonly rates: List<Rate> = [],
  by_payee: Map<Text, List<Size>> = Map(),
  by_territory: Map<Text, List<Size>> = Map(),
  others: List<Size> = [],
}
  claim every _, filed in @by_payee { is_in_order(filed, @rates.size) }
  claim every _, filed in @by_territory { is_in_order(filed, @rates.size) }
  claim is_in_order(@others, @rates.size)
  claim every at, rate in @rates {
    if rate.filter.payee is some(payee) {
      @by_payee.get(payee) is some(filed) and filed.has(at)
    } else if rate.filter.territory is some(territory) {
      @by_territory.get(territory) is some(filed) and filed.has(at)
    } else {
      @others.has(at)
    }
  }

spec fn is_in_order(positions: [Size], count: Int) -> Bool {
  positions.is_sorted() and every at in positions { at < count }
}

// Only the rows are saved.
pub Card is StandIn {
  fn stand_in(self) -> List<Rate> { copy @rates }
  fn from_stand_in(take rates: List<Rate>) -> Card? { Card.of(rates) }
}

pub fn Card.of(take rates: List<Rate>) -> Card {
  claim result.rates == rates

  var card = Card {}
  for rate in take rates { card.push(rate) }
  card
}

fn Card.push(edit self, take rate: Rate) {
  claim @rates == old @rates + [rate]

  at = @rates.size
  if rate.filter.payee is some(payee) {
    @by_payee.get_or_insert(payee, []).push(at)
  } else if rate.filter.territory is some(territory) {
    @by_territory.get_or_insert(territory, []).push(at)
  } else {
    @others.push(at)
  }

  @rates.push(rate)
}

// Returns the first of these positions that's below `end` and whose row the line meets, or `end`.
fn first_among(rates: [Rate], positions: [Size], line: Line, end: Size) -> Size {
  proved require is_in_order(positions, rates.size), end <= rates.size

  // No time is spent on a row for another payee or another territory.
  proved require every at in positions {
    (rates[at].filter.payee is none or rates[at].filter.payee == line.payee)
      and (rates[at].filter.territory is none or rates[at].filter.territory == line.territory)
  }

  claim result == end or (result < end and rates[result].filter.matches(line))
  claim every at in positions { at >= result or not rates[at].filter.matches(line) }

  for at in positions {
    if at >= end { break }
    if rates[at].filter.matches(line) { return at }
  }

  end
}

// Returns the position of the first row that the line meets.
pub fn Card.first_met(self, line: Line) -> Size? {
  claim result == @rates.find_where(rate => rate.filter.matches(line))

  var first = @rates.size
  if @by_payee.get(line.payee) is some(filed) { first = first_among(@rates, filed, line, first) }
  if @by_territory.get(line.territory) is some(filed) {
    first = first_among(@rates, filed, line, first)
  }

  first = first_among(@rates, @others, line, first)
  if first < @rates.size { first } else { none }
}
