// Rate cards as CSV. Each column means what the option of that name means.
import decimal
import time { YearMonth }
import ./card { Card, Rate }
import ./csv_rows
import ./input { BadInput, Input }
import ./line { Cents, Filter }
import ./money { Money }
import ./rule { Change, Factor, factor_places }

type Column = payee | territory | from | to | min | max | add | scale | set

fn read_columns(names: [Text], line_number: Int) -> List<Column> {
  names.map(name => Column.from_name(name)
    else fail BadInput { line_number, reason: "unknown column \"{name}\"" })
}

fn read_month(column: Column, cell: Str, line_number: Int) -> YearMonth {
  YearMonth.parse(cell)
    else fail BadInput { line_number, reason: "{column.name} must be a month, such as 2026-11" }
}

fn read_amount(column: Column, cell: Str, line_number: Int) -> Cents {
  Money.read(cell)?.cents else fail BadInput { line_number, reason: "{column.name} {Money.misfit}" }
}

fn read_factor(cell: Str, line_number: Int) -> Factor {
  if decimal.read(cell, factor_places) is some(units) and units > 0 { return units }
  reason = "scale must be more than 0, with at most nine decimals, such as 1.05"
  fail BadInput { line_number, reason }
}

fn read_rate(columns: [Column], cells: [Text], line_number: Int) -> Rate {
  var filter = Filter {}, changes = List<Change>()
  for at, column in columns {
    cell = cells[at]
    if cell.is_empty() { continue }
    match column {
      :payee => filter.payee = cell
      :territory => filter.territory = cell
      :from => filter.first_period = read_month(column, cell, line_number)
      :to => filter.last_period = read_month(column, cell, line_number)
      :min => filter.min_cents = read_amount(column, cell, line_number)
      :max => filter.max_cents = read_amount(column, cell, line_number)
      :add => changes.push(:add(read_amount(column, cell, line_number)))
      :scale => changes.push(:scale(read_factor(cell, line_number)))
      :set => changes.push(:set(read_amount(column, cell, line_number)))
    }
  }

  [change] = changes
    else fail BadInput { line_number, reason: "fill exactly one of add, scale and set" }
  Rate { filter, change }
}

// Reads the whole card, and stops at the first mistake.
pub fn read(take source: Input) -> Card {
  var rates = List<Rate>()
  source.read(next_chunk => {
    header_line = csv_rows.each_row(
      next_chunk,
      read_columns,
      (columns, cells, line_number) => rates.push(read_rate(columns, cells, line_number)),
    )

    if rates.is_empty() {
      fail BadInput { line_number: header_line, reason: "the card has no rows" }
    }
  })

  Card.of(rates)
}
