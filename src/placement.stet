// Which rows are in which page, as claims see it. None of this is built into the program.
import ./job { Row }

pub spec fn all_rows(pages: [List<Row>]) -> List<Row> { pages.flat_map(rows => rows) }

// `after` is `before` with one copy of each of `added`, in any pages, and with no other row moved.
pub spec fn has_gained(after: [List<Row>], before: [List<Row>], added: [Row]) -> Bool {
  after.size >= before.size
    and is_permutation(all_rows(after), all_rows(before) + added)
    and every number in 0..after.size {
      every row in after[number] {
        added.has(row) or (number < before.size and before[number].has(row))
      }
    }
}

pub proof fn replacing_a_page(pages: [List<Row>], number: Int, rows: List<Row>) {
  require 0 <= number < pages.size
  claim is_permutation(
    all_rows(pages.with_item_at(number, rows)) + pages[number],
    all_rows(pages) + rows,
  )

  prove pages.with_item_at(number, rows) == pages[..number] + [rows] + pages[number + 1..]
}

pub proof fn appending_a_row(pages: [List<Row>], number: Int, row: Row) {
  require 0 <= number < pages.size
  claim has_gained(pages.with_item_at(number, pages[number] + [row]), pages, [row])

  replacing_a_page(pages, number, pages[number] + [row])
}

pub proof fn gains_add_up(
  first: [List<Row>],
  second: [List<Row>],
  third: [List<Row>],
  earlier: [Row],
  later: [Row],
) {
  require has_gained(second, first, earlier), has_gained(third, second, later)
  claim has_gained(third, first, earlier + later)
}
