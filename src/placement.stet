// Which rows are in which page, as claims see it. None of this is built into the program.
import ./job { Row }
import ./page { page_bytes }
import ./page_file { capacity }

pub spec fn all_rows(pages: [List<Row>]) -> List<Row> { pages.flat_map(rows => rows) }

// Each row in `after` is one of `added`, or is still in the page where it was.
spec fn has_moved_only(after: [List<Row>], before: [List<Row>], added: [Row]) -> Bool {
  after.size >= before.size and every number in 0..after.size {
    every row in after[number] {
      added.has(row) or (number < before.size and before[number].has(row))
    }
  }
}

// `after` is `before` with one copy of each of `added`, in any pages, and with no other row moved.
pub spec fn has_gained(after: [List<Row>], before: [List<Row>], added: [Row]) -> Bool {
  is_permutation(all_rows(after), all_rows(before) + added) and has_moved_only(after, before, added)
}

// The same, but one copy of `removed` has gone too.
pub spec fn has_exchanged(
  after: [List<Row>],
  before: [List<Row>],
  removed: Row,
  added: [Row],
) -> Bool {
  all_rows(before).has(removed)
    and is_permutation(all_rows(after) + [removed], all_rows(before) + added)
    and has_moved_only(after, before, added)
}

pub proof fn replacing_a_page(pages: [List<Row>], number: Int, rows: List<Row>) {
  require 0 <= number < pages.size
  claim is_permutation(
    all_rows(pages.with_item_at(number, rows)) + pages[number],
    all_rows(pages) + rows,
  )

  prove pages.with_item_at(number, rows) == pages[..number] + [rows] + pages[number + 1..]
}

pub proof fn appending_a_row(pages: [List<Row>], number: Int, row: Row) {
  require 0 <= number < pages.size
  claim has_gained(pages.with_item_at(number, pages[number] + [row]), pages, [row])

  replacing_a_page(pages, number, pages[number] + [row])
}

pub proof fn gains_add_up(
  first: [List<Row>],
  second: [List<Row>],
  third: [List<Row>],
  earlier: [Row],
  later: [Row],
) {
  require has_gained(second, first, earlier), has_gained(third, second, later)
  claim has_gained(third, first, earlier + later)
}

// One row leaves its page, and `added` goes after the others. The others fitted before, so they fit
// now, and stay where they are.
pub proof fn exchanging_a_row(
  after: [List<Row>],
  before: [List<Row>],
  number: Int,
  at: Int,
  added: [Row],
  kept: Int,
) {
  require 0 <= number < before.size, 0 <= at < before[number].size

  spec others = before[number].without(at)
  spec rows = others + added

  require 0 <= kept <= rows.size, page_bytes(before[number]).size <= capacity
  require every count in kept + 1..=rows.size { page_bytes(rows[..count]).size > capacity }
  require has_gained(after, before.with_item_at(number, rows[..kept]), rows[kept..])

  claim has_exchanged(after, before, before[number][at], added)

  // So only `added` can be past `kept`.
  page.removing_a_row_frees_space(before[number], at)
  prove rows[..others.size] == others
  prove has_moved_only(after, before, added)

  replacing_a_page(before, number, rows[..kept])
  leaving_out_the_rest(all_rows(after), all_rows(before), before[number], at, added)
}

proof fn leaving_out_the_rest(after: [Row], before: [Row], page: [Row], at: Int, added: [Row]) {
  require 0 <= at < page.size, is_permutation(after + page, before + (page.without(at) + added))
  claim is_permutation(after + [page[at]], before + added)
}
