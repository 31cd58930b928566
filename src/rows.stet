// Rows in pages: where each one is, where there's room, and moving those that outgrow their page.
import bytes { Bytes }
import ./job { LineId, Row }
import ./page { page_bytes }
import ./page_file { Contents, Damaged, capacity, damaged_page, pages_read_back }
import ./placement { has_exchanged, has_gained }
import ./store { Store }

// The index has four bytes for each id, in order: its page's number plus 1, or 0 if it was removed.
const entry_size = 4
const entries_per_page = capacity / entry_size
const ids_per_batch = 8 * entries_per_page

// Free space is recorded in these units, rounded down, so that each page takes one byte.
const room_unit = 32

// A page stops taking rows when it's nine tenths full, so that most growth needs no move.
const growth_reserve = capacity / 10

pub data Layout { last_id: Size = 0, room: List<u8> = [] }

pub Layout is Bytes

pub type Rows {
  store: Store,
  pub readonly layout: Layout,

  // The search for room never goes back within one commit, so many rows cost one pass in all.
  search_from: Size = 0,

  // The rows that each page holds.
  pub readonly pages: ProofOnly<List<List<Row>>>,
}
  claim @pages.size == @store.lines.page_count
  claim every number in 0..@pages.size {
    @store.lines.written.get(number) == page_bytes(@pages[number])
  }

pub fn Rows.new(take store: Store, take layout: Layout) -> Rows {
  proved require every contents in store.lines.written { contents.is_empty() }

  spec blank = range_list(0, store.lines.page_count).map(_ => List<Row>())
  Rows { store, layout, pages: proof_only(blank) }
}

pub fn Rows.changed_page_count(self) -> Size { @store.changed_page_count() }

pub fn Rows.flush_new_pages(edit self) {
  claim @pages == old @pages

  @store.lines.flush_new_pages()
  @store.index.flush_new_pages()
}

pub fn Rows.commit(take self, header: [u8]) { (take @store).commit(header) }

fn room_beside(used: Size) -> u8 { u8((capacity - used) / room_unit) }

fn index_position(id: LineId) -> (Size, Size) {
  ((id - 1) / entries_per_page, (id - 1) % entries_per_page * entry_size)
}

fn index_entry(entries: [u8], at: Size) -> Size? { Size.of(Int(entries.load_le32(at)) - 1) }

// Returns the number of the page that has this line, or none if there's no such line.
pub fn Rows.locate(self, id: LineId) -> Size? {
  if id > @layout.last_id { return none }
  (number, at) = index_position(id)
  index_entry(@store.index.read(number), at)
}

fn Rows.set_location(edit self, id: LineId, location: Size?) {
  (number, at) = index_position(id)
  if number == @store.index.page_count { _ = @store.index.add_page() }
  @store.index.change(number, (edit entries) => {
    if at == entries.size { entries.put_le32(0) }
    entries.store_le32(at, if location is some(found) { u32(found + 1) } else { 0 })
  })
}

pub fn Rows.page_count(self) -> Size { @store.lines.page_count }

// A page as it was read. Its rows borrow their text from it, so that none is copied. A function
// can't return both a value and what borrows it, so reading a page and getting its rows are two
// calls.
pub type Page { pub readonly number: Size, contents: Contents, written: ProofOnly<List<Row>> }

// Whether this is what the table's page of that number holds.
pub spec fn Page.is_among(self, pages: [List<Row>]) -> Bool {
  @number < pages.size and @written == pages[@number] and @contents == page_bytes(@written)
}

pub fn Rows.read_page(self, number: Size) -> Page {
  claim if succeeds { result.number == number and number < @pages.size }
  claim if succeeds and pages_read_back() { result.is_among(@pages) }

  contents = @store.lines.read(number)
  Page { number, contents, written: proof_only(@pages[number]) }
}

fn Page.damaged(self, problem: Str) -> Damaged { damaged_page(store.lines_name, @number, problem) }

pub fn Page.rows(self) -> List<Row> {
  from self
  claim if succeeds and @contents == page_bytes(@written) { result == @written }

  proof page.every_row_takes_space(@written)
  page.decode(@contents) else fail @damaged("has a malformed row")
}

// One row, where it is, and the other rows of its page.
pub data Found { row: Row, number: Size, at: Size, others: List<Row> }

pub spec fn Found.is_among(self, pages: [List<Row>]) -> Bool {
  @number < pages.size
    and pages[@number].get(@at) == @row
    and @others == pages[@number].without(@at)
    and page_bytes(pages[@number]).size <= capacity
}

// Finds a line in the page that the index gave for it.
pub fn Page.find(self, id: LineId) -> Found {
  from self
  claim if succeeds { result.row.id == id and result.number == @number }
  claim if succeeds {
    every pages: List<List<Row>> {
      if @is_among(pages) { result.is_among(pages) }
    }
  }

  var others = @rows()
  at = others.find_where(row => row.id == id) else fail @damaged("lacks line {id}")
  row = others.remove(at)
  Found { row, number: @number, at, others }
}

fn Rows.page_with_room(edit self, size: Size) -> Size {
  claim @pages == old @pages or @pages == old @pages + [[]]

  // Even the largest row can have an empty page.
  needed = min((size + growth_reserve).ceil_div(room_unit), Int(room_beside(0)))
  while @search_from < @layout.room.size {
    if @layout.room[@search_from] >= needed { return @search_from }
    @search_from += 1
  }

  @layout.room.push(room_beside(0))
  @pages = proof_only(@pages + [[]])
  @store.lines.add_page()
}

// Adds a row to the first page with room, and points the index at it.
pub fn Rows.place(edit self, row: Row) {
  claim if succeeds {
    has_gained(@pages, old @pages, [row]) and @layout.last_id == old @layout.last_id
  }

  var encoded = List<u8>()
  page.put_row(edit encoded, row)
  number = @page_with_room(encoded.size)
  used = @store.lines.append(number, encoded)
  proof placement.appending_a_row(@pages, number, row)
  @pages = proof_only(@pages.with_item_at(number, @pages[number] + [row]))
  @layout.room[number] = room_beside(used)
  @set_location(row.id, number)
}

// Replaces a page's rows. Those at the end of the list that no longer fit move to other pages.
pub fn Rows.rewrite(edit self, number: Size, rows: [Row]) {
  require number < @page_count()
  spec kept = page.pack(rows, capacity).1
  claim if succeeds {
    every count in kept + 1..=rows.size { page_bytes(rows[..count]).size > capacity }
  }

  claim if succeeds {
    has_gained(@pages, (old @pages).with_item_at(number, rows[..kept]), rows[kept..])
  }

  (contents, count) = page.pack(rows, capacity)
  @layout.room[number] = room_beside(contents.size)
  @store.lines.write(number, contents)
  @pages = proof_only(@pages.with_item_at(number, rows[..count]))
  spec packed = @pages
  for done, row in rows[count..] {
    invariant has_gained(@pages, packed, rows[count..][..done])

    spec earlier = @pages
    @place(row)
    proof placement.gains_add_up(packed, earlier, @pages, rows[count..][..done], [row])
  }
}

// Takes a row out of its page, and puts `added` in its place. That goes last, so that nothing else
// can move. The others may be pending, and one that moved behind the cursor would be missed.
pub fn Rows.exchange(edit self, found: Found, added: [Row]) {
  require found.number < @page_count()
  claim if succeeds and found.is_among(old @pages) {
    has_exchanged(@pages, old @pages, found.row, added)
  }

  rows = found.others + added
  @rewrite(found.number, rows)
  spec kept = page.pack(rows, capacity).1
  proof if found.is_among(old @pages) {
    placement.exchanging_a_row(@pages, old @pages, found.number, found.at, added, kept)
  }
}

// Call this for a line that's been left out of its page. Its id is never used again.
pub fn Rows.forget(edit self, id: LineId) {
  claim @pages == old @pages

  @set_location(id, none)
}

pub fn Rows.new_id(edit self) -> LineId {
  @layout.last_id += 1
  @layout.last_id
}

// Makes later rows go at the end. Filling gaps all over the file would make for a large journal.
pub fn Rows.skip_to_last_page(edit self) { @search_from = max(@layout.room.size - 1, 0) }

// Returns the pages that hold the lines from `first` to `last`, in order.
fn Rows.pages_holding(self, first: LineId, last: LineId) -> List<Size> {
  var numbers = Set<Size>()
  for index_page in index_position(first).0..=index_position(last).0 {
    entries = @store.index.read(index_page)
    for at in 0..entries.size by entry_size {
      if index_entry(entries, at) is some(number) { numbers.add(number) }
    }
  }

  numbers.keys().sorted()
}

// Visits every row in the order of their ids, wherever they've moved. It sorts a batch of ids at a
// time, so that memory stays small and no page is read once for each of its rows.
pub fn Rows.each_by_id<E>(self, visit: fn(Row) fails E) {
  for first in 1..=@layout.last_id by ids_per_batch {
    last = min(first + ids_per_batch - 1, @layout.last_id)
    var gathered = List<u8>()
    for number in @pages_holding(first, last) {
      for row in @read_page(number).rows() {
        if first <= row.id <= last { page.put_row(edit gathered, row) }
      }
    }

    var batch = page.decode(gathered) else panic("these rows were just encoded")
    batch.sort_by_int(row => row.id)
    for row in batch { visit(row) }
  }
}

// Reads every page, and fails unless each line is stored once, in the page that the index gives for
// it. `inspect` gets each row with its page's number. Returns the number of lines.
pub fn Rows.verify<E>(self, inspect: fn(Size, Row) fails E) -> Size {
  // As in the index, but each entry is cleared when its row is found.
  var unseen = List<u8>(), count = 0
  for number in 0..@store.index.page_count { unseen.append(@store.index.read(number)) }
  if unseen.size != @layout.last_id * entry_size or @layout.room.size != @page_count() {
    fail Damaged { reason: "the header doesn't match the sizes of the files" }
  }

  for number in 0..@page_count() {
    stored = @read_page(number)
    if @layout.room[number] != room_beside(stored.contents.size) {
      fail stored.damaged("doesn't have the free space that's recorded for it")
    }

    for row in stored.rows() {
      if row.id > @layout.last_id or index_entry(unseen, (row.id - 1) * entry_size) != number {
        fail stored.damaged("has a stray copy of line {row.id}")
      }

      unseen.store_le32((row.id - 1) * entry_size, 0)
      inspect(number, row)
      count += 1
    }
  }

  if unseen.find_where(byte => byte != 0) is some(at) {
    fail Damaged { reason: "line {at / entry_size + 1} is missing from its page" }
  }

  count
}
