// Rows in pages: where each one is, where there's room, and moving those that outgrow their page.
import bytes { Bytes }
import ./job { LineId, Row }
import ./page { page_bytes }
import ./page_file { Contents, Damaged, capacity, pages_read_back }
import ./placement { has_gained }
import ./store { Store }

// The index has four bytes for each id, in order: its page's number plus 1, or 0 if it was removed.
const entry_size = 4
const entries_per_page = capacity / entry_size
const ids_per_batch = 8 * entries_per_page

// Free space is recorded in these units, rounded down, so that each page takes one byte.
const room_unit = 32

// A page stops taking rows when it's nine tenths full, so that most growth needs no move.
const growth_reserve = capacity / 10

pub data Layout { last_id: Size = 0, room: List<u8> = [] }

pub Layout is Bytes

pub type Rows {
  store: Store,
  pub readonly layout: Layout,

  // The search for room never goes back within one commit, so many rows cost one pass in all.
  search_from: Size = 0,

  // The rows that each page holds.
  pub readonly pages: ProofOnly<List<List<Row>>>,
}
  claim @pages.size == @store.lines.page_count
  claim every number in 0..@pages.size {
    @store.lines.written.get(number) == page_bytes(@pages[number])
  }

pub fn Rows.new(take store: Store, take layout: Layout) -> Rows {
  proved require every contents in store.lines.written { contents.is_empty() }

  spec blank = range_list(0, store.lines.page_count).map(_ => List<Row>())
  Rows { store, layout, pages: proof_only(blank) }
}

pub fn Rows.changed_page_count(self) -> Size { @store.changed_page_count() }

pub fn Rows.flush_new_pages(edit self) {
  claim @pages == old @pages

  @store.lines.flush_new_pages()
  @store.index.flush_new_pages()
}

pub fn Rows.commit(take self, header: [u8]) { (take @store).commit(header) }

fn room_beside(used: Size) -> u8 { u8((capacity - used) / room_unit) }

fn index_position(id: LineId) -> (Size, Size) {
  ((id - 1) / entries_per_page, (id - 1) % entries_per_page * entry_size)
}

fn index_entry(entries: [u8], at: Size) -> Size? { Size.of(Int(entries.load_le32(at)) - 1) }

// Returns the number of the page that has this line, or none if there's no such line.
pub fn Rows.locate(self, id: LineId) -> Size? {
  if id > @layout.last_id { return none }
  (number, at) = index_position(id)
  index_entry(@store.index.read(number), at)
}

fn Rows.set_location(edit self, id: LineId, location: Size?) {
  (number, at) = index_position(id)
  if number == @store.index.page_count { _ = @store.index.add_page() }
  @store.index.change(number, (edit entries) => {
    if at == entries.size { entries.put_le32(0) }
    entries.store_le32(at, if location is some(found) { u32(found + 1) } else { 0 })
  })
}

pub fn Rows.page_count(self) -> Size { @store.lines.page_count }

pub fn Rows.read_page(self, number: Size) -> Contents {
  claim if succeeds { number < @pages.size }
  claim if succeeds and pages_read_back() { result == page_bytes(@pages[number]) }

  @store.lines.read(number)
}

pub fn Rows.decode_page(self, number: Size, contents: [u8]) -> List<Row> {
  from contents
  claim if succeeds and number < @pages.size and contents == page_bytes(@pages[number]) {
    result == @pages[number]
  }

  proof if number < @pages.size { page.every_row_takes_space(@pages[number]) }
  page.decode(contents) else fail @store.lines.damaged(number, "has a malformed row")
}

// Finds a line among the rows of the page that the index gave for it.
pub fn Rows.position_in(self, number: Size, rows: [Row], id: LineId) -> Size {
  rows.find_where(row => row.id == id) else fail @store.lines.damaged(number, "lacks line {id}")
}

fn Rows.page_with_room(edit self, size: Size) -> Size {
  claim @pages == old @pages or @pages == old @pages + [[]]

  // Even the largest row can have an empty page.
  needed = min((size + growth_reserve).ceil_div(room_unit), Int(room_beside(0)))
  while @search_from < @layout.room.size {
    if @layout.room[@search_from] >= needed { return @search_from }
    @search_from += 1
  }

  @layout.room.push(room_beside(0))
  @pages = proof_only(@pages + [[]])
  @store.lines.add_page()
}

// Adds a row to the first page with room, and points the index at it.
pub fn Rows.place(edit self, row: Row) {
  claim if succeeds {
    has_gained(@pages, old @pages, [row]) and @layout.last_id == old @layout.last_id
  }

  var encoded = List<u8>()
  page.put_row(edit encoded, row)
  number = @page_with_room(encoded.size)
  used = @store.lines.append(number, encoded)
  proof placement.appending_a_row(@pages, number, row)
  @pages = proof_only(@pages.with_item_at(number, @pages[number] + [row]))
  @layout.room[number] = room_beside(used)
  @set_location(row.id, number)
}

// Replaces a page's rows. Those at the end of the list that no longer fit move to other pages.
pub fn Rows.rewrite(edit self, number: Size, rows: [Row]) {
  require number < @page_count()
  spec kept = page.pack(rows, capacity).1
  claim if succeeds {
    every count in kept + 1..=rows.size { page_bytes(rows[..count]).size > capacity }
  }

  claim if succeeds {
    has_gained(@pages, (old @pages).with_item_at(number, rows[..kept]), rows[kept..])
  }

  (contents, count) = page.pack(rows, capacity)
  @layout.room[number] = room_beside(contents.size)
  @store.lines.write(number, contents)
  @pages = proof_only(@pages.with_item_at(number, rows[..count]))
  spec packed = @pages
  for done, row in rows[count..] {
    invariant has_gained(@pages, packed, rows[count..][..done])

    spec earlier = @pages
    @place(row)
    proof placement.gains_add_up(packed, earlier, @pages, rows[count..][..done], [row])
  }
}

// Call this for a line that's been left out of its page. Its id is never used again.
pub fn Rows.forget(edit self, id: LineId) {
  claim @pages == old @pages

  @set_location(id, none)
}

pub fn Rows.new_id(edit self) -> LineId {
  @layout.last_id += 1
  @layout.last_id
}

// Makes later rows go at the end. Filling gaps all over the file would make for a large journal.
pub fn Rows.skip_to_last_page(edit self) { @search_from = max(@layout.room.size - 1, 0) }

// Returns the pages that hold the lines from `first` to `last`, in order.
fn Rows.pages_holding(self, first: LineId, last: LineId) -> List<Size> {
  var numbers = Set<Size>()
  for index_page in index_position(first).0..=index_position(last).0 {
    entries = @store.index.read(index_page)
    for at in 0..entries.size by entry_size {
      if index_entry(entries, at) is some(number) { numbers.add(number) }
    }
  }

  numbers.keys().sorted()
}

// Visits every row in the order of their ids, wherever they've moved. It sorts a batch of ids at a
// time, so that memory stays small and no page is read once for each of its rows.
pub fn Rows.each_by_id<E>(self, visit: fn(Row) fails E) {
  for first in 1..=@layout.last_id by ids_per_batch {
    last = min(first + ids_per_batch - 1, @layout.last_id)
    var gathered = List<u8>()
    for number in @pages_holding(first, last) {
      contents = @read_page(number)
      for row in @decode_page(number, contents) {
        if first <= row.id <= last { page.put_row(edit gathered, row) }
      }
    }

    var batch = page.decode(gathered) else panic("these rows were just encoded")
    batch.sort_by_int(row => row.id)
    for row in batch { visit(row) }
  }
}

// Reads every page, and fails unless each line is stored once, in the page that the index gives for
// it. `inspect` gets each row with its page's number. Returns the number of lines.
pub fn Rows.verify<E>(self, inspect: fn(Size, Row) fails E) -> Size {
  // As in the index, but each entry is cleared when its row is found.
  var unseen = List<u8>(), count = 0
  for number in 0..@store.index.page_count { unseen.append(@store.index.read(number)) }
  if unseen.size != @layout.last_id * entry_size or @layout.room.size != @page_count() {
    fail Damaged { reason: "the header doesn't match the sizes of the files" }
  }

  for number in 0..@page_count() {
    contents = @read_page(number)
    if @layout.room[number] != room_beside(contents.size) {
      fail @store.lines.damaged(number, "doesn't have the free space that's recorded for it")
    }

    for row in @decode_page(number, contents) {
      if row.id > @layout.last_id or index_entry(unseen, (row.id - 1) * entry_size) != number {
        fail @store.lines.damaged(number, "has a stray copy of line {row.id}")
      }

      unseen.store_le32((row.id - 1) * entry_size, 0)
      inspect(number, row)
      count += 1
    }
  }

  if unseen.find_where(byte => byte != 0) is some(at) {
    fail Damaged { reason: "line {at / entry_size + 1} is missing from its page" }
  }

  count
}
