// The table of statement lines, as accountants see it.
import bytes { Bytes }
import ./job { LineId, Row }
import ./line { Filter, Line, Revision }
import ./page
import ./page_file { Damaged }
import ./rows { Layout, Rows }
import ./store { Access, Store }

const lines_per_flush = 4096

pub type Refusal = no_such_line(LineId) | too_much_text

pub fn Refusal.message(self) -> Text {
  match self {
    :no_such_line(id) => "there's no line {id}"
    :too_much_text => page.too_much_text
  }
}

data Header { layout: Layout }

Header is Bytes { is_saved = true }

// Changes to a Ledger take effect when it's committed. After a failure, drop it.
pub type Ledger { rows: Rows }

fn decode_header(saved: [u8]) -> Header {
  bytes.try_decode<Header>(saved) else fail Damaged { reason: "the table's header can't be read" }
}

pub fn create(folder: Path) {
  store.create(folder, bytes.encode(Header { layout: Layout {} }))
}

pub fn Ledger.open(folder: Path, access: Access) -> Ledger {
  opened = Store.open(folder, access)
  header = decode_header(opened.header)
  Ledger { rows: Rows.new(opened, header.layout) }
}

pub fn Ledger.commit(take self) {
  header = bytes.encode(Header { layout: @rows.layout })
  (take @rows.store).commit(header)
}

pub fn Ledger.add(edit self, line: Line) -> LineId {
  if not page.fits_in_page(line) { fail Refusal.too_much_text }
  id = @rows.new_id()
  @rows.place(Row { id, line })
  id
}

// Like `add`, for any number of lines in one commit. It writes new pages out as it goes.
pub fn Ledger.append(edit self, line: Line) {
  @rows.skip_to_last_page()
  id = @add(line)
  if id % lines_per_flush == 0 {
    @rows.store.lines.flush_new_pages()
    @rows.store.index.flush_new_pages()
  }
}

pub fn Ledger.revise(edit self, id: LineId, revision: Revision) {
  number = @rows.locate(id) else fail Refusal.no_such_line(id)
  contents = @rows.read_page(number)
  var stored = @rows.decode_page(number, contents)
  row = stored.remove(@rows.position_in(number, stored, id))
  revised = Row { id, line: row.line.revised(revision) }
  if not page.fits_in_page(revised.line) { fail Refusal.too_much_text }

  // It goes last, so that it's the only row that can move.
  stored.push(revised)
  @rows.rewrite(number, stored)
}

pub fn Ledger.remove(edit self, id: LineId) {
  number = @rows.locate(id) else fail Refusal.no_such_line(id)
  contents = @rows.read_page(number)
  var stored = @rows.decode_page(number, contents)
  _ = stored.remove(@rows.position_in(number, stored, id))
  @rows.rewrite(number, stored)
  @rows.forget(id)
}

pub fn Ledger.each_line<E>(self, filter: Filter, visit: fn(LineId, Line) fails E) {
  @rows.each_by_id(row => if filter.matches(row.line) { visit(row.id, row.line) })
}

// This is quicker than `each_line`, and its order means nothing.
pub fn Ledger.scan(self, filter: Filter, visit: fn(Line)) {
  @rows.each(row => if filter.matches(row.line) { visit(row.line) })
}

pub fn Ledger.with_line(self, id: LineId, visit: fn(Line)) {
  number = @rows.locate(id) else fail Refusal.no_such_line(id)
  contents = @rows.read_page(number)
  stored = @rows.decode_page(number, contents)
  visit(stored[@rows.position_in(number, stored, id)].line)
}
