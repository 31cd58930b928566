// The table of statement lines, as accountants see it.
import bytes { Bytes }
import ./job { LineId, Row }
import ./line { Line }
import ./page
import ./page_file { Damaged }
import ./rows { Layout, Rows }
import ./store { Access, Store }

pub type Refusal = no_such_line(LineId) | too_much_text

pub fn Refusal.message(self) -> Text {
  match self {
    :no_such_line(id) => "there's no line {id}"
    :too_much_text => "a line can have at most {page.max_text_bytes} bytes of text"
  }
}

data Header { layout: Layout }

Header is Bytes { is_saved = true }

// Changes to a Ledger take effect when it's committed. After a failure, drop it.
pub type Ledger { rows: Rows }

fn decode_header(saved: [u8]) -> Header {
  bytes.try_decode<Header>(saved) else fail Damaged { reason: "the table's header can't be read" }
}

pub fn create(folder: Path) {
  store.create(folder, bytes.encode(Header { layout: Layout {} }))
}

pub fn Ledger.open(folder: Path, access: Access) -> Ledger {
  opened = Store.open(folder, access)
  header = decode_header(opened.header)
  Ledger { rows: Rows.new(opened, header.layout) }
}

pub fn Ledger.commit(take self) {
  header = bytes.encode(Header { layout: @rows.layout })
  (take @rows.store).commit(header)
}

pub fn Ledger.add(edit self, line: Line) -> LineId {
  if not page.fits_in_page(line) { fail Refusal.too_much_text }
  id = @rows.new_id()
  @rows.place(Row { id, line })
  id
}

pub fn Ledger.with_line(self, id: LineId, visit: fn(Line)) {
  number = @rows.locate(id) else fail Refusal.no_such_line(id)
  contents = @rows.read_page(number)
  stored = @rows.decode_page(number, contents)
  visit(stored[@rows.position_in(number, stored, id)].line)
}
