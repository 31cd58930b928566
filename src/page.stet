// How rows are laid out in a page: one after another, in no order, with numbers as varints.
// So a row grows when its text does, when its amount gains digits, and when an old amount is saved.
must only panic explicitly

import leb128
import time { YearMonth }
import ./job { LineId, Row, Stamp, Undo }
import ./line { Line }

// A row has to fit in one page, whatever a job adds to it.
pub const max_text_bytes = 8000
pub const too_much_text: Text = "a line can have at most {max_text_bytes} bytes of text"

pub fn fits_in_page(line: Line) -> Bool {
  line.payee.size + line.territory.size + line.note.size <= max_text_bytes
}

fn put_text(edit out: List<u8>, text: Str) {
  leb128.put(edit out, u64(text.size))
  out.extend(text)
}

pub fn put_row(edit out: List<u8>, row: Row) {
  leb128.put_zigzag(edit out, row.id)
  leb128.put_zigzag(edit out, row.stamp)
  match row.undo {
    :not_needed => out.push(0)
    :reverse => out.push(1)
    :restore(cents) => {
      out.push(2)
      leb128.put_zigzag(edit out, cents)
    }
  }

  leb128.put_zigzag(edit out, row.line.cents)
  leb128.put_zigzag(edit out, row.line.period.year)
  out.push(u8(row.line.period.month))
  put_text(edit out, row.line.payee)
  put_text(edit out, row.line.territory)
  put_text(edit out, row.line.note)
}

inline fn read_int(contents: [u8], edit at: Int) -> Int? {
  leb128.from_zigzag(try leb128.read(contents, edit at))
}

inline fn read_byte(contents: [u8], edit at: Int) -> u8? {
  byte = try contents.get(at)
  at += 1
  byte
}

inline fn read_text(contents: [u8], edit at: Int) -> Str? {
  from contents

  size = try Size.of(try leb128.read(contents, edit at))
  text = try contents.slice(at, at + size)
  at += size
  text.utf8()
}

fn read_row(contents: [u8], edit at: Int) -> Row? {
  from contents

  id = try LineId.of(try read_int(contents, edit at))
  stamp = try Stamp.of(try read_int(contents, edit at))
  undo: Undo = match try read_byte(contents, edit at) {
    0 => :not_needed
    1 => :reverse
    2 => :restore(try read_int(contents, edit at))
    else => return none
  }

  cents = try read_int(contents, edit at)
  year = try time.Year.of(try read_int(contents, edit at))
  month = try time.Month.of(try read_byte(contents, edit at))
  payee = try read_text(contents, edit at)
  territory = try read_text(contents, edit at)
  note = try read_text(contents, edit at)
  line = Line { payee, territory, period: YearMonth { year, month }, cents, note }
  Row { id, line, stamp, undo }
}

// Returns none unless the contents are a whole number of rows.
pub fn decode(contents: [u8]) -> List<Row>? {
  var rows = List<Row>(), at = 0
  while at < contents.size { rows.push(try read_row(contents, edit at)) }
  rows
}

// Encodes as many rows from the front as fit in `capacity` bytes, and returns how many that was.
pub fn pack(rows: [Row], capacity: Size) -> (List<u8>, Size) {
  claim result.0.size <= capacity and result.1 <= rows.size

  var contents = List<u8>()
  for count, row in rows {
    size_before = contents.size
    put_row(edit contents, row)
    if contents.size > capacity {
      contents.truncate(size_before)
      return (contents, count)
    }
  }

  (contents, rows.size)
}
