// How rows are laid out in a page: one after another, in no order, with numbers as varints.
// So a row grows when its text does, when its amount gains digits, and when a job leaves its undo.
must only panic explicitly

import leb128
import time { YearMonth }
import ./job { LineId, Row, Stamp, Undo }
import ./line { Line }

// A row has to fit in one page, whatever a job adds to it.
pub const max_text_bytes = 8000
pub const too_much_text: Text = "a line can have at most {max_text_bytes} bytes of text"

pub fn fits_in_page(line: Line) -> Bool {
  line.payee.size + line.territory.size + line.note.size <= max_text_bytes
}

// The format, for claims. Each writer appends these bytes. Each reader says that if they come next,
// it returns the value that they stand for, and moves past them.
spec fn int_bytes(number: Int) -> List<u8> {
  leb128.encoding(if number >= 0 { 2 * number } else { -2 * number - 1 })
}

spec fn text_bytes(text: Str) -> List<u8> { leb128.encoding(text.size) + text.bytes }

// Tag 1 has no rate after it, because before cards a rule only had one (README.md, layouts 1 to 3).
// It still stands for the first rate, which also saves a byte in each row of a job with no card.
spec fn undo_bytes(undo: Undo) -> List<u8> {
  match undo {
    :not_needed => [0]
    :reverse(rate) => if rate == 0 { [1] } else { [3] + int_bytes(rate) }
    :restore(cents) => [2] + int_bytes(cents)
  }
}

spec fn line_bytes(line: Line) -> List<u8> {
  int_bytes(line.cents)
    + int_bytes(line.period.year)
    + [u8(line.period.month)]
    + text_bytes(line.payee)
    + text_bytes(line.territory)
    + text_bytes(line.note)
}

pub spec fn row_bytes(row: Row) -> List<u8> {
  claim result.size > 0

  int_bytes(row.id) + int_bytes(row.stamp) + undo_bytes(row.undo) + line_bytes(row.line)
}

pub spec fn page_bytes(rows: [Row]) -> List<u8> { rows.flat_map(row_bytes) }

pub proof fn every_row_takes_space(rows: [Row]) {
  claim page_bytes(rows).size >= rows.size

  if rows.size > 0 { every_row_takes_space(rows[1..]) }
}

inline fn put_int(edit out: List<u8>, number: Int) {
  claim out == old out + int_bytes(number)

  leb128.put_zigzag(edit out, number)
}

fn put_text(edit out: List<u8>, text: Str) {
  claim out == old out + text_bytes(text)

  leb128.put(edit out, u64(text.size))
  out.extend(text)
}

pub fn put_row(edit out: List<u8>, row: Row) {
  claim out == old out + row_bytes(row)

  put_int(edit out, row.id)
  put_int(edit out, row.stamp)
  match row.undo {
    :not_needed => out.push(0)
    :reverse(0) => out.push(1)  // See `undo_bytes` for why this has a tag of its own.
    :reverse(rate) => {
      out.push(3)
      put_int(edit out, rate)
    }
    :restore(cents) => {
      out.push(2)
      put_int(edit out, cents)
    }
  }

  put_int(edit out, row.line.cents)
  put_int(edit out, row.line.period.year)
  out.push(u8(row.line.period.month))
  put_text(edit out, row.line.payee)
  put_text(edit out, row.line.territory)
  put_text(edit out, row.line.note)
}

inline fn read_int(contents: [u8], edit at: Int) -> Int? {
  claim every number: Int {
    if appears_at(contents, int_bytes(number), old at) {
      result == number and at == old at + int_bytes(number).size
    }
  }

  leb128.from_zigzag(try leb128.read(contents, edit at))
}

inline fn read_byte(contents: [u8], edit at: Int) -> u8? {
  byte = try contents.get(at)
  at += 1
  byte
}

inline fn read_text(contents: [u8], edit at: Int) -> Str? {
  from contents
  claim every text: Str {
    if appears_at(contents, text_bytes(text), old at) {
      result == text and at == old at + text_bytes(text).size
    }
  }

  size = try Size.of(try leb128.read(contents, edit at))
  text = try contents.slice(at, at + size)
  at += size
  text.utf8()
}

fn read_row(contents: [u8], edit at: Int) -> Row? {
  from contents
  claim every row: Row {
    if appears_at(contents, row_bytes(row), old at) {
      result == row and at == old at + row_bytes(row).size
    }
  }

  id = try LineId.of(try read_int(contents, edit at))
  stamp = try Stamp.of(try read_int(contents, edit at))
  undo: Undo = match try read_byte(contents, edit at) {
    0 => :not_needed
    1 => :reverse(0)
    2 => :restore(try read_int(contents, edit at))
    3 => :reverse(try Size.of(try read_int(contents, edit at)))
    else => return none
  }

  cents = try read_int(contents, edit at)
  year = try time.Year.of(try read_int(contents, edit at))
  month = try time.Month.of(try read_byte(contents, edit at))
  payee = try read_text(contents, edit at)
  territory = try read_text(contents, edit at)
  note = try read_text(contents, edit at)
  line = Line { payee, territory, period: YearMonth { year, month }, cents, note }
  Row { id, line, stamp, undo }
}

// Returns none unless the contents are a whole number of rows.
pub fn decode(contents: [u8]) -> List<Row>? {
  claim every written: List<Row> {
    if contents == page_bytes(written) { result == written }
  }

  var rows = List<Row>(), at = 0
  while at < contents.size {
    invariant every written: List<Row> {
      if contents == page_bytes(written) {
        rows.size <= written.size and rows == written[..rows.size] and at == page_bytes(rows).size
      }
    }

    rows.push(try read_row(contents, edit at))
  }

  rows
}

// Encodes as many rows from the front as fit in `capacity` bytes, and returns how many that was.
pub fn pack(rows: [Row], capacity: Size) -> (List<u8>, Size) {
  claim result.0.size <= capacity and result.1 <= rows.size
  claim result.0 == page_bytes(rows[..result.1])
  claim result.1 == rows.size or page_bytes(rows[..result.1 + 1]).size > capacity

  var contents = List<u8>()
  for count, row in rows {
    size_before = contents.size
    put_row(edit contents, row)
    if contents.size > capacity {
      contents.truncate(size_before)
      return (contents, count)
    }
  }

  (contents, rows.size)
}

// The rows that were packed into a page read back exactly.
pub proof fn packed_rows_read_back(rows: [Row], capacity: Size) {
  spec packed = pack(rows, capacity)
  claim decode(packed.0) == rows[..packed.1]
}

// So the rest of a page's rows always fit back in it.
pub proof fn removing_a_row_frees_space(rows: [Row], at: Int) {
  require 0 <= at < rows.size
  claim page_bytes(rows.without(at)).size < page_bytes(rows).size
}
