import system { FakeDisk }
import time { YearMonth }

with Fs, Disk, FileInfo, FileControl = FakeDisk.new()

fn change(action: fn(edit Ledger)) {
  var ledger = Ledger.open("db", :write)
  action(edit ledger)
  ledger.commit()
}

fn line_of(cents: Int, note: Str) -> Line {
  Line { payee: "Ada", territory: "US", period: YearMonth { year: 2026, month: 1 }, cents, note }
}

// Makes a table whose amounts are 1, 2, 3 cents and so on.
fn create_with(count: Size, note_size: Size) {
  create("db")
  note = "x".repeat(note_size)
  change((edit ledger) => for cents in 1..=count { ledger.append(line_of(cents, note)) })
}

fn resize_note(id: LineId, size: Size) {
  note = "y".repeat(size)
  change((edit ledger) => ledger.revise(id, Revision { note }))
}

fn page_of(id: LineId) -> Size? { Ledger.open("db", :read).rows.locate(id) }

fn amounts() -> List<Int> {
  var found = List<Int>()
  Ledger.open("db", :read).each_line(Filter {}, (_, line) => found.push(line.cents))
  found
}

test "a row grows in place while it can, then moves, and its space is used again" {
  create_with(6, 2300)
  expect page_of(3) == 0 and page_of(4) == 1
  resize_note(1, 3000)
  expect page_of(1) == 0
  resize_note(1, 4000)
  expect page_of(1) == 2

  change((edit ledger) => ledger.remove(2))
  resize_note(4, 4000)
  expect page_of(4) == 0
  expect amounts() == [1, 3, 4, 5, 6]
}

test "the largest row can reuse an empty page" {
  create_with(2, 7995)
  change((edit ledger) => ledger.remove(1))
  note = "x".repeat(7995)
  change((edit ledger) => { _ = ledger.add(line_of(3, note)) })
  expect page_of(3) == 0
}

test "lines stay in order across index pages and batches" {
  create_with(17_000, 0)
  resize_note(1, 4000)
  resize_note(16_368, 4000)
  expect amounts() == List.filled_by(17_000, at => at + 1)
}
