import system { FakeDisk }
import ./page_file { page_size }

with Fs, Disk, FileInfo, FileControl = FakeDisk.new()

// Fills the header, every old page and one new page in each file with the number of the commit.
fn commit_number(number: u8) {
  var store = Store.open("db", :write)
  _ = store.lines.add_page()
  _ = store.index.add_page()
  for page in 0..store.lines.page_count {
    store.lines.write(page, List.filled(page_file.capacity, number))
    store.index.write(page, [number])
  }

  store.commit([number])
}

// Returns the number of the latest commit, and expects every page to be from it.
fn whole_commit() -> u8 {
  store = Store.open("db", :read)
  number = store.header[0]
  expect store.lines.page_count == number and store.index.page_count == number
  for page in 0..store.lines.page_count {
    (lines, index) = (store.lines.read(page), store.index.read(page))
    expect lines == List.filled(page_file.capacity, number) and index == [number]
  }

  number
}

test "a power cut anywhere leaves one whole commit, and keeps those that succeeded" {
  create("db", [0])
  commit_number(1)
  commit_number(2)

  var acknowledged: u8 = 2
  Disk.power_loss_after = each(0..40)
  {
    for number in u8(3)..=4 {
      commit_number(number)
      acknowledged = number
    }
  } catch _ {}

  Disk.restart(each(0..10))
  survivor = whole_commit()
  expect survivor == acknowledged or survivor == acknowledged + 1
  commit_number(survivor + 1)
  expect whole_commit() == survivor + 1
}

test "pages that were flushed and never committed are ignored, and then cut off" {
  create("db", [0])
  var store = Store.open("db", :write)
  for _ in 0..5 { _ = store.lines.add_page() }
  store.lines.flush_new_pages()
  _ = take store

  expect whole_commit() == 0
  commit_number(1)
  expect Fs.files["db/lines.pages"].size == page_size
}

test "a changed byte is noticed in a page and in the journal" {
  create("db", [0])
  commit_number(1)
  name = each("db/lines.pages", "db/index.pages", "db/journal")
  at = each(0, 4, 6, min(Fs.files[name].size, page_size) - 1)
  Fs.files[name][at] ^= 1
  expect whole_commit() fails Damaged { .. }
}

test "a mark that's torn or missing isn't damage" {
  create("db", [0])
  commit_number(1)
  at = page_size + each(0..12)
  if each(false, true) {
    Fs.files["db/index.pages"][at] ^= 2
  } else {
    Fs.files["db/index.pages"].truncate(at)
  }

  expect whole_commit() == 1
  commit_number(2)
  expect whole_commit() == 2
}

test "a journal that's even one commit old is noticed, also after a writer that gave up" {
  create("db", [0])
  commit_number(1)
  older = copy Fs.files["db/journal"]
  commit_number(2)
  if each(false, true) { _ = Store.open("db", :write) }
  Fs.files["db/journal"] = older
  expect whole_commit() fails Damaged { .. }
}

test "a page from an older copy is noticed, though its own checksum is right" {
  create("db", [0])
  commit_number(1)
  name = each("db/lines.pages", "db/index.pages")
  older = copy Fs.files[name][..page_size]

  // The third commit leaves no page in the journal, so reads go to the files.
  commit_number(2)
  Store.open("db", :write).commit([2])
  expect whole_commit() == 2
  Fs.files[name][..page_size].copy_from(older)
  expect whole_commit() fails Damaged { .. }
}

test "a table is never created over another, even one that has lost its journal" {
  expect Store.open("db", :read) fails FolderProblem.no_table
  create("db", [0])
  commit_number(1)
  expect create("db", [0]) fails FolderProblem.already_used
  io.remove("db/journal")
  expect create("db", [0]) fails FolderProblem.already_used
}
