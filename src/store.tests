import system { FakeDisk }
import ./page_file { page_size }

with Fs, Disk, FileInfo, FileControl = FakeDisk.new()

pub const table_names: List<Text> = ["journal", "lines.pages", "index.pages"]

// Fills the header, every old page and one new page in each file with the number of the commit.
fn commit_number(number: u8) {
  folder = TableFolder.find("db")
  var store = Store.open(folder, :write)
  _ = store.lines.add_page()
  _ = store.index.add_page()
  for page in 0..store.lines.page_count {
    store.lines.write(page, List.filled(page_file.capacity, number))
    store.index.write(page, [number])
  }

  store.commit([number])
}

// Returns the number of the latest commit, and expects every page to be from it.
fn whole_commit() -> u8 {
  folder = TableFolder.find("db")
  store = Store.open(folder, :read)
  number = store.header[0]
  expect store.lines.page_count == number and store.index.page_count == number
  for page in 0..store.lines.page_count {
    (lines, index) = (store.lines.read(page), store.index.read(page))
    expect lines == List.filled(page_file.capacity, number) and index == [number]
  }

  number
}

test "a power cut anywhere leaves one whole commit, and keeps those that succeeded" {
  create("db", [0])
  commit_number(1)
  commit_number(2)

  var acknowledged: u8 = 2
  Disk.power_loss_after = each(0..40)
  {
    for number in u8(3)..=4 {
      commit_number(number)
      acknowledged = number
    }
  } catch _ {}

  Disk.restart(each(0..10))
  survivor = whole_commit()
  expect survivor == acknowledged or survivor == acknowledged + 1
  commit_number(survivor + 1)
  expect whole_commit() == survivor + 1
}

test "pages that were flushed and never committed are ignored, and then cut off" {
  create("db", [0])
  folder = TableFolder.find("db")
  var store = Store.open(folder, :write)
  for _ in 0..5 { _ = store.lines.add_page() }
  store.lines.flush_new_pages()
  _ = take store

  expect whole_commit() == 0
  commit_number(1)
  expect Fs.files["db/lines.pages"].size == page_size + commit_mark.mark_size
}

test "a changed byte is noticed in a page and in the journal" {
  create("db", [0])
  commit_number(1)
  name = each("db/lines.pages", "db/index.pages", "db/journal")
  at = each(0, 4, 6, min(Fs.files[name].size, page_size) - 1)
  Fs.files[name][at] ^= 1
  expect whole_commit() fails Damaged { .. }
}

test "a mark that's torn or missing isn't damage" {
  create("db", [0])
  commit_number(1)
  name = each("db/lines.pages", "db/index.pages")
  at = page_size + each(0..12)
  if each(false, true) { Fs.files[name][at] ^= 2 } else { Fs.files[name].truncate(at) }

  expect whole_commit() == 1
  commit_number(2)
  expect whole_commit() == 2
}

test "a journal that's even one commit old is noticed, also after a writer that gave up" {
  create("db", [0])
  commit_number(1)
  older = copy Fs.files["db/journal"]
  commit_number(2)
  folder = TableFolder.find("db")
  if each(false, true) { _ = Store.open(folder, :write) }
  Fs.files["db/journal"] = older
  expect whole_commit() fails Damaged { .. }
}

test "a table in layout 2 is still guarded by its count of commits" {
  create("db", [0])
  commit_number(1)
  older = copy Fs.files["db/journal"]
  commit_number(2)
  for name in ["db/lines.pages", "db/index.pages"] { Fs.files[name].truncate(2 * page_size) }
  count = u64(2).le_bytes()
  Fs.files["db/index.pages"].extend(count)
  Fs.files["db/index.pages"].put_le32(crc.crc32c(0, count))

  current = replace(edit Fs.files["db/journal"], older)
  expect read_header(TableFolder.find("db")) fails Damaged { .. }
  Fs.files["db/journal"] = current
  expect whole_commit() == 2
  commit_number(3)
  expect whole_commit() == 3
}

// What a writer may do. `abandon` writes new pages out and then gives up, as a refused load does.
type Turn = commit_nothing | rewrite | grow | refuse | abandon
type Turns = List<Turn> where it.size <= 4

fn take_turns(path: Path, turns: [Turn], label: u8) {
  folder = TableFolder.find(path)
  for turn in turns {
    var store = Store.open(folder, :write)
    match turn {
      :commit_nothing => store.commit([label])
      :rewrite => {
        store.lines.write(0, [label])
        store.commit([label])
      }
      :grow => {
        add_pages(edit store, label)
        store.commit([label])
      }
      :refuse => {}
      :abandon => {
        add_pages(edit store, label)
        store.lines.flush_new_pages()
        store.index.flush_new_pages()
      }
    }
  }
}

fn add_pages(edit store: Store, label: u8) {
  store.lines.write(store.lines.add_page(), [label])
  store.index.write(store.index.add_page(), [label])
}

test "a power cut among abandoned and committed changes never shuts out the right journal" {
  create("db", [0])
  take_turns("db", [:grow], 1)
  Disk.garbles_torn_writes = each(false, true)
  Disk.power_loss_after = each(0..70)
  take_turns("db", [:abandon, :rewrite, :abandon, :grow], 2) catch _ {}
  Disk.restart(each(0..10))

  take_turns("db", [:commit_nothing], 3)
  folder = TableFolder.find("db")
  store = Store.open(folder, :read)
  for page in 0..store.lines.page_count {
    expect store.lines.read(page).size == 1 and store.index.read(page).size == 1
  }
}

// The other table is an older copy, a newer one, one that went its own way, or no relation.
test "any mix of two tables' files is refused, and left as it is" (
  is_related: Bool,
  common: Turns,
  ours: Turns,
  theirs: Turns,
) {
  for folder in ["db", "other"] {
    label = u8(not is_related and folder == "other")
    create("./{folder}", [0])
    take_turns("./{folder}", [:grow], label)
    take_turns("./{folder}", common, label)
  }

  take_turns("db", ours, 2)
  take_turns("other", theirs, 3)
  if Fs.files["db/journal"] == Fs.files["other/journal"] { return }

  // Two of our files with one of theirs is the same as two of theirs with one of ours.
  name = each(table_names)
  Fs.files["db/{name}"] = copy Fs.files["other/{name}"]
  mixed = copy Fs.files
  expect Store.open(TableFolder.find("db"), :write) fails Damaged { .. }
  expect Store.open(TableFolder.find("db"), :read) fails Damaged { .. }
  expect read_header(TableFolder.find("db")) fails Damaged { .. }
  expect Fs.files == mixed
}

test "a page from an older copy is noticed, though its own checksum is right" {
  create("db", [0])
  commit_number(1)
  name = each("db/lines.pages", "db/index.pages")
  older = copy Fs.files[name][..page_size]

  // The third commit leaves no page in the journal, so reads go to the files.
  commit_number(2)
  folder = TableFolder.find("db")
  Store.open(folder, :write).commit([2])
  expect whole_commit() == 2
  Fs.files[name][..page_size].copy_from(older)
  expect whole_commit() fails Damaged { .. }
}

test "a table is never created over another, even one that has lost its journal" {
  expect TableFolder.find("db") fails FolderProblem.no_table
  create("db", [0])
  commit_number(1)
  expect create("db", [0]) fails FolderProblem.already_used
  io.remove("db/journal")
  expect create("db", [0]) fails FolderProblem.already_used
}
