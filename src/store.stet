// A folder with two page files and a journal, which changes atomically and durably.
//
// The journal holds the caller's header and the pages of the latest commit, and saving it is the
// commit. Readers take those pages from the journal, and the next writer copies them into the page
// files. So there's no separate recovery after a crash, and a reader never writes.
//
// README.md lists the layouts that earlier releases saved, all of which still open.
import bytes { Bytes }
import crc
import file_details
import io
import ./commit_mark { JournalId }
import ./page_file { Damaged, PageFile, Snapshot }

const journal_name = "journal"
pub const lines_name = "lines.pages"
const index_name = "index.pages"

// `check` only reads, but it refuses whatever `write` would.
pub type Access = read | check | write

pub type FolderProblem = no_table | already_used

// Saving the journal failed, perhaps after it had taken the old one's place.
pub type Unconfirmed { pub cause: io.Error }

// Layout 1 has no count of commits.
data Journal { header: List<u8>, lines: Snapshot, index: Snapshot, commits: Size = 0 }

Journal is Bytes { is_saved = true }

// Someone may give a table's name to another at any moment. So a command looks its path up once,
// and then works through this, which stays with the folder that was found.
pub type TableFolder { opened: io.Folder, lines: io.File }

// A store is locked for as long as it's open.
pub type Store {
  folder: read TableFolder,
  commits: Size,
  pub readonly header: List<u8>,
  pub lines: PageFile,
  pub index: PageFile,
}

// Returns the file's contents, which end in their checksum.
fn Journal.encode(self) -> (List<u8>, JournalId) {
  var contents = bytes.encode(self)
  checksum = crc.crc32c(0, contents)
  contents.put_le32(checksum)
  (contents, JournalId { commits: @commits, checksum })
}

fn save_journal(folder: io.Folder, contents: [u8]) { folder.save(journal_name, contents) }

fn read_journal(folder: io.Folder) -> (Journal, JournalId) {
  contents = folder.read(journal_name)
  end = contents.size - 4
  if end < 0 or contents.load_le32(end) != crc.crc32c(0, contents[..end]) {
    fail Damaged { reason: "the journal fails its checksum" }
  }

  journal = bytes.try_decode<Journal>(contents[..end])
    else fail Damaged { reason: "the journal can't be read" }
  id = JournalId { commits: journal.commits, checksum: contents.load_le32(end) }
  (journal, id)
}

fn check_mark(file: io.File, name: Str, journal: JournalId) {
  if commit_mark.read(file) is some(mark) and not mark.allows(journal) {
    fail Damaged { reason: "{name} and the journal are from different copies" }
  }
}

// Pages with no journal may be all that's left of someone's table.
fn has_pages(folder: io.Folder) -> Bool {
  [lines_name, index_name].any(name => (folder.stat(name)?.size else 0) > 0)
}

fn check_table_exists(folder: io.Folder) {
  // This comes first, so that a table that's created in between doesn't look damaged.
  was_used = has_pages(folder)
  if folder.exists(journal_name) { return }
  if was_used { fail Damaged { reason: "the journal is missing" } }
  was_removed = file_details.metadata_of(folder).links == 0
  if was_removed { fail folder.error("", :changed) }
  fail FolderProblem.no_table
}

pub fn TableFolder.find(path: Path) -> TableFolder {
  opened = io.Folder.open_to_edit(path) catch io.Error { reason: :missing | :not_folder, .. } {
    fail FolderProblem.no_table
  }

  check_table_exists(opened)
  TableFolder { lines: opened.open(lines_name), opened }
}

// If the table's files have been moved out or removed, any journal that's here is another table's.
fn TableFolder.check_same_table(self) {
  if @opened.stat(lines_name) is some(named) and named.is_same_file(@lines.stat()) { return }
  fail @lines.error(:changed)
}

// This takes no lock and never waits, since the journal is replaced in one step.
pub fn read_header(folder: TableFolder) -> List<u8> {
  (journal, id) = read_journal(folder.opened)
  folder.check_same_table()
  for name in [lines_name, index_name] {
    check_mark(folder.opened.open(name), name, id) catch Damaged(damage) {
      // If there has been a commit since, the mark has moved on with it.
      if read_journal(folder.opened).1 == id { fail damage }
    }
  }

  journal.header
}

pub fn create(path: Path, header: [u8]) {
  folder = io.Folder.open_or_create(path)
  _lock = folder.lock()
  if folder.exists(journal_name) or has_pages(folder) { fail FolderProblem.already_used }
  for name in [lines_name, index_name] { _ = folder.open_to_write(name) }
  save_journal(folder, Journal { header, lines: Snapshot {}, index: Snapshot {} }.encode().0)
}

fn open_file(folder: io.Folder, name: Str, access: Access) -> io.File {
  if access is :write { folder.open_to_write(name, create: false) } else { folder.open(name) }
}

pub fn Store.open(folder: TableFolder, access: Access) -> Store {
  lines = open_file(folder.opened, lines_name, access)
  index = open_file(folder.opened, index_name, access)

  // Locks aren't served in order, so a job would take the file's lock back after each step before
  // anyone else saw it free. Whoever is waiting holds the folder's lock, which makes the job queue.
  turn = folder.opened.lock(shared: access is not :write)
  lines.lock(shared: access is not :write)
  _ = take turn

  (journal, id) = read_journal(folder.opened)
  folder.check_same_table()
  check_mark(lines, lines_name, id)
  check_mark(index, index_name, id)
  Journal { header, lines: saved_lines, index: saved_index, commits } = take journal
  var store = Store {
    folder,
    commits,
    header,
    lines: PageFile.new(lines, lines_name, id, saved_lines),
    index: PageFile.new(index, index_name, id, saved_index),
  }

  if access is not :read {
    store.lines.check_unmarked_pages()
    store.index.check_unmarked_pages()
    store.lines.fill_in_missing_checksums()
    store.index.fill_in_missing_checksums()
  }

  if access is :write {
    // The last writer may have died before its journal's name was durable. If this one built on it,
    // a power cut could leave that journal's pages under the journal before it.
    folder.opened.sync()
    store.lines.cut_uncommitted_pages()
    store.index.cut_uncommitted_pages()
  }

  store
}

pub fn Store.changed_page_count(self) -> Size { @lines.changed_count() + @index.changed_count() }

// Saves the header and every changed page, all or nothing, and closes the store.
pub fn Store.commit(take self, header: [u8]) {
  // Whenever it stops, the marks allow the journal that's there.
  claim before save_journal(_, _) {
    PageFile.prepare_commit.calls.size == 2 and PageFile.prepare_commit never failed
  }

  claim before PageFile.finish_commit(_, _) { save_journal returned _ }

  lines = @lines.next_snapshot()
  index = @index.next_snapshot()
  (contents, id) = Journal { header, lines, index, commits: @commits + 1 }.encode()
  @lines.prepare_commit(id)
  @index.prepare_commit(id)
  @folder.check_same_table()
  {
    save_journal(@folder.opened, contents)
    @folder.check_same_table()  // If the files left with the old journal, they mustn't shut it out.
  } catch cause {
    fail Unconfirmed { cause }
  }

  @lines.finish_commit(id)
  @index.finish_commit(id)
}
