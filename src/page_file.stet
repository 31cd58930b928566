// A file of numbered pages, each with a checksum. Changes stay in memory until the store commits.
import bytes { Bytes }
import crc
import io
import ./commit_mark { JournalId, Mark, mark_size }

pub const page_size = 8192

// A page on disk is a checksum of four bytes, a length of two, its contents and then zeros.
const header_size = 6
pub const capacity = page_size - header_size

pub type Contents = List<u8> where it.size <= capacity

pub type Damaged { pub reason: Text }

// What the journal keeps for a file: its size, and the pages that the latest commit changed. Those
// may be old or torn in the file itself.
pub data Snapshot {
  page_count: Size = 0,
  pages: Map<Size, List<u8>> = Map(),

  // The checksum that each page in the file should have. An older or a newer copy of a page passes
  // its own checksum, and only this gives it away. It's empty in layout 1 (README.md).
  checksums: List<u32> = [],
}

pub Snapshot is Bytes

pub type PageFile {
  file: io.File,
  name: Text,
  journal: JournalId,
  committed: Snapshot,
  changed: Map<Size, List<u8>> = Map(),
  checksums: List<u32>,
  pub readonly page_count: Size,

  // What each page should read as. `new` can't know that, so it starts them blank. But no code can
  // depend on this field, and claims are proved for every value of it, including the true one.
  pub readonly written: ProofOnly<List<List<u8>>>,
}
  claim @written.size == @page_count

pub fn PageFile.new(
  take file: io.File,
  name: Str,
  journal: JournalId,
  take committed: Snapshot,
) -> PageFile {
  PageFile {
    file,
    name,
    journal,
    page_count: committed.page_count,
    checksums: committed.checksums,
    written: proof_only(range_list(0, committed.page_count).map(_ => List<u8>())),
    committed,
  }
}

pub fn damaged_page(file_name: Str, number: Size, problem: Str) -> Damaged {
  Damaged { reason: "page {number} of {file_name} {problem}" }
}

fn PageFile.damaged(self, number: Size, problem: Str) -> Damaged {
  damaged_page(@name, number, problem)
}

// The checksum covers the page's address, so a page that's written to the wrong place is noticed.
fn PageFile.checksum(self, number: Size, block: [u8]) -> u32 {
  address = crc.crc32c(crc.crc32c(0, @name), u64(number).le_bytes())
  crc.crc32c(address, block[4..])
}

fn PageFile.read_block(self, number: Size) -> List<u8> {
  @file.read_exact(number * page_size, page_size) else fail @damaged(number, "is cut off")
}

fn PageFile.stored_checksum(self, number: Size) -> u32 { @read_block(number).load_le32(0) }

fn PageFile.check_version(self, number: Size, checksum: u32) {
  if @checksums.get(number) is some(recorded) and checksum != recorded {
    fail @damaged(number, "isn't the version that the journal records")
  }
}

pub fn PageFile.read(self, number: Size) -> Contents {
  if number >= @page_count { fail @damaged(number, "doesn't exist") }
  if @changed.get(number) is some(contents) { return contents }
  if @committed.pages.get(number) is some(contents) { return contents }

  block = @read_block(number)
  size = Int(block.load_le16(4))
  checksum = block.load_le32(0)
  if checksum != @checksum(number, block) or size > capacity {
    fail @damaged(number, "fails its checksum")
  }

  @check_version(number, checksum)
  copy block[header_size..header_size + size]
}

// What claims about a whole table assume of its files: that a page reads as it was last written.
pub spec fn pages_read_back() -> Bool {
  every PageFile.read(file, number) returned contents { file.written.get(number) == contents }
}

pub fn PageFile.changed_count(self) -> Size { @changed.size }

pub fn PageFile.add_page(edit self) -> Size {
  number = @page_count
  @changed[number] = []
  @checksums.push(0)
  @page_count += 1
  @written = proof_only(@written + [[]])
  number
}

pub fn PageFile.write(edit self, number: Size, take contents: List<u8>) {
  require number < @page_count

  @written = proof_only(@written.with_item_at(number, contents))
  @changed[number] = contents
}

pub fn PageFile.change(edit self, number: Size, change: fn(edit List<u8>)) {
  require number < @page_count

  if not @changed.has(number) { @changed[number] = @read(number) }
  edit contents = @changed.get(number) else panic("the page was just loaded")
  change(edit contents)
  @written = proof_only(@written.with_item_at(number, contents))
}

// Returns the page's new size.
pub fn PageFile.append(edit self, number: Size, more: [u8]) -> Size {
  require number < @page_count

  if not @changed.has(number) { @changed[number] = @read(number) }
  edit contents = @changed.get(number) else panic("the page was just loaded")
  contents.extend(more)
  @written = proof_only(@written.with_item_at(number, @written[number] + more))
  contents.size
}

// Returns the page's checksum.
fn PageFile.write_to_disk(self, number: Size, contents: [u8]) -> u32 {
  require contents.size <= capacity

  var block = [u8(0); page_size]
  block.store_le16(4, u16(contents.size))
  block[header_size..header_size + contents.size].copy_from(contents)
  checksum = @checksum(number, block)
  block.store_le32(0, checksum)
  @file.write_at(number * page_size, block)
  checksum
}

// If no mark ties this file to the journal, a writer or a check first looks at each page's version.
pub fn PageFile.check_unmarked_pages(self) {
  if commit_mark.read(@file) is some(:names(_, _)) { return }
  for number in 0..@checksums.size {
    checksum = @stored_checksum(number)
    if not @committed.pages.has(number) { @check_version(number, checksum) }
  }
}

// Gives a table in layout 1 the checksums that its pages have now, for its next commit to save.
pub fn PageFile.fill_in_missing_checksums(edit self) {
  for number in @checksums.size..@page_count { @checksums.push(@stored_checksum(number)) }
}

// A writer starts with this. Writing over what a failed commit left isn't enough, since space that
// a file gained before a failed sync can stay lost until it's cut off.
pub fn PageFile.cut_uncommitted_pages(self) {
  end = @committed.page_count * page_size
  at_rest = Mark.names(@journal.checksum, @journal.checksum)
  if @file.size() == end + mark_size and commit_mark.read(@file) == at_rest { return }
  @file.resize(end)
  commit_mark.write(@file, @committed.page_count, @journal, @journal)
}

// Nothing refers to a page past the committed end, so it can go straight to the file. That lets a
// change add any number of pages, with a small journal and little memory.
pub fn PageFile.flush_new_pages(edit self) {
  first_new = @committed.page_count
  if @page_count == first_new { return }

  // The pages will overwrite the mark, so a new one goes beyond them first.
  commit_mark.write(@file, @page_count, @journal, @journal)
  for number, contents in @changed {
    if number >= first_new { @checksums[number] = @write_to_disk(number, contents) }
  }

  @changed.retain((number, _) => number < first_new)
}

// Writes what the next journal won't hold, and returns the file's entry in it. A crash in here does
// no harm, since the only committed pages that it writes are still in the old journal.
pub fn PageFile.next_snapshot(edit self) -> Snapshot {
  for number, contents in @committed.pages { @checksums[number] = @write_to_disk(number, contents) }
  @flush_new_pages()
  Snapshot { page_count: @page_count, pages: @changed, checksums: @checksums }
}

// Makes the file durable, and fit for either journal.
pub fn PageFile.prepare_commit(self, next: JournalId) {
  claim if succeeds { io.File.sync returned _ }
  claim before io.File.sync(_) { commit_mark.write(_, _, @journal, next) returned _ }

  commit_mark.write(@file, @page_count, @journal, next)
  @file.sync()
}

// Shuts out the old journal. The commit stands without this, and the next writer tries again.
pub fn PageFile.finish_commit(self, next: JournalId) {
  commit_mark.write(@file, @page_count, next, next) catch _ {}
}
