// A mark after a page file's last page, which names the journal that the file belongs with.
//
// A file can't show that it's an old copy of itself, or another table's, so this ties the three
// together. Before a journal is replaced, both page files are synced with a mark that names the old
// one and the new one. So a crash can leave a mark torn or missing, which isn't damage, but a whole
// mark always names the right journal.
import crc
import io
import ./page_file { page_size }

// A journal's checksum tells it from any other, since it covers the count of commits too.
pub data JournalId { commits: Size, checksum: u32 }

pub type Mark =
  | names(current: u32, next: u32)  // These differ only while a commit is under way.
  | counts(commits: u64)            // Layout 2 has this, in index.pages alone (README.md).

// Eight bytes, and their checksum. Where the checksum starts tells the two kinds apart.
pub const mark_size = 12
const names_seed: u32 = 1
const counts_seed: u32 = 0

pub fn Mark.allows(self, journal: JournalId) -> Bool {
  match self {
    :names(current, next) => journal.checksum == current or journal.checksum == next
    :counts(commits) => journal.commits >= commits
  }
}

pub fn write(file: io.File, page_count: Size, current: JournalId, next: JournalId) {
  var mark = List<u8>()
  mark.put_le32(current.checksum)
  mark.put_le32(next.checksum)
  mark.put_le32(crc.crc32c(names_seed, mark))
  file.write_at(page_count * page_size, mark)
}

// Returns none if the file doesn't end in a whole mark.
pub fn read(file: io.File) -> Mark? {
  size = file.size()
  if size % page_size != mark_size { return none }
  mark = try file.read_exact(size - mark_size, mark_size)
  (body, checksum) = (mark[..8], mark.load_le32(8))
  if checksum == crc.crc32c(counts_seed, body) { return :counts(mark.load_le64(0)) }
  if checksum != crc.crc32c(names_seed, body) { return none }
  :names(mark.load_le32(0), mark.load_le32(4))
}
