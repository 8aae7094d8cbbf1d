// One file of fixed-size records, behind a cache of its pages.
//
// A record is seven 32-bit words and a checksum, all little-endian. A change stays in the cache
// until `flush`, so that the caller can journal it first.
import crc
import io
import ./stamps { Stamp, Standing }

pub const record_bytes = 32
const checksum_offset = 28
const records_per_page = 128
const page_bytes = records_per_page * record_bytes

// A link to one of an edge's two ends has to fit in a word, which leaves 31 bits for a number.
pub const max_records = (1 << 31) - 1

// Records are numbered from 1, so that a word of 0 can stand for no record.
pub type RecordNumber = Int where 1 <= it <= max_records
pub type RecordCount = Int where 0 <= it <= max_records
pub type Words = [u32; 7]

// The store's files hold something that this program didn't write.
pub data Damaged { problem: Text }

type Page { bytes: List<u8>, is_dirty: Bool = false }
data Change { number: RecordNumber, words: Words }

pub type RecordFile {
  file: io.File,
  path: Path,
  stamp: Stamp,  // The file as it was opened, or last flushed.
  name: Text,
  flushed_count: RecordCount,  // Anything in the file past this many records is left from a crash.
  pub readonly count: RecordCount,
  pages: Map<Int, Page> = Map(),
  deferred: Map<Int, List<Change>> = Map(),  // For each page that hasn't been loaded, in order.
  pub readonly dirty_page_count: Size = 0,
  max_clean_pages: Size,
}

// `count` is the number of records that the file had after its last complete flush.
pub fn RecordFile.new(
  take file: io.File,
  path: Path,
  name: Str,
  count: RecordCount,
  max_clean_pages: Size,
) -> RecordFile {
  stamp = Stamp.of(file)
  if stamp.size < count * record_bytes { fail Damaged { problem: "the {name} file is too short" } }
  RecordFile { file, path, stamp, name, flushed_count: count, count, max_clean_pages }
}

// A file only grows by records that have been journaled. So once the journal has been replayed, any
// others mean that it's out of date, and a flush would cut them off.
pub fn RecordFile.fail_if_too_long(self) {
  if @file.size() > @count * record_bytes {
    fail Damaged { problem: "the {@name} file has more records than the journal knows of" }
  }
}

// Compares what the path now leads to with the file that this has open.
pub fn RecordFile.standing(self) -> Standing {
  now = Stamp.at(@path) else return :mismatched(@path)
  if not now.is_same_file(@stamp) or now.size != @stamp.size { return :mismatched(@path) }
  if now == @stamp { :untouched } else { :touched }
}

pub fn RecordFile.get(edit self, number: RecordNumber) -> Words {
  if number > @count {
    fail Damaged { problem: "the {@name} file has no record {number}" }
  }

  (page_number, offset) = locate(number)
  if not @pages.has(page_number) { @load(page_number) }
  decode(number, @pages[page_number].bytes[offset..offset + record_bytes])
    else fail Damaged { problem: "record {number} of the {@name} file has a bad checksum" }
}

// Changes a record, or adds one at the end.
pub fn RecordFile.put(edit self, number: RecordNumber, words: Words) {
  require number <= @count + 1

  (page_number, offset) = locate(number)
  if not @pages.has(page_number) { @load(page_number) }
  edit page = @pages[page_number]
  page.bytes[offset..offset + record_bytes].copy_from(encode(number, words))
  if not replace(edit page.is_dirty, true) { @dirty_page_count += 1 }
  @count = max(@count, number)
}

// Does what `put` does for a file that won't be flushed, but leaves the page unread until it's
// needed. A question uses few of the pages that a journal changes.
pub fn RecordFile.put_lazily(edit self, number: RecordNumber, words: Words) {
  require number <= @count + 1

  (page_number, _) = locate(number)
  if @pages.has(page_number) { return @put(number, words) }
  @deferred.get_or_insert(page_number, []).push(Change { number, words })
  @count = max(@count, number)
}

// Writes the changed pages to the file, and makes them durable.
pub fn RecordFile.flush(edit self) {
  require @deferred.is_empty()

  claim if succeeds and old @dirty_page_count > 0 { io.File.sync returned _ }
  claim before io.File.write_at(_, _, _) { io.File.sync never called }

  if @dirty_page_count == 0 { return }

  // If an earlier run added blocks and then failed to sync them, writing over them may not be
  // enough to save them. Cutting them off makes the disk start again.
  @file.resize(@flushed_count * record_bytes)

  dirty = @pages.filter_map((number, page) => if page.is_dirty { some(number) } else { none })
  for page_number in dirty.sorted() {
    used = @pages[page_number].bytes[..bytes_in_page(page_number, @count)]
    @file.write_at(page_number * page_bytes, used)
  }

  @file.sync()
  @stamp = Stamp.of(@file)
  for page_number in dirty { @pages[page_number].is_dirty = false }
  @dirty_page_count = 0
  @flushed_count = @count
}

// Empties the cache, and so drops the changes since the last flush.
pub fn RecordFile.forget(edit self) {
  @pages.clear()
  @deferred.clear()
  @dirty_page_count = 0
  @count = @flushed_count
}

fn RecordFile.load(edit self, page_number: Int) {
  if @pages.size - @dirty_page_count >= @max_clean_pages {
    @pages.retain((_, page) => page.is_dirty)
  }

  var bytes = List.filled(page_bytes, u8(0))
  size = bytes_in_page(page_number, @flushed_count)
  if size > 0 and @file.read_at(page_number * page_bytes, edit bytes[..size]) < size {
    fail Damaged { problem: "the {@name} file is too short" }
  }

  @pages[page_number] = Page { bytes }
  for change in @deferred.swap_remove(page_number) else [] { @put(change.number, change.words) }
}

// Returns a record's page, and its offset there.
fn locate(number: RecordNumber) -> (Int, Int) {
  ((number - 1) / records_per_page, (number - 1) % records_per_page * record_bytes)
}

// Returns how much of a page is in use, in a file of `count` records.
fn bytes_in_page(page_number: Int, count: RecordCount) -> Int {
  (count * record_bytes - page_number * page_bytes).clamp(0, page_bytes)
}

// The checksum starts from the record's number, so a record in the wrong place fails it too.
fn checksum(number: RecordNumber, record: [u8]) -> u32 {
  crc.crc32c(u32(number), record[..checksum_offset])
}

pub fn encode(number: RecordNumber, words: Words) -> [u8; record_bytes] {
  var record = [u8(0); record_bytes]
  for index, word in words { record.store_le32(4 * index, word) }
  record.store_le32(checksum_offset, checksum(number, record))
  record
}

// Returns none if the checksum is wrong.
pub fn decode(number: RecordNumber, record: [u8]) -> Words? {
  require record.size == record_bytes

  if record.load_le32(checksum_offset) != checksum(number, record) { return none }
  var words = [u32(0); 7]
  for index in 0..7 { words[index] = record.load_le32(4 * index) }
  words
}

claim every number: RecordNumber, words: Words { decode(number, encode(number, words)) == words }
