// A file of entries, of which a crash leaves a whole prefix.
//
// The file begins with `magic` and a random salt. Each entry follows as its size (8 bytes), its
// contents and a checksum (4 bytes). The first checksum starts from the salt and each later one
// from the one before it, so an entry of an older journal can't pass for part of this one.
import crc
import io
import ./record_file { Damaged }

const magic = "linked edge records 1\n"
const head_bytes = magic.size + 4
const size_bytes = 8
const checksum_bytes = 4

pub type Journal {
  path: Path,
  file: io.Appender? = none,  // It's opened by the first `sync`.
  pub readonly synced_size: Size,
  unsynced: List<u8> = [],
  last_checksum: u32,
}

// Replaces any journal at `path` with one that holds just `first_entry`, durably and all at once.
pub fn Journal.create(path: Path, first_entry: [u8]) -> Journal {
  salt = Random.bytes(4)
  var contents = concat([magic, salt])
  last_checksum = append_entry(edit contents, salt.load_le32(0), first_entry)
  io.save(path, contents)
  Journal { path, synced_size: contents.size, last_checksum }
}

// Passes each whole entry to `replay`, in order. There's always at least one. Also returns whether
// there was anything after that one.
//
// If so, their writer may have been killed before its sync, so this makes them durable before
// anyone relies on them. For a writer it saves a new copy, which drops a torn end and, unlike a
// second sync, mends a sync that failed.
pub fn Journal.open<E>(path: Path, will_write: Bool, replay: fn([u8]) fails E) -> (Journal, Bool) {
  contents = io.read(path)
  if contents.size < head_bytes or not contents.starts_with(magic) {
    fail Damaged { problem: "the journal isn't in a format that this program knows" }
  }

  // The first entry was saved together with the file, so no crash can have torn it.
  (first, first_checksum) = read_entry(contents[head_bytes..], contents.load_le32(magic.size))
    else fail Damaged { problem: "the journal's first entry has a bad checksum" }

  replay(first)
  var at = head_bytes + framed_size(first), last_checksum = first_checksum
  has_more = at < contents.size
  while read_entry(contents[at..], last_checksum) is some((entry, checksum)) {
    replay(entry)
    at += framed_size(entry)
    last_checksum = checksum
  }

  if has_more {
    if will_write { io.save(path, contents[..at]) } else { io.sync(path) }
  }

  (Journal { path, synced_size: at, last_checksum }, has_more)
}

// Adds an entry in memory. It isn't written until `sync`.
pub fn Journal.add(edit self, entry: [u8]) {
  @last_checksum = append_entry(edit @unsynced, @last_checksum, entry)
}

// Makes the added entries durable. A failure cuts them off again if the disk allows, and then this
// value mustn't be used any more.
pub fn Journal.sync(edit self) {
  claim before io.Appender.sync(_) {
    last io.Appender.add(_, added) returned _ and added == old @unsynced
  }

  claim if succeeds and old @unsynced.size > 0 { io.Appender.sync returned _ }

  if @unsynced.is_empty() { return }

  var file = @file.take() else io.open_appender(@path)
  file.add(@unsynced)
  file.sync()
  @file = file
  @synced_size += @unsynced.size
  @unsynced.clear()
}

fn framed_size(entry: [u8]) -> Int { size_bytes + entry.size + checksum_bytes }

// Returns the new entry's checksum.
fn append_entry(edit out: List<u8>, previous_checksum: u32, entry: [u8]) -> u32 {
  start = out.size
  out.put_le64(u64(entry.size))
  out.extend(entry)
  checksum = crc.crc32c(previous_checksum, out[start..])
  out.put_le32(checksum)
  checksum
}

// Returns the entry at the start of `bytes` and its checksum, or none if it's incomplete.
fn read_entry(bytes: [u8], previous_checksum: u32) -> ([u8], u32)? {
  size = try Size.of(try bytes.le_i64(0))
  end = size_bytes + size
  checksum = try bytes.le32(end)
  if checksum != crc.crc32c(previous_checksum, bytes[..end]) { return none }
  (bytes[size_bytes..end], checksum)
}
