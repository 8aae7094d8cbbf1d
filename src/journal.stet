// A file of entries, of which a crash leaves a whole prefix.
//
// The file begins with `magic` and a random salt. Each entry follows as its size (8 bytes), its
// contents and a checksum (4 bytes). The first checksum starts from the salt and each later one
// from the one before it, so an entry of an older journal can't pass for part of this one.
import crc
import io
import ./record_file { Damaged }

const magic = "linked edge records 1\n"
const head_bytes = magic.size + 4
const size_bytes = 8
const checksum_bytes = 4

pub type Journal {
  path: Path,
  file: io.File? = none,  // It's opened by the first `sync`.
  pub readonly synced_size: Size,
  unsynced: List<u8> = [],
  last_checksum: u32,
}

// Replaces any journal at `path` with one that holds just `first_entry`, durably and all at once.
pub fn Journal.create(path: Path, first_entry: [u8]) -> Journal {
  salt = Random.bytes(4)
  var contents = concat([magic, salt])
  last_checksum = append_entry(edit contents, salt.load_le32(0), first_entry)
  io.save(path, contents)
  Journal { path, synced_size: contents.size, last_checksum }
}

// Passes each whole entry to `replay`, in order. There's always at least one. Also returns whether
// the file ends with the last of them, and only if it does may more be added.
pub fn Journal.open<E>(path: Path, replay: fn([u8]) fails E) -> (Journal, Bool) {
  contents = io.read(path)
  if contents.size < head_bytes or not contents.starts_with(magic) {
    fail Damaged { problem: "the journal isn't in a format that this program knows" }
  }

  var at = head_bytes, last_checksum = contents.load_le32(magic.size)
  while first_entry(contents[at..], last_checksum) is some((entry, checksum)) {
    replay(entry)
    at += size_bytes + entry.size + checksum_bytes
    last_checksum = checksum
  }

  // The first entry was saved together with the file, so no crash can have torn it.
  if at == head_bytes {
    fail Damaged { problem: "the journal's first entry has a bad checksum" }
  }

  (Journal { path, synced_size: at, last_checksum }, at == contents.size)
}

// Adds an entry in memory. It isn't written until `sync`.
pub fn Journal.add(edit self, entry: [u8]) {
  @last_checksum = append_entry(edit @unsynced, @last_checksum, entry)
}

// Makes the added entries durable. After a failure the file may hold any prefix of them, and this
// value mustn't be used again.
pub fn Journal.sync(edit self) {
  if @unsynced.is_empty() { return }

  file = @file.take() else io.open_to_write(@path)
  file.write_at(@synced_size, @unsynced)
  file.sync()
  @file = file
  @synced_size += @unsynced.size
  @unsynced.clear()
}

// Makes the entries that `open` found durable, and drops a torn end. It saves a new copy of the
// file, since the run that wrote them may have had a failed sync, which a second sync doesn't mend.
pub fn Journal.secure(edit self) {
  io.save(@path, io.read(@path)[..@synced_size])
  @file = none
}

// Returns the new entry's checksum.
fn append_entry(edit out: List<u8>, previous_checksum: u32, entry: [u8]) -> u32 {
  start = out.size
  out.put_le64(u64(entry.size))
  out.extend(entry)
  checksum = crc.crc32c(previous_checksum, out[start..])
  out.put_le32(checksum)
  checksum
}

// Returns the entry at the start of `bytes` and its checksum, or none if it's incomplete.
fn first_entry(bytes: [u8], previous_checksum: u32) -> ([u8], u32)? {
  size = try Size.of(try bytes.le_i64(0))
  end = size_bytes + size
  checksum = try bytes.le32(end)
  if checksum != crc.crc32c(previous_checksum, bytes[..end]) { return none }
  (bytes[size_bytes..end], checksum)
}
