// A file of entries, of which a crash leaves a whole prefix.
//
// The file begins with `magic` and a random salt. Each entry follows as its size (8 bytes), its
// contents and a checksum (4 bytes). The first checksum starts from the salt and each later one
// from the one before it, so an entry of an older journal can't pass for part of this one.
//
// An entry that was damaged looks just like one that a crash tore. So after each sync, a small file
// beside the journal gets a receipt, which says how much of the journal was whole. Anything that's
// wrong in that much is damage. The journal itself couldn't hold the receipt, since damage to its
// end would take that too.
import crc
import io
import ./record_file { Damaged }
import ./stamps { Stamp, Standing }

const magic = "linked edge records 1\n"
const head_bytes = magic.size + 4
const size_bytes = 8
const checksum_bytes = 4

pub type Journal {
  folder: Path,
  salt: u32,

  // These are opened by the first `sync`.
  file: io.Appender? = none,
  receipt_file: io.File? = none,

  // The two files as a writer last left them.
  stamp: Stamp? = none,
  receipt_stamp: Stamp? = none,

  pub readonly synced_size: Size,
  synced_checksum: u32,
  unsynced: List<u8> = [],
  last_checksum: u32,
}

pub fn journal_path(folder: Path) -> Path { "{folder}/journal" }
pub fn receipt_path(folder: Path) -> Path { "{folder}/receipt" }

// Replaces any journal in `folder` with one that holds just `first_entry`, durably and all at once.
pub fn Journal.create(folder: Path, first_entry: [u8]) -> Journal {
  salt = Random.bytes(4).load_le32(0)
  var contents = head(salt)
  last_checksum = append_entry(edit contents, salt, first_entry)
  io.save(journal_path(folder), contents)
  var journal = Journal {
    folder,
    salt,
    synced_size: contents.size,
    synced_checksum: last_checksum,
    last_checksum,
  }

  journal.take_stamps()
  journal
}

// Passes each whole entry to `replay`, in order. There's always at least one. Also returns whether
// there was anything after that one.
//
// If so, their writer may have been killed before its sync, so this makes them durable before
// anyone relies on them. For a writer it saves a new copy, which drops a torn end and, unlike a
// second sync, mends a sync that failed.
pub fn Journal.open<E>(
  folder: Path,
  will_write: Bool,
  replay: fn([u8]) fails E,
) -> (Journal, Bool) {
  // It never opens a journal that has fewer whole entries than its receipt calls for.
  claim if succeeds {
    any read_receipt(_, _) returned size { size <= result.0.synced_size }
  }

  path = journal_path(folder)
  contents = io.read(path) catch io.Error { reason: :missing, .. } {
    fail Damaged { problem: "the journal is missing" }
  }

  if contents.size < head_bytes or not contents.starts_with(magic) {
    fail Damaged { problem: "the journal isn't in a format that this program knows" }
  }

  // The first entry was saved together with the file, so no crash can have torn it.
  salt = contents.load_le32(magic.size)
  (first, first_checksum) = read_entry(contents[head_bytes..], salt)
    else fail Damaged { problem: "the journal's first entry has a bad checksum" }

  replay(first)
  first_end = head_bytes + framed_size(first)
  has_more = first_end < contents.size
  (later_size, last_checksum) = replay_entries(contents[first_end..], first_checksum, replay)
  at = first_end + later_size
  if at < read_receipt(folder, salt) {
    fail Damaged { problem: "the journal has lost changes that were saved, from byte {at} on" }
  }

  var journal = Journal {
    folder,
    salt,
    synced_size: at,
    synced_checksum: last_checksum,
    last_checksum,
  }

  if has_more and will_write {
    io.save(path, contents[..at])
    journal.save_receipt()
  } else if has_more {
    io.sync(path)
  }

  if will_write { journal.take_stamps() }
  (journal, has_more)
}

// Passes every entry to `replay` again: those that the file has now, and then the unsynced ones.
pub fn Journal.reread<E>(self, replay: fn([u8]) fails E) {
  (found, _) = Journal.open(@folder, will_write: false, replay)
  if found.synced_checksum != @synced_checksum { fail io.error(journal_path(@folder), :changed) }

  _ = replay_entries(@unsynced, @synced_checksum, replay)
}

// Passes on the whole entries at the start of `bytes`. Returns their size, and the last checksum.
fn replay_entries<E>(bytes: [u8], previous_checksum: u32, replay: fn([u8]) fails E) -> (Size, u32) {
  var at = 0, last_checksum = previous_checksum
  while read_entry(bytes[at..], last_checksum) is some((entry, checksum)) {
    replay(entry)
    at += framed_size(entry)
    last_checksum = checksum
  }

  (at, last_checksum)
}

fn Journal.take_stamps(edit self) {
  @stamp = Stamp.at(journal_path(@folder))
  @receipt_stamp = Stamp.at(receipt_path(@folder))
}

// Compares the folder's journal with this one, as it was last synced. Its last checksum stands for
// the salt and every entry. A copy, as a writer saves when it recovers, counts as another journal
// once this has the file open.
pub fn Journal.standing(self) -> Standing {
  path = journal_path(@folder)
  file = io.open(path) catch io.Error { reason: :missing, .. } { return :mismatched(path) }
  now = Stamp.of(file)
  if (@file is not none and @stamp is some(stamp) and not now.is_same_file(stamp))
      or now.size != @synced_size
      or file.read_exact(@synced_size - checksum_bytes, checksum_bytes)?.le32(0)
        != @synced_checksum {
    return :mismatched(path)
  }

  // The store can do without its receipt, so whatever befalls that counts only as a touch.
  is_same_receipt = Stamp.at(receipt_path(@folder)) == @receipt_stamp
  if is_same_receipt and now == @stamp { :untouched } else { :touched }
}

// The next sync opens the receipt again, or makes another if it's gone.
pub fn Journal.close_receipt(edit self) { @receipt_file = none }

pub fn Journal.is_synced(self) -> Bool { @unsynced.is_empty() }

// Adds an entry in memory. It isn't written until `sync`.
pub fn Journal.add(edit self, entry: [u8]) {
  @last_checksum = append_entry(edit @unsynced, @last_checksum, entry)
}

// Makes the added entries durable, and then their receipt. If they can't be synced, they're cut off
// again if the disk allows. After any failure, this value mustn't be used any more.
pub fn Journal.sync(edit self) {
  claim before io.Appender.sync(_) {
    last io.Appender.add(_, added) returned _ and added == old @unsynced
  }

  // A receipt is given for everything that's synced, and never for anything else.
  claim before Journal.save_receipt(_) { io.Appender.sync returned _ }
  claim if succeeds and old @unsynced.size > 0 {
    io.Appender.sync returned _ and Journal.save_receipt returned _
  }

  if @unsynced.is_empty() { return }

  var file = @file.take() else open_to_append(@folder)
  file.add(@unsynced)
  file.sync()
  @stamp = Stamp.of(file.file)
  @file = file
  @synced_size += @unsynced.size
  @synced_checksum = @last_checksum
  @unsynced.clear()
  @save_receipt()
}

// An Appender locks its file, and a paused writer keeps its own, since a new one costs another
// sync. That's seldom in the way, because recovery replaces a journal that has been added to. But a
// backup may have been copied over it, and then this replaces it in the same way.
fn open_to_append(folder: Path) -> io.Appender {
  path = journal_path(folder)
  io.open_appender(path, wait: 0s) catch io.Error { reason: :busy, .. } {
    io.save(path, io.read(path))
    io.open_appender(path)
  }
}

fn Journal.save_receipt(edit self) {
  claim before io.File.sync(_) { io.File.write_at returned _ }
  claim if succeeds { io.File.sync returned _ }

  file = @receipt_file.take() else io.open_to_write(receipt_path(@folder))
  file.write_at(0, receipt(@salt, @synced_size))
  file.sync()
  @receipt_stamp = Stamp.of(file)
  @receipt_file = file
}

pub fn Journal.create_empty_receipt(edit self) {
  @receipt_stamp = Stamp.of(io.open_to_write(receipt_path(@folder)))
}

// A receipt is a size, and a checksum that starts from the journal's salt.
fn receipt(salt: u32, synced_size: Size) -> List<u8> {
  size = u64(synced_size).le_bytes()
  concat([size, crc.crc32c(salt, size).le_bytes()])
}

// Returns how much of the journal is known to have been synced. A receipt says nothing if it's
// missing, torn or an older journal's.
fn read_receipt(folder: Path, salt: u32) -> Size {
  saved = io.read(receipt_path(folder)) catch io.Error { reason: :missing, .. } { return 0 }
  size = Size.of(saved.le_i64(0) else return 0) else return 0
  if saved.starts_with(receipt(salt, size)) { size } else { 0 }
}

fn head(salt: u32) -> List<u8> { concat([magic, salt.le_bytes()]) }

fn framed_size(entry: [u8]) -> Int { size_bytes + entry.size + checksum_bytes }

// Returns the new entry's checksum.
fn append_entry(edit out: List<u8>, previous_checksum: u32, entry: [u8]) -> u32 {
  start = out.size
  out.put_le64(u64(entry.size))
  out.extend(entry)
  checksum = crc.crc32c(previous_checksum, out[start..])
  out.put_le32(checksum)
  checksum
}

// Returns the entry at the start of `bytes` and its checksum, or none if it's incomplete.
fn read_entry(bytes: [u8], previous_checksum: u32) -> ([u8], u32)? {
  size = try Size.of(try bytes.le_i64(0))
  end = size_bytes + size
  checksum = try bytes.le32(end)
  if checksum != crc.crc32c(previous_checksum, bytes[..end]) { return none }
  (bytes[size_bytes..end], checksum)
}
