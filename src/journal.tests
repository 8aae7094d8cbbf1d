import system { FakeDisk }

with Fs, Disk, FileInfo, FileControl = FakeDisk.new()

fn write_journal(first: Str, later: [Text]) {
  var journal = Journal.create(".", first)
  for entry in later { journal.add(entry) }
  journal.sync()
}

// Leaves the files as a crash does, if it comes before the entries have been synced.
fn write_without_receipt(first: Str, later: [Text]) {
  write_journal(first, later)
  io.remove("receipt")
}

fn read_journal() -> List<Text> {
  var entries = List<Text>()
  _ = Journal.open(".", will_write: false, entry => entries.push(entry.utf8_lossy()))
  entries
}

test "entries read back in order" (first: Text, later: List<Text>) {
  write_journal(first, later)
  expect read_journal() == [first] + later
}

test "an entry isn't written until the sync" {
  var journal = Journal.create(".", "a")
  journal.add("b")
  expect read_journal() == ["a"]
}

test "a journal that's cut anywhere in its last entry keeps the others" {
  write_without_receipt("a", ["b", "ccc"])
  size = Fs.files["journal"].size - each(1..15)
  Fs.files["journal"].truncate(size)
  expect read_journal() == ["a", "b"]
}

test "nothing after a torn entry counts" {
  write_without_receipt("a", ["b", "c"])
  at = head_bytes + 13 + each(0..13)
  Fs.files["journal"][at] ^= 0x80
  expect read_journal() == ["a"]
}

test "zeros and an older journal's entries don't count" {
  write_journal("a", ["b"])
  older = Fs.files["journal"]
  write_journal("a", [])
  size = Fs.files["journal"].size
  tail = if each(true, false) { copy older[size..] } else { List.filled(64, u8(0)) }
  Fs.files["journal"].extend(tail)
  expect read_journal() == ["a"]
}

test "damage to the head or the first entry is reported" {
  write_journal("a", [])
  at = each(0..head_bytes + 13)
  Fs.files["journal"][at] ^= 1
  expect read_journal() fails Damaged { .. }
}

test "a flipped bit anywhere in what was synced is reported, and nothing is written" {
  write_journal("a", ["b", "c"])
  (at, bit) = (each(0..head_bytes + 3 * 13), each(0..8))
  Fs.files["journal"][at] ^= u8(1) << bit
  before = copy Fs.files
  expect Journal.open(".", will_write: each(true, false), _ => {}) fails Damaged { .. }
  expect Fs.files == before
}

test "a synced journal that has lost its end is reported, even at the end of an entry" {
  write_journal("a", ["b", "c"])
  size = Fs.files["journal"].size
  kept = each(0..size)
  Fs.files["journal"].truncate(kept)
  if each(true, false) { Fs.files["journal"].grow_to(size, 0) }
  expect read_journal() fails Damaged { .. }
}

// A power cut can keep a later block of a write and lose an earlier one.
test "a hole in what wasn't synced isn't damage, though whole entries follow it" {
  var journal = Journal.create(".", "a")
  journal.add("b")
  journal.sync()
  (size, receipt_then) = (journal.synced_size, copy Fs.files["receipt"])
  for entry in ["c", "d"] { journal.add(entry) }
  journal.sync()

  Fs.files["receipt"] = receipt_then
  at = size + each(0..13)
  Fs.files["journal"][at] ^= 1
  expect read_journal() == ["a", "b"]
}

test "a receipt that's damaged or an older journal's loses nothing" {
  write_journal("a", ["b"])
  at = each(0..12)
  match each("flipped", "cut", "older") {
    "flipped" => Fs.files["receipt"][at] ^= 1
    "cut" => Fs.files["receipt"].truncate(at)
    else => {
      write_journal("a", ["b", "c"])
      older = copy Fs.files["receipt"]
      write_journal("a", ["b"])
      Fs.files["receipt"] = older
    }
  }

  expect read_journal() == ["a", "b"]
}

test "entries that a writer has recovered get a receipt" {
  write_without_receipt("a", ["b"])
  _ = Journal.open(".", will_write: true, _ => {})
  _ = Fs.files["journal"].pop()
  expect read_journal() fails Damaged { .. }
}

test "opening to write drops a torn end, and makes the rest durable" {
  write_journal("a", ["b"])
  Fs.files["journal"].extend("torn")
  size = Fs.files["journal"].size - 4
  (_, has_more) = Journal.open(".", will_write: true, _ => {})
  Disk.restart(0)
  expect has_more and Fs.files["journal"].size == size
  expect read_journal() == ["a", "b"]
}

test "only a journal with nothing after its first entry counts as finished" {
  write_journal("a", [])
  expect not Journal.open(".", will_write: false, _ => {}).1
  Fs.files["journal"].push(0)
  expect Journal.open(".", will_write: false, _ => {}).1
}

test "entries whose sync failed aren't left for a later run to see" {
  var journal = Journal.create(".", "a")
  journal.add("b")
  journal.sync()
  journal.add("c")
  Fs.failing_syncs = 1
  expect journal.sync() fails io.Error { .. }
  expect read_journal() == ["a", "b"]
}

test "a power cut that garbles an entry or its receipt isn't taken for damage" {
  var journal = Journal.create(".", "a")
  journal.add("b")
  journal.sync()

  Disk.garbles_torn_writes = true
  Disk.power_loss_after = each(0..6)
  later: List<Text> = ["c".repeat(5000), "d"]
  for entry in later { journal.add(entry) }
  var is_synced = true
  journal.sync() catch _ { is_synced = false }
  _ = take journal
  Disk.restart(each(0..16))

  entries = read_journal()
  expect entries.size >= if is_synced { 4 } else { 2 }
  expect entries[..2] == ["a", "b"] and entries[2..] == later[..entries.size - 2]
}
