import system { FakeDisk }

with Fs, Disk, FileInfo, FileControl = FakeDisk.new()

fn write_journal(first: Str, later: [Text]) {
  var journal = Journal.create("journal", first)
  for entry in later { journal.add(entry) }
  journal.sync()
}

// Returns the entries, and whether the file ends with the last one.
fn read_journal() -> (List<Text>, Bool) {
  var entries = List<Text>()
  (_, is_whole) = Journal.open("journal", entry => entries.push(entry.utf8_lossy()))
  (entries, is_whole)
}

test "entries read back in order" (first: Text, later: List<Text>) {
  write_journal(first, later)
  expect read_journal() == ([first] + later, true)
}

test "an entry isn't written until the sync" {
  var journal = Journal.create("journal", "a")
  journal.add("b")
  expect read_journal() == (["a"], true)
}

test "a journal that's cut anywhere in its last entry keeps the others" {
  write_journal("a", ["b", "ccc"])
  size = Fs.files["journal"].size - each(1..15)
  Fs.files["journal"].truncate(size)
  expect read_journal() == (["a", "b"], false)
}

test "nothing after a torn entry counts" {
  write_journal("a", ["b", "c"])
  at = head_bytes + 13 + each(0..13)
  Fs.files["journal"][at] ^= 0x80
  expect read_journal() == (["a"], false)
}

test "zeros and an older journal's entries don't count" {
  write_journal("a", ["b"])
  older = Fs.files["journal"]
  write_journal("a", [])
  size = Fs.files["journal"].size
  tail = if each(true, false) { copy older[size..] } else { List.filled(64, u8(0)) }
  Fs.files["journal"].extend(tail)
  expect read_journal() == (["a"], false)
}

test "damage to the head or the first entry is reported" {
  write_journal("a", [])
  at = each(0..head_bytes + 13)
  Fs.files["journal"][at] ^= 1
  expect read_journal() fails Damaged { .. }
}

test "securing a journal drops its torn end, and survives a power cut" {
  write_journal("a", ["b"])
  Fs.files["journal"].extend("torn")
  var (journal, _) = Journal.open("journal", _ => {})
  journal.secure()
  Disk.restart(0)
  expect read_journal() == (["a", "b"], true)
}
