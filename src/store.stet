// Tables of records in one folder, changed in transactions that survive a crash.
//
// `commit` turns the writes since the last commit into one journal entry, and `sync` makes the
// entries durable. Only a checkpoint writes to the tables' files, after which it starts a new
// journal. So a journal with more than its first entry is one whose run has paused or didn't
// finish, and opening the store replays it.
import bytes { Bytes }
import cli
import io
import ./journal { Journal, journal_path, receipt_path }
import ./record_file { Damaged, RecordCount, RecordFile, RecordNumber, Words }
import ./turns { Access, NoStore, Turn }
import ./watch { Watch }

pub table Table | noun: Str {
  nodes         | "node"
  edges         | "edge"
  groups        | "group"
  types         | "type"
  names         | "name"
  buckets       | "bucket"
}

// A store that was made before nodes had names lacks these, until it's given a name.
const name_tables: List<Table> = [:names, :buckets]

pub type Positive = Int where it >= 1, "has to be 1 or more"

// These are chosen when a store is created.
pub data Settings {
  crowded_at: Positive = 50,  // regroup a node once it has N edge ends
  step_size: Positive = 16,   // move N edge ends in each step of a regrouping
}

pub Settings is cli.Cli { crowded_at as "--crowded-at N", step_size as "--step-size N" }

// A record in use never has 0 as its first word. A free one does, and its second word links it to
// the next free one.
pub data Usage {
  allocated: RecordCount = 0,
  live: RecordCount = 0,
  first_free: RecordNumber? = none,
}

// There's one for each table that the store has.
pub type Usages = List<Usage> where it.size == 4 or it.size == 6

// All that's stored outside the tables. Each journal entry has the whole of it.
pub data Header {
  settings: Settings,
  usage: Usages = [Usage {}, Usage {}, Usage {}, Usage {}],
  regrouping: List<RecordNumber> = [],  // The nodes whose regrouping has begun and not finished.
}

data Write { table: Table, number: RecordNumber, words: Words }
data Entry { header: Header, writes: List<Write> = [] }

Entry is Bytes { is_saved = true }

claim every entry: Entry { bytes.try_decode<Entry>(bytes.encode(entry)) == entry }

// Tests make these small.
pub data Tuning {
  max_clean_pages: Size = 1 << 16,  // for each table
  max_cached_names: Size = 1 << 18,

  // A checkpoint is due once either of these is reached.
  checkpoint_bytes: Size = 64 << 20,
  checkpoint_pages: Size = 1 << 17,
}

pub data AlreadyExists {}
pub data TableFull { table: Table }

pub fn broken(table: Table, number: Int) -> Damaged {
  Damaged { problem: "{table.noun} {number} is missing or malformed" }
}

pub type Store {
  folder: Path,
  pub readonly tuning: Tuning,
  journal: Journal,
  files: List<RecordFile>,
  change: Entry,  // The header as it is now, and the writes that haven't been committed.
  scratch: List<u8> = [],
  watch: Watch = Watch(),
  pub readonly checkpoint_time: Duration? = none,  // How long the last one took.
}

fn table_path(folder: Path, table: Table) -> Path { "{folder}/{table.name}" }

// The journal comes last, since it's what makes a folder a store.
pub fn create(folder: Path, settings: Settings) {
  io.make_folders(folder)
  _turn = Turn.wait(folder, :writable) catch NoStore(_) { fail io.error("{folder}/", :missing) }
  if has_store(folder) { fail AlreadyExists {} }

  for table in Table.all { io.open_to_write(table_path(folder, table)).sync() }
  _ = io.open_to_write(receipt_path(folder))
  header = Header { settings, usage: Table.all.map(_ => Usage {}) }
  _ = Journal.create(folder, bytes.encode(Entry { header }))
}

// True even of a store that has lost some of its files.
fn has_store(folder: Path) -> Bool {
  io.exists(journal_path(folder))
    or has_data(receipt_path(folder))
    or Table.all.any(table => has_data(table_path(folder, table)))
}

fn has_data(path: Path) -> Bool { io.stat(path) is some(stat) and stat.size > 0 }

// After a crash a writer repairs the files, while a reader only replays the journal into its cache.
// Use the Store only during this turn, or during a later one that finds it untouched.
pub fn Store.open(turn: Turn, tuning: Tuning) -> Store {
  (folder, access) = (turn.folder, turn.access)
  if not has_store(folder) { fail NoStore {} }

  var files = List<RecordFile>(), header = Header { settings: Settings {} }
  (journal, was_interrupted) = Journal.open(folder, access is :writable, encoded => {
    entry = decode_entry(encoded)

    // The first entry says what the files hold. A table that a later one adds began empty.
    is_first = files.is_empty()
    for table in Table.all[files.size..entry.header.usage.size] {
      count = if is_first { entry.header.usage[Int(table)].allocated } else { 0 }
      file = open_table(folder, table, access)
      files.push(
        RecordFile(file, table_path(folder, table), table.name, count, tuning.max_clean_pages)
      )
    }

    replay(entry, access, edit files)
    header = entry.header
  })

  for file in files { file.fail_if_too_long() }

  var store = Store { folder, tuning, journal, files, change: Entry { header } }
  if access is :writable {
    if was_interrupted { store.checkpoint() }
    if not io.exists(receipt_path(folder)) { store.start_receipts() }
  }

  store
}

fn decode_entry(encoded: [u8]) -> Entry {
  bytes.try_decode<Entry>(encoded)
    else fail Damaged { problem: "the journal has an entry that can't be read" }
}

fn replay(entry: Entry, access: Access, edit files: [RecordFile]) {
  for write in entry.writes {
    edit file = files[Int(write.table)]
    match access {
      :read_only => file.put_lazily(write.number, write.words)
      :writable => file.put(write.number, write.words)
    }
  }
}

// Restoring a backup that has no receipt leaves the present one in place. If that were for the same
// journal, the backup would seem to have lost changes. So the journal gets a new salt, and later
// backups get a receipt, if only an empty one.
fn Store.start_receipts(edit self) {
  @checkpoint()
  @journal.create_empty_receipt()
}

fn open_table(folder: Path, table: Table, access: Access) -> io.File {
  path = table_path(folder, table)
  {
    match access {
      :read_only => io.open(path)
      :writable => io.open_to_write(path, create: false)
    }
  } catch io.Error { reason: :missing, .. } {
    fail Damaged { problem: "the {table.name} file is missing" }
  }
}

pub fn Store.settings(self) -> Settings { @change.header.settings }
pub fn Store.regrouping(self) -> edit List<RecordNumber> { @change.header.regrouping }

// A table that the store lacks reads as an empty one.
pub fn Store.usage(self, table: Table) -> Usage {
  if Int(table) < @files.size { @change.header.usage[Int(table)] } else { Usage {} }
}

pub fn Store.has_name_tables(self) -> Bool { @files.size == Table.all.size }

// Restoring a backup that lacks the name tables doesn't remove their files.
pub fn Store.has_leftover_names(self) -> Bool {
  not @has_name_tables() and name_tables.any(table => has_data(table_path(@folder, table)))
}

// Empties any leftover files. The tables become part of the store with the current transaction.
pub fn Store.add_name_tables(edit self) {
  require not @has_name_tables()

  @fail_if_mismatched()
  for table in name_tables {
    path = table_path(@folder, table)
    file = io.open_to_write(path)
    file.resize(0)
    file.sync()
    @files.push(RecordFile(file, path, table.name, 0, @tuning.max_clean_pages))
  }

  @change.header.usage = @change.header.usage + name_tables.map(_ => Usage {})
}

// Returns none if the record is free, or has never been used.
pub fn Store.get(edit self, table: Table, number: RecordNumber) -> Words? {
  if number > @usage(table).allocated { return none }
  words = @files[Int(table)].get(number)
  if words[0] == 0 { none } else { words }
}

// Changes a record that's in use.
pub fn Store.put(edit self, table: Table, number: RecordNumber, words: Words) {
  require words[0] != 0

  @write(table, number, words)
}

// Stores a record in the place that was freed last, or else at the end.
pub fn Store.insert(edit self, table: Table, words: Words) -> RecordNumber {
  var usage = @usage(table)
  number = usage.first_free else RecordNumber.of(usage.allocated + 1) else fail TableFull { table }
  if usage.first_free is none {
    usage.allocated = number
  } else {
    usage.first_free = @next_free(table, number)
  }

  usage.live += 1
  @change.header.usage[Int(table)] = usage
  @put(table, number, words)
  number
}

// Frees a record that's in use.
pub fn Store.remove(edit self, table: Table, number: RecordNumber) {
  edit usage = @change.header.usage[Int(table)]
  next = replace(edit usage.first_free, number)
  usage.live -= 1
  @write(table, number, [0, u32(next else 0), 0, 0, 0, 0, 0])
}

// Returns the record that follows this one on the table's free list.
fn Store.next_free(edit self, table: Table, number: RecordNumber) -> RecordNumber? {
  words = @files[Int(table)].get(number)
  if words[0] != 0 {
    fail Damaged { problem: "{table.noun} {number} is both free and in use" }
  }

  RecordNumber.of(Int(words[1]))
}

// Checks each table's free list. With `afresh` it first drops a writer's cache, so that each record
// reads as it would for a new command.
pub fn Store.audit(edit self, afresh: Bool = false) {
  if afresh { @reread() }
  for table in Table.all { @audit_free_list(table) }
}

fn Store.reread(edit self) {
  require @change.writes.is_empty()

  @fail_if_mismatched()
  for edit file in @files { file.forget() }
  @journal.reread(encoded => replay(decode_entry(encoded), :writable, edit @files))
}

// The header's count has to be right, and every record that isn't in use has to be on the list.
fn Store.audit_free_list(edit self, table: Table) {
  usage = @usage(table)
  var live = 0, free = 0, next = usage.first_free
  for number in 1..=usage.allocated { live += Int(@get(table, number) is not none) }

  // The bound stops a list that leads around in a circle.
  while next is some(number) and free <= usage.allocated {
    next = @next_free(table, number)
    free += 1
  }

  if live != usage.live or live + free != usage.allocated {
    fail Damaged { problem: "the free list of the {table.name} file is wrong" }
  }
}

fn Store.write(edit self, table: Table, number: RecordNumber, words: Words) {
  claim if succeeds {
    @change.writes == old @change.writes + [Write { table, number, words }]
  }

  @files[Int(table)].put(number, words)
  @change.writes.push(Write { table, number, words })
}

// Ends a transaction. A crash keeps all of its writes or none. There's no undoing one that fails
// partway, other than by dropping the Store.
pub fn Store.commit(edit self) {
  // The journal gets the header and all the writes, as one entry.
  claim any Journal.add(_, entry) returned _ { entry == bytes.encode(old @change) }
  claim Journal.add.calls.size == 1 and @change.writes.is_empty()

  @scratch.clear()
  bytes.encode_to(@change, edit @scratch)
  @journal.add(@scratch)
  @change.writes.clear()
}

// Makes the committed transactions durable. `has_looked` says that this turn began by finding the
// store untouched.
pub fn Store.sync(edit self, has_looked: Bool = false) {
  claim if succeeds { Journal.sync returned _ }

  // Looking takes longer than a question does, so a turn with nothing to save doesn't look twice.
  if not (has_looked and @journal.is_synced()) { @fail_if_mismatched() }
  @journal.sync()
}

pub fn Store.is_saved(self) -> Bool { @change.writes.is_empty() and @journal.is_synced() }

fn Store.fail_if_mismatched(edit self) { @watch.fail_if_mismatched(edit @journal, @files) }

// If this is false, the cache may be out of date.
pub fn Store.is_untouched(self) -> Bool { @watch.is_untouched(@journal, @files) }

pub fn Store.journal_size(self) -> Size { @journal.synced_size }
pub fn Store.dirty_page_count(self) -> Int { @files.sum(file => file.dirty_page_count) }

// Brings the tables' files up to date, and empties the journal.
pub fn Store.checkpoint(edit self) {
  require @change.writes.is_empty()

  // The journal is synced before any table's file changes, and is kept until all have been flushed.
  claim before RecordFile.flush(_) { Journal.sync returned _ }
  claim before Journal.create(_, _) {
    RecordFile.flush.calls.size == old @files.size and RecordFile.flush never failed
  }

  start = Clock.monotonic()
  @fail_if_mismatched()
  @journal.sync()
  for edit file in @files { file.flush() }

  // Flushing can take seconds.
  @fail_if_mismatched()
  @journal = Journal.create(@folder, bytes.encode(@change))
  @checkpoint_time = Clock.monotonic() - start
}
