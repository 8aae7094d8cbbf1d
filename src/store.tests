import sim
import system { FakeDisk }
import tasks
import ./helpers { all_files_but, open_store }

with Fs, Disk, FileInfo, FileControl = FakeDisk.new()

fn words_of(value: u32) -> Words { [1, value, 0, 0, 0, 0, 0] }

fn new_store() -> Store {
  create("db", Settings {})
  open_store(:writable)
}

// Returns the value in each of a table's records, as a new reader sees it.
fn stored_values(table: Table) -> List<u32?> {
  var store = open_store(:read_only)
  List.filled_by(store.usage(table).allocated, index => store.get(table, index + 1).map(w => w[1]))
}

fn folder_contents() -> List<(Text, List<u8>)> {
  io.list_names("db").map(name => (name, io.read("db/{name}")))
}

test "the record that was freed last is used first" {
  var store = new_store()
  for value in 1..=3 { expect store.insert(:edges, words_of(u32(value))) == value }
  store.remove(:edges, 1)
  store.remove(:edges, 3)
  expect store.get(:edges, 3) is none and store.get(:edges, 4) is none
  expect [7, 8, 9].map(value => store.insert(:edges, words_of(u32(value)))) == [3, 1, 4]
  expect store.usage(:edges) == Usage { allocated: 4, live: 4 }
}

test "a full table refuses another record" {
  var store = new_store()
  store.change.header.usage[Int(Table.nodes)].allocated = record_file.max_records
  expect store.insert(:nodes, words_of(1)) fails TableFull { table: :nodes }
}

test "a reader sees what was committed and synced, and repairs nothing" {
  var store = new_store()
  _ = store.insert(:nodes, words_of(7))
  store.commit()
  _ = store.insert(:nodes, words_of(8))
  store.sync()
  _ = take store

  before = copy Fs.files
  expect stored_values(:nodes) == [some(7)]
  expect Fs.files == before and Fs.files["db/nodes"].is_empty()

  _ = open_store(:writable)
  expect Fs.files["db/nodes"].size == 32
  expect stored_values(:nodes) == [some(7)]
}

test "a store doesn't open if a file has more or fewer records than its journal says" {
  (table, count) = (each(Table.all), each(0, 1, 128))
  var store = new_store()
  for _ in 0..count { _ = store.insert(table, words_of(7)) }
  store.commit()
  store.checkpoint()
  older = copy Fs.files

  for _ in 0..2 {
    _ = store.insert(table, words_of(8))
    store.commit()
    store.checkpoint()
  }

  _ = take store
  path = "db/{each("journal", table.name)}"
  Fs.files[path] = copy older[path]
  before = folder_contents()
  expect open_store(each(Access.all)) fails Damaged { .. }
  expect folder_contents() == before
}

test "creating a store overwrites nothing" {
  name = each("journal", "receipt", "edges")
  Fs.write_file("db/{name}", "mine")
  expect create("db", Settings {}) fails AlreadyExists {}
  expect Fs.files["db/{name}"] == "mine".bytes
}

test "a folder with no journal isn't a store" { expect open_store(:writable) fails NoStore {} }

test "a folder with no journal is either free for a new store, or a damaged one" {
  var store = new_store()
  for table in Table.all { _ = store.insert(table, words_of(7)) }
  store.commit()
  store.checkpoint()
  _ = take store

  io.remove("db/journal")
  var has_data_left = false
  for name in all_files_but("journal") {
    match each("kept", "emptied", "removed") {
      "kept" => has_data_left = true
      "emptied" => io.save("db/{name}", "")
      else => io.remove("db/{name}")
    }
  }

  if has_data_left {
    expect open_store(each(Access.all)) fails Damaged { .. }
    expect create("db", Settings {}) fails AlreadyExists {}
  } else {
    expect open_store(each(Access.all)) fails NoStore {}
    create("db", Settings {})
  }
}

type Pair = [Table; 2]

// Adds a record to each of two tables, and returns once that's durable.
fn add_pair(edit saved: Int, pair: Pair = [:nodes, :edges]) {
  var store = open_store(:writable)
  if pair.has(:names) and not store.has_name_tables() { store.add_name_tables() }
  for table in pair { _ = store.insert(table, words_of(7)) }
  store.commit()
  store.sync()
  saved += 1
  store.checkpoint()
}

// No pair is stored by half, none that was saved is lost, and there are no more than were tried.
fn expect_whole_and_kept(saved: Int, most: Int, pair: Pair = [:nodes, :edges]) {
  values = stored_values(pair[0])
  expect values == stored_values(pair[1]) and values.all(value => value == 7)
  expect saved <= values.size <= most
}

fn try_pairs(count: Int, edit saved: Int) {
  for _ in 0..count {
    add_pair(edit saved) catch _ {}
  }
}

type Runs = first | second | both

// Makes two runs, and lets those in `faulty` fail. They have more faults than one simulation tries,
// so the tests below take them in lots, which together leave none out.
fn simulate_two_runs(faulty: Runs, only: [sim.FaultKind], except: [sim.FaultKind] = []) {
  create("db", Settings {})
  var saved = 0
  if faulty is :second { add_pair(edit saved) }
  simulate(only: only, except: except, () => try_pairs(1 + Int(faulty is :both), edit saved))
  if faulty is :first { try_pairs(1, edit saved) }
  add_pair(edit saved)
  Disk.restart(Sim.below(4))
  expect_whole_and_kept(saved, most: 3)
}

test "whatever fails, a transaction is whole, and a synced one is kept: an error in run 1" {
  simulate_two_runs(:first, [:error])
}

test "whatever fails, a transaction is whole, and a synced one is kept: an error in run 2" {
  simulate_two_runs(:second, [:error])
}

test "whatever fails, a transaction is whole, and a synced one is kept: an outage" {
  simulate_two_runs(:both, [:outage])
}

test "whatever fails, a transaction is whole, and a synced one is kept: the rest in run 1" {
  simulate_two_runs(:first, sim.FaultKind.all, except: [:error, :outage])
}

test "whatever fails, a transaction is whole, and a synced one is kept: the rest in run 2" {
  simulate_two_runs(:second, sim.FaultKind.all, except: [:error, :outage])
}

// This has the faults in just one run, which may be the store's first or not.
fn simulate_one_run(is_first: Bool) {
  create("db", Settings {})
  var saved = 0
  if not is_first { add_pair(edit saved) }
  most = saved + 2
  if each(false, true) {
    simulate(only: [:cut_short], () => add_pair(edit saved) catch _ {})
  } else {
    simulate(except: [:cut_short], () => add_pair(edit saved) catch _ {})
  }

  add_pair(edit saved)
  Disk.restart(Sim.below(4))
  expect_whole_and_kept(saved, most)
}

test "whatever fails in a store's first run, a transaction is whole, and a synced one is kept" {
  simulate_one_run(is_first: true)
}

test "whatever fails in one later run, a transaction is whole, and a synced one is kept" {
  simulate_one_run(is_first: false)
}

test "a power cut at any moment leaves a transaction whole" {
  create("db", Settings {})
  var saved = 0
  add_pair(edit saved)
  Disk.power_loss_after = each(0..24)
  add_pair(edit saved) catch _ {}
  Disk.restart(each(0..8))
  add_pair(edit saved)
  expect_whole_and_kept(saved, most: 3)
}

// A checkpoint rewrites whole pages, so on such a disk it can spoil a record that it didn't change,
// which the journal can't restore. README.md gives that as a limit.
test "a power cut that garbles a write spoils only an older record, and that's reported" {
  create("db", Settings {})
  var saved = 0
  add_pair(edit saved)
  Disk.garbles_torn_writes = true
  Disk.power_loss_after = each(0..24)
  add_pair(edit saved) catch _ {}
  Disk.restart(each(0..8))

  var store = open_store(:writable)
  count = store.usage(:nodes).allocated
  expect saved <= count <= 2 and store.usage(:edges).allocated == count
  for table in [Table.nodes, Table.edges] {
    if count == 2 { expect store.get(table, 2) == words_of(7) }
    if Fs.files["db/{table.name}"].starts_with(record_file.encode(1, words_of(7))) {
      expect store.get(table, 1) == words_of(7)
    } else {
      expect store.get(table, 1) fails Damaged { .. }
    }
  }
}

// What someone who takes no lock may do to a store that a writer has open.
type Meddling = swap_folder | overwrite_all | swap_file(Text) | remove_file(Text)

fn each_meddling() -> Meddling {
  name = each(all_files_but("receipt"))
  each(:swap_folder, :overwrite_all, :swap_file(name), :remove_file(name))
}

fn meddle(meddling: Meddling) {
  match meddling {
    :swap_folder => {
      io.rename("db", "aside")
      io.rename("other", "db")
    }
    :overwrite_all => for name in io.list_names("other") {
      Fs.files["db/{name}"] = copy Fs.files["other/{name}"]
    }
    :swap_file(name) => {
      io.rename("db/{name}", "aside")
      io.copy_file("aside", "db/{name}")
      if name == "journal" { io.copy_file("other/journal", "db/journal") }
    }
    :remove_file(name) => io.rename("db/{name}", "aside")
  }
}

test "a writer whose files have been replaced saves nothing more, and says so" {
  meddling = each_meddling()
  create("other", Settings {})
  var other = Store.open(Turn.wait("other", :writable), Tuning {}), store = new_store()
  for table in Table.all { _ = other.insert(table, words_of(8)) }
  other.commit()
  other.checkpoint()
  _ = take other

  _ = store.insert(:nodes, words_of(7))
  store.commit()
  if each(false, true) { store.sync() }
  if each(false, true) { store.checkpoint() }

  meddle(meddling)
  before = copy Fs.files
  if each(false, true) {
    _ = store.insert(:edges, words_of(7))
    store.commit()
  }

  if each(false, true) {
    expect store.sync() fails io.Error { reason: :changed, .. }
  } else {
    expect store.checkpoint() fails io.Error { reason: :changed, .. }
  }

  expect Fs.files == before
}

test "a writer notices files that were replaced during a pause, or in the turn after it" {
  meddling = each_meddling()
  create("other", Settings { step_size: 1 })
  var store = new_store()
  _ = store.insert(:nodes, words_of(7))
  store.commit()
  store.sync()

  if each(false, true) {
    meddle(meddling)
    expect not store.is_untouched()
  } else {
    expect store.is_untouched()
    meddle(meddling)
    before = copy Fs.files
    _ = store.insert(:edges, words_of(7))
    store.commit()
    expect store.sync(has_looked: true) fails io.Error { reason: :changed, .. }
    expect Fs.files == before
  }
}

// Returns a writer that has a record in each table's file, and a change in the journal.
fn store_in_use() -> Store {
  var store = new_store()
  for table in Table.all { _ = store.insert(table, words_of(7)) }
  store.commit()
  store.checkpoint()
  add_record(edit store)
  store.sync()
  store
}

fn add_record(edit store: Store) {
  _ = store.insert(:nodes, words_of(7))
  store.commit()
}

test "a writer saves nothing more once a file has been cut or has grown during its turn" {
  var store = store_in_use()
  io.open_to_write("db/{each(Table.all).name}").resize(each(0, 31, 3200))
  before = copy Fs.files
  add_record(edit store)
  if each(false, true) {
    expect store.sync() fails io.Error { reason: :changed, .. }
  } else {
    expect store.checkpoint() fails io.Error { reason: :changed, .. }
  }

  expect Fs.files == before
}

test "a writer's own saves don't hide what was overwritten earlier in its turn" {
  var store = store_in_use()
  _ = tasks.sleep(1s)
  io.open_to_write("db/{each("journal", "nodes", "types")}").write_at(30, "X")
  add_record(edit store)
  if each(false, true) { store.sync() } else { store.checkpoint() }

  expect not store.is_untouched()
}

test "a writer replaces a receipt that's removed during its turn" {
  var store = store_in_use()
  io.remove("db/receipt")
  add_record(edit store)
  store.sync()
  _ = take store

  _ = Fs.files["db/journal"].pop()
  expect open_store(:read_only) fails Damaged { .. }
}

// Makes an empty store as the program did before nodes had names.
fn create_without_names() {
  create("db", Settings {})
  _ = Journal.create("db", bytes.encode(Entry { header: Header { settings: Settings {} } }))
  for table in name_tables { io.remove(table_path("db", table)) }
}

test "wherever the power is cut, added name tables hold nothing that a restore left behind" {
  create_without_names()
  if each(false, true) {
    var left = List<u8>()
    for number in 1..=3 { left.extend(record_file.encode(number, words_of(8))) }
    for table in name_tables { io.save(table_path("db", table), left) }
  }

  expect stored_values(:names).is_empty()
  pair: Pair = [:names, :buckets]
  var saved = 0
  Disk.power_loss_after = each(0..32)
  add_pair(edit saved, pair) catch _ {}
  Disk.restart(each(0..8))
  add_pair(edit saved, pair)
  expect_whole_and_kept(saved, most: 2, pair)
}

test "a writer whose store has been replaced doesn't empty the new one's name files" {
  create("other", Settings {})
  io.save("other/names", "theirs")
  create_without_names()
  var store = open_store(:writable)
  meddle(each(:swap_folder, :overwrite_all))

  expect store.add_name_tables() fails io.Error { reason: :changed, .. }
  expect io.read("db/names") == "theirs".bytes
}
