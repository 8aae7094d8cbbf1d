import random
import system { FakeDisk }
import ./helpers { open_store }
import ./store { Settings, Table }

with Fs, Disk, FileInfo, FileControl = FakeDisk.new()

expect ["ann", "7up", "zoë", "a-b", "1+1", "1.5", "٣", "é".repeat(127) + "x"].all(it => is_name(it))
expect not ["", "007", "-a", "+a", "a b", "a\u{0}", "é".repeat(128)].any(it => is_name(it))

// These two have the same hash.
const twins: List<NodeName> = ["n127905", "n159722"]

expect hash_of(twins[0]) == hash_of(twins[1])

fn store_with_nodes(count: Int) -> Store {
  store.create("db", Settings {})
  var db = open_store(:writable)
  for _ in 0..count { _ = db.insert(:nodes, Node {}.words()) }
  db
}

fn give_name(edit db: Store, id: NodeId, name: NodeName) {
  name_hash = add(edit db, id, name)
  db.put(:nodes, Int(id), Node { name_hash }.words())
}

type Model = Map<NodeId, NodeName>

fn owner_in(model: Model, name: Str) -> NodeId? {
  model.entry_list().first_where(it => it.value == name)?.key
}

// Takes away the node's name, and gives it this one unless that's taken.
fn rename(edit db: Store, edit model: Model, id: NodeId, name: NodeName) {
  if model.swap_remove(id) is some(freed) {
    expect remove(edit db, id, hash_of(freed)) == freed
    db.put(:nodes, Int(id), Node {}.words())
    expect find(edit db, freed) is none
  }

  expect find(edit db, name) == owner_in(model, name)
  if owner_in(model, name) is none {
    give_name(edit db, id, name)
    model[id] = name
  }
}

fn expect_agreement(edit db: Store, model: Model) {
  audit(edit db)
  db.audit()
  for id, name in model {
    expect find(edit db, name) == id and name_of(edit db, id, hash_of(name)) == name
  }
}

type Few = Int where 1 <= it <= 6
type Length = Int where 1 <= it <= max_name_bytes
type Choice = twin(Bool) | repeated(Length) | other(NodeName)

test "the names agree with a plain map" (steps: List<(Few, Choice)>) {
  var db = store_with_nodes(6), model = Model()
  for (number, choice) in steps {
    name: NodeName = match choice {
      :twin(is_second) => twins[Int(is_second)]
      :repeated(size) => "x".repeat(size)
      :other(text) => text
    }

    rename(edit db, edit model, NodeId(number), name)
    expect_agreement(edit db, model)
  }
}

test "two names with the same hash are told apart, whichever is freed" {
  var db = store_with_nodes(2), model = Model()
  for index, name in twins { rename(edit db, edit model, NodeId(index + 1), name) }
  expect_agreement(edit db, model)
  rename(edit db, edit model, NodeId(each(1, 2)), "ann")
  expect_agreement(edit db, model)
}

test "in a long run, the files hold no more than the most names at one time needed" {
  var db = store_with_nodes(100), model = Model(), rng = random.new(1), most_pieces = 0
  for turn in 1..=1500 {
    name: NodeName = "n{rng.below(300)}".pad_end(1 + rng.below(max_name_bytes), 'x')
    rename(edit db, edit model, NodeId(1 + rng.below(100)), name)
    most_pieces = max(most_pieces, model.values().sum(it => it.size.ceil_div(16)))
    if turn % 100 == 0 { expect_agreement(edit db, model) }
  }

  expect db.usage(:names).allocated == most_pieces
  expect db.usage(:buckets).allocated == most_pieces.ceil_div(6)
}

// These take eight pieces and two rows. The last node has no name.
const sample_names: List<NodeName> = ["sixteen-letters!", "b".repeat(48), "c".repeat(64)]

fn sample_store() -> Store {
  var db = store_with_nodes(4)
  for index, name in sample_names { give_name(edit db, NodeId(index + 1), name) }
  audit(edit db)
  db
}

// These changes have good checksums, as a bug's would.
test "the audit notices a change to any word of a name, a bucket or a node's hash" {
  var db = sample_store()
  (table, number, index) = each(
    (Table.nodes, each(1..=4), 5),
    (Table.names, each(1..=8), each(0..7)),
    (Table.buckets, each(1, 2), each(0..7)),
  )

  var words = db.get(table, number) else panic("the sample has it")
  value = u32(each(each(0..10), 0xffff_ffff))
  if words[index] == value { return }
  words[index] = value
  if words[0] == 0 { db.remove(table, number) } else { db.put(table, number, words) }
  expect audit(edit db) fails Damaged { .. }
}

test "the audit notices two nodes with one name" {
  var db = sample_store()
  give_name(edit db, 4, sample_names[0])
  expect audit(edit db) fails Damaged { problem: "the name of node 1 is wrong" }
}

test "a name that has outlived its node doesn't lead to the next one with that number" {
  var db = sample_store()
  db.remove(:nodes, 1)
  if each(false, true) { _ = db.insert(:nodes, Node {}.words()) }
  expect find(edit db, sample_names[0]) fails Damaged { problem: "the name of node 1 is wrong" }
}
