// The names of nodes, in a hash table that's read a bucket at a time.
//
// A bucket is a chain of records in the names file. Each has a piece of one node's name, and a
// name's pieces follow one another on the chain. They needn't be in a row in the file, so any freed
// record will do for any name. A named node stores its name's hash, which leads to the same bucket.
//
// The buckets file has the first record of each chain, in rows of six. It grows by linear hashing:
// a new row takes its share from just one older row, so no change has to read all the names.
import siphash
import ./record_file { Damaged, RecordNumber, Words }
import ./records { NameHash, Node, NodeId }
import ./store { Store, broken }
import ./type_names { is_word }

const max_name_bytes = 255
const piece_bytes = 16
const buckets_per_row = 6

// A row's first word. No node has this number, so a row and a piece can't pass for each other.
const row_mark: u32 = 1 << 31

// What's stored depends on this key, so it can never change.
const hash_key = [u8(0); 16]

pub type NodeName = Text
  where is_name(it),
    "has to be one printable word of at most 255 bytes, not all digits, and not start with - or +"

fn is_name(text: Str) -> Bool {
  text.size <= max_name_bytes
    and is_word(text)
    and not text.starts_with("-")
    and not text.starts_with("+")
    and not text.bytes.all(byte => byte.is_digit())
}

// A name's last piece is filled out with zeros, which no name contains.
data Piece { node: NodeId, hash: NameHash, next: RecordNumber? = none, text: [u32; 4] }

data PlacedPiece { number: RecordNumber, piece: Piece }
data Bucket { row: RecordNumber, column: Column }
type Column = Int where 1 <= it <= buckets_per_row

// Returns the node that has this name.
pub fn find(edit store: Store, name: NodeName) -> NodeId? {
  if store.has_leftover_names() { fail_if_any_node_is_named(edit store) }
  if store.usage(:buckets).allocated == 0 { return none }

  hash = hash_of(name)
  chain = read_chain(edit store, bucket_of(store, hash))
  for pieces in chain.chunks_by(it => it.piece.node) {
    if pieces[0].piece.hash != hash { continue }

    id = pieces[0].piece.node
    text = joined(pieces)
    if text == name.bytes {
      if stored_hash(edit store, id) != hash { fail wrong_name(id) }
      return id
    }

    // Either another name has the same hash, or this may be what's left of the one that's wanted.
    if hash_of(text) != hash { fail wrong_name(id) }
  }

  none
}

// Only the nodes can tell a restored backup from a journal that's older than the store's names.
fn fail_if_any_node_is_named(edit store: Store) {
  for number in 1..=store.usage(:nodes).allocated {
    id = NodeId(number)
    if stored_hash(edit store, id) is not none { fail wrong_name(id) }
  }
}

// Returns none if the node has no name, or isn't in use.
fn stored_hash(edit store: Store, id: NodeId) -> NameHash? {
  node = Node.of_words(try store.get(:nodes, Int(id))) else fail broken(:nodes, Int(id))
  node.name_hash
}

// Returns the name of a node that stores this hash.
pub fn name_of(edit store: Store, id: NodeId, hash: NameHash) -> NodeName {
  var pieces = read_chain(edit store, bucket_of(store, hash))
  pieces.retain(it => it.piece.node == id and it.piece.hash == hash)
  text = joined(pieces).into_text() else fail wrong_name(id)
  if hash_of(text) != hash { fail wrong_name(id) }
  NodeName.of(text) else fail wrong_name(id)
}

// Gives a free name to a node that has none. Returns the hash, which the node has to store.
pub fn add(edit store: Store, id: NodeId, name: NodeName) -> NameHash {
  if not store.has_name_tables() { store.add_name_tables() }

  // With a bucket for each piece, a search reads about one piece of another name.
  piece_count = store.usage(:names).live + name.size.ceil_div(piece_bytes)
  while store.usage(:buckets).allocated * buckets_per_row < piece_count { add_row(edit store) }

  hash = hash_of(name)
  bucket = bucket_of(store, hash)
  var next = first_in(edit store, bucket)
  for index in reverse 0..name.size.ceil_div(piece_bytes) {
    text = packed(name.bytes[index * piece_bytes..].first_items(piece_bytes))
    next = store.insert(:names, Piece { node: id, hash, next, text }.words())
  }

  set_first(edit store, bucket, next)
  hash
}

// Frees the name of a node that stores this hash, and returns it.
pub fn remove(edit store: Store, id: NodeId, hash: NameHash) -> NodeName {
  name = name_of(edit store, id, hash)
  bucket = bucket_of(store, hash)
  chain = read_chain(edit store, bucket)
  for placed in chain {
    if placed.piece.node == id { store.remove(:names, placed.number) }
  }

  relink(edit store, bucket, chain.filter(it => it.piece.node != id))
  name
}

// Each named node has to be the one that its name leads to, and there may be no other names.
pub fn audit(edit store: Store) {
  for row in 1..=store.usage(:buckets).allocated {
    for column in 1..=buckets_per_row { _ = read_chain(edit store, Bucket { row, column }) }
  }

  var piece_count = 0
  for number in 1..=store.usage(:nodes).allocated {
    id = NodeId(number)
    hash = stored_hash(edit store, id) else continue
    name = name_of(edit store, id, hash)
    if find(edit store, name) != id { fail wrong_name(id) }
    piece_count += name.size.ceil_div(piece_bytes)
  }

  if piece_count != store.usage(:names).live {
    fail Damaged { problem: "a name belongs to no node" }
  }
}

fn wrong_name(id: NodeId) -> Damaged { Damaged { problem: "the name of node {id} is wrong" } }

fn hash_of(name: [u8]) -> NameHash { u32(siphash.siphash(hash_key, name) % 0xffff_ffff) + 1 }

fn bucket_of(store: Store, hash: NameHash) -> Bucket {
  row_count = RecordNumber.of(store.usage(:buckets).allocated) else fail broken(:buckets, 1)
  Bucket {
    row: row_of(Int(hash) / buckets_per_row, row_count),
    column: Int(hash) % buckets_per_row + 1,
  }
}

// Goes by the low bits of `key`, with one bit fewer if that row hasn't been added yet.
fn row_of(key: Size, row_count: RecordNumber) -> RecordNumber {
  span = 1 << (row_count - 1).bit_width()
  index = key & (span - 1)
  if index < row_count { index + 1 } else { index - span / 2 + 1 }
}

fn add_row(edit store: Store) {
  empty_row: Words = [row_mark, 0, 0, 0, 0, 0, 0]
  row_count = store.usage(:buckets).allocated
  if row_count == 0 {
    _ = store.insert(:buckets, empty_row)
    return
  }

  // This row has held the new one's names until now.
  parent = row_of(key: row_count, row_count)
  chains = List.filled_by(buckets_per_row, index => read_chain(edit store, Bucket {
    row: parent,
    column: index + 1,
  }))

  added = store.insert(:buckets, empty_row)
  for index, chain in chains {
    for row in [parent, added] {
      pieces = chain.filter(it => bucket_of(store, it.piece.hash).row == row)
      relink(edit store, Bucket { row, column: index + 1 }, pieces)
    }
  }
}

fn read_chain(edit store: Store, bucket: Bucket) -> List<PlacedPiece> {
  var chain = List<PlacedPiece>(), next = first_in(edit store, bucket)
  while next is some(number) {
    words = store.get(:names, number) else fail broken(:names, number)
    piece = Piece.of_words(words) else fail broken(:names, number)

    // The bound stops a chain that leads around in a circle.
    if bucket_of(store, piece.hash) != bucket or chain.size == store.usage(:names).live {
      fail broken(:names, number)
    }

    chain.push(PlacedPiece { number, piece })
    next = piece.next
  }

  chain
}

// Makes these pieces the bucket's whole chain.
fn relink(edit store: Store, bucket: Bucket, chain: [PlacedPiece]) {
  var next: RecordNumber? = none
  for placed in reverse chain {
    if placed.piece.next != next {
      store.put(:names, placed.number, Piece { ..placed.piece, next }.words())
    }

    next = placed.number
  }

  set_first(edit store, bucket, next)
}

fn first_in(edit store: Store, bucket: Bucket) -> RecordNumber? {
  link_of(read_row(edit store, bucket.row)[bucket.column]) else fail broken(:buckets, bucket.row)
}

fn set_first(edit store: Store, bucket: Bucket, first: RecordNumber?) {
  var words = read_row(edit store, bucket.row)
  word = u32(first else 0)
  if replace(edit words[bucket.column], word) != word { store.put(:buckets, bucket.row, words) }
}

fn read_row(edit store: Store, row: RecordNumber) -> Words {
  words = store.get(:buckets, row) else fail broken(:buckets, row)
  if words[0] != row_mark { fail broken(:buckets, row) }
  words
}

fn packed(text: [u8]) -> [u32; 4] {
  var padded = [u8(0); piece_bytes]
  padded[..text.size].copy_from(text)
  [padded.load_le32(0), padded.load_le32(4), padded.load_le32(8), padded.load_le32(12)]
}

fn joined(pieces: [PlacedPiece]) -> List<u8> {
  var text = List.filled(pieces.size * piece_bytes, u8(0))
  for at, placed in pieces {
    for index, word in placed.piece.text { text.store_le32(at * piece_bytes + 4 * index, word) }
  }

  text.truncate(text.find_or_end(0))
  text
}

fn Piece.words(self) -> Words {
  [u32(@node), @hash, u32(@next else 0), @text[0], @text[1], @text[2], @text[3]]
}

fn Piece.of_words(words: Words) -> Piece? {
  Piece {
    node: try NodeId.of(words[0]),
    hash: try NameHash.of(words[1]),
    next: try link_of(words[2]),
    text: [words[3], words[4], words[5], words[6]],
  }
}

// The outer optional is none for a word that's neither 0 nor a record's number.
fn link_of(word: u32) -> RecordNumber?? {
  if word == 0 { some(none) } else { some(some(try RecordNumber.of(Int(word)))) }
}

claim every piece: Piece {
  Piece.of_words(piece.words()) == piece and piece.words()[0] != 0
}
