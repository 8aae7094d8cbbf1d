// The names of the edge types, so that an edge needs only a number.
//
// A name takes as many records in a row as it needs, and its type's number is the first one's. Each
// record has the count of the name's remaining bytes, and up to 24 of them. Names are never
// removed.
import ./record_file { Damaged, Words, max_records }
import ./store { Store }

const bytes_per_record = 24

pub type TypeId = distinct Int where 1 <= it <= max_records

// A name is one word in a line of input or output.
pub type TypeName = Text where is_word(it), "has to be one word of printable text"

pub fn is_word(text: Str) -> Bool {
  not text.is_empty() and text.chars.all(c => not c.is_space() and not c.is_unsafe_to_print())
}

pub type TypeNames { ids: Map<Text, TypeId> = Map(), names: Map<TypeId, Text> = Map() }

pub fn TypeNames.load(edit store: Store) -> TypeNames {
  var types = TypeNames {}, name = List<u8>(), first = 1
  for number in 1..=store.usage(:types).allocated {
    words = store.get(:types, number) else fail Damaged { problem: "type {number} is missing" }
    remaining = Int(words[0])
    size = name.size + min(remaining, bytes_per_record)
    for word in words[1..] { name.put_le32(word) }
    name.truncate(size)

    if remaining <= bytes_per_record {
      text = name.utf8() else fail Damaged { problem: "the name of type {first} isn't text" }
      types.remember(TypeId(first), text)
      name.clear()
      first = number + 1
    }
  }

  types
}

pub fn TypeNames.find(self, name: Str) -> TypeId? { try @ids.get(name) }

pub fn TypeNames.name(self, id: TypeId) -> Str {
  @names.get(id) else fail Damaged { problem: "type {id} has no name" }
}

// A new name is stored as part of the store's current transaction.
pub fn TypeNames.find_or_add(edit self, edit store: Store, name: TypeName) -> TypeId {
  if @find(name) is some(id) { return id }

  id = TypeId(store.insert(:types, first_record(name.bytes)))
  for at in bytes_per_record..name.size by bytes_per_record {
    _ = store.insert(:types, first_record(name.bytes[at..]))
  }

  @remember(id, name)
  id
}

fn TypeNames.remember(edit self, id: TypeId, name: Str) {
  @ids[name] = id
  @names[id] = name
}

fn first_record(remaining: [u8]) -> Words {
  var padded = [u8(0); bytes_per_record], words = [u32(remaining.size); 7]
  part = remaining.first_items(bytes_per_record)
  padded[..part.size].copy_from(part)
  for index in 1..7 { words[index] = padded.load_le32(4 * (index - 1)) }
  words
}
