// Reading and changing the files of the store in db, behind the program's back.
import server/scenarios { read_file_bytes, remove_file, write_file }
import ../helpers { file_names }

pub fn contents_of(name: Str) -> List<u8> {
  read_file_bytes("db/{name}") else panic("the store has that file")
}

pub fn store_files() -> List<List<u8>?> { file_names.map(name => read_file_bytes("db/{name}")) }

// A writer that closes a store starts a new journal, even if it has changed nothing.
pub fn record_files() -> List<List<u8>?> { copy store_files()[2..] }

// Copies a backup over the store, as `cp backup/* db` does.
pub fn restore(backup: [List<u8>?]) {
  for index, name in file_names {
    if backup[index] is some(contents) { write_file("db/{name}", contents) }
  }
}

// What can befall one file. An Int is a place in it or a size, in bytes.
pub type Harm =
  | flipped(at: Int)
  | rotted(at: Int)  // A failing disk flips a bit, and leaves the file's times as they were.
  | overwritten(at: Int, List<u8>)
  | cut_to(Int)
  | grown_by(Int)
  | rewritten(List<u8>)
  | swapped_for_copy
  | removed

pub fn harm(name: Str, how: Harm) {
  path = "db/{name}"
  var contents = contents_of(name)
  match how {
    :flipped(at) => contents[at] ^= 1
    :rotted(at) => return scenarios.main_host().edit_disk(disk => { disk.files[path][at] ^= 1 })
    :overwritten(at, bytes) => contents[at..at + bytes.size].copy_from(bytes)
    :cut_to(size) => contents.truncate(size)
    :grown_by(size) => contents.grow_by(size, 0)
    :rewritten(bytes) => contents = copy bytes
    :swapped_for_copy => remove_file(path)
    :removed => return remove_file(path)
  }

  write_file(path, contents)
}
