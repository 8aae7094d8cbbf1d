// Reading and changing the files of the store in db, behind the program's back.
import server/scenarios { read_file_bytes, write_file }
import ../helpers { file_names }

pub fn store_files() -> List<List<u8>?> { file_names.map(name => read_file_bytes("db/{name}")) }

// A writer that closes a store starts a new journal, even if it has changed nothing.
pub fn record_files() -> List<List<u8>?> { copy store_files()[2..] }

// Copies a backup over the store, as `cp backup/* db` does.
pub fn restore(backup: [List<u8>?]) {
  for index, name in file_names {
    if backup[index] is some(contents) { write_file("db/{name}", contents) }
  }
}
