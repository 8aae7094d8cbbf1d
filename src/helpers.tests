// What the tests of several modules share. Each keeps its store in the folder db.
import tasks
import ./store { Store, Tuning }
import ./turns { Access, Turn }

pub const file_names: List<Text> = [
  "journal", "receipt", "nodes", "edges", "groups", "types", "names", "buckets",
]

pub fn all_files_but(name: Str) -> List<Text> { file_names.filter(it => it != name) }

// The turn lasts only while the store is opened, so this suits a test with one command at a time.
pub fn open_store(access: Access, tuning: Tuning = Tuning {}) -> Store {
  Store.open(Turn.wait("db", access), tuning)
}

// Returns how long a command that comes after `delay` has to wait for the store.
pub fn wait_for_store(delay: Duration, access: Access) -> Duration {
  _ = tasks.sleep(delay)
  start = Clock.monotonic()
  _ = open_store(access)
  Clock.monotonic() - start
}
