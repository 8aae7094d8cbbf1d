import system { FakeDisk }
import tasks
import ./helpers { wait_for_store }
import ./store { Settings }

with Fs, Disk, FileInfo, FileControl = FakeDisk.new()

// Holds the store for `turn` at a time, over and over for 15 seconds.
fn keep_reading(delay: Duration, turn: Duration) {
  _ = tasks.sleep(delay)
  start = Clock.monotonic()
  while Clock.monotonic() - start < 15s {
    _turn = Turn.wait("db", :read_only)
    _ = tasks.sleep(turn)
  }
}

test "two readers whose turns overlap don't keep a writer out" {
  store.create("db", Settings {})
  (_, _, waited) = tasks.all(
    () => keep_reading(0s, turn: 2s),
    () => keep_reading(1s, turn: 2s),
    () => wait_for_store(5500ms, :writable),
  )

  expect waited <= 2s
}

type Millis = Int where 100 <= it <= 3000
type Readers = List<(Millis, Millis)> where it.size <= 4

test "a writer waits only for the readers that came before it" (readers: Readers, arrival: Millis) {
  store.create("db", Settings {})
  (_, waited) = tasks.all(
    () => tasks.map(readers, ((delay, turn)) => keep_reading(1ms * delay, 1ms * turn)),
    () => wait_for_store(1ms * arrival, :writable),
  )

  // It may take the writer a moment to notice that the last of them has gone.
  longest_turn = readers.map(reader => reader.1).max() else 0
  expect waited <= 1ms * longest_turn + 100ms
}

// Returns when a command that came at `arrival` got the store, which it then keeps for 100 ms.
fn start_of_turn(arrival: Duration, access: Access) -> Duration {
  start = Clock.monotonic()
  _ = tasks.sleep(arrival)
  _turn = Turn.wait("db", access)
  got = Clock.monotonic() - start
  _ = tasks.sleep(100ms)
  got
}

test "each turn follows the one that came before it, and readers in a row share theirs" {
  accesses = List.filled_by(6, _ => each(Access.all))
  store.create("db", Settings {})
  starts = tasks.map_index(accesses.size, index => start_of_turn(5ms * index, accesses[index]))
  for index in 1..accesses.size {
    is_shared = accesses[index - 1] is :read_only and accesses[index] is :read_only
    gap = starts[index] - starts[index - 1]
    if is_shared { expect gap.ms().abs() <= 20 } else { expect 100ms <= gap <= 120ms }
  }
}
