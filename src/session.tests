import system { FakeDisk, FakeLog, FakeStdin, FakeStdout }
import tasks
import ./helpers { open_store, wait_for_store }
import ./store { Settings }
import ./turns

with Fs, Disk, FileInfo, FileControl = FakeDisk.new()
with Stdin = FakeStdin.new(""), Stdout, Console = FakeStdout.new()

fn node_count() -> Int { open_store(:read_only).usage(:nodes).live }

test "whichever answer is lost, a batch says truly how far it got" {
  store.create("db", Settings {})

  // The input comes in pieces of two lines, and each piece is answered separately.
  (piece_count, printed_count) = (each(1..=3), each(0..3))
  if printed_count >= piece_count { return }
  last_line = each("add-node", "delete-edge 1", "nonsense")
  for piece in 1..=piece_count {
    Stdin.after(
      1s * piece,
      "add-node\n{if piece == piece_count { last_line } else { "add-node" }}\n",
    )
  }

  for _ in 0..printed_count { Stdout.write_unbuffered.answer_next(:done) }
  Stdout.write_unbuffered.answer_next(:failed(:full))

  var lines_run: Int? = none
  run_batch("db") catch e {
    match e {
      OutputLost(_) => lines_run = 2 * piece_count
      Stopped(stop) => lines_run = stop.line_number - 1
      else => {}
    }
  }

  expect lines_run == node_count() and node_count() > 2 * printed_count
}

test "a batch that has run all its lines succeeds, though the record files can't be updated"
    with Log = FakeLog.new() {
  store.create("db", Settings {})
  Stdin.after(1s, "add-node\n")
  Disk.resize.answer_next(:failed(:full))  // Each flush begins with this call.
  run_batch("db", Tuning { checkpoint_pages: 1 })

  expect Log.lines.size == 1 and Log.lines[0].contains("saved, but only in the journal")
  expect Stdout.out == "1\n".bytes and node_count() == 1
}

test "whichever checkpoint fails, it stops a batch only if there's more to run" {
  store.create("db", Settings {})
  (piece_count, flushed_count) = (each(1..=3), each(0..3))
  if flushed_count >= piece_count { return }
  last_line = each("", "delete-edge 1\n")
  for piece in 1..=piece_count {
    Stdin.after(1s * piece, "add-node\n{if piece == piece_count { last_line } else { "" }}")
  }

  for _ in 0..flushed_count { Disk.resize.answer_next(:done) }
  Disk.resize.answer_next(:failed(:full))

  tuning = Tuning { checkpoint_pages: 1 }
  if flushed_count + 1 < piece_count {
    expect run_batch("db", tuning) fails io.Error { reason: :full, .. }
  } else if last_line != "" {
    expect run_batch("db", tuning) fails Stopped { reason: :refused(_), .. }
  } else {
    run_batch("db", tuning)
  }

  expect node_count() == flushed_count + 1 and Stdout.out.count(c => c == '\n') == node_count()
}

// Standard output, with a reader that takes this long over each write.
data SlowReader { delay: Duration }

SlowReader is Stdout {
  fn write(self, _data: [u8]) {}
  fn flush(self) -> Stdout.flush { :done }

  fn write_unbuffered(self, _data: [u8], _more_ms: Int) -> Stdout.write_unbuffered {
    _ = tasks.sleep(@delay)
    :done
  }
}

type Millis = Int where 0 <= it <= 3000

test "however slowly a batch is fed or its answers are read, nobody else waits for that" (
  byte_gap: Millis,
  read_delay: Millis,
  arrival: Millis,
  access: turns.Access,
) {
  store.create("db", Settings {})
  for index, byte in "add-node\n".repeat(5).bytes { Stdin.after(1ms * byte_gap * index, [byte]) }

  (_, waited) = tasks.all(
    () => with Stdout = SlowReader { delay: 1ms * read_delay } { run_batch("db") },
    () => wait_for_store(3ms * arrival, access),
  )

  expect waited <= 1s and node_count() == 5
}

test "a batch that has the store to itself keeps its cache, and makes just one checkpoint" {
  store.create("db", Settings {})
  for piece in 1..=5 { Stdin.after(1m * piece, "add-node\ncounts 1\n") }
  run_batch("db")

  expect Disk.resize.calls.size == 1 and node_count() == 5
}

test "a batch doesn't leave a long journal for others to replay while it waits" {
  store.create("db", Settings {})
  Stdin.after(1s, "add-node\n".repeat(50))
  Stdin.after(1m, "add-node\n")

  (_, size) = tasks.all(
    () => run_batch("db", Tuning { checkpoint_bytes: 1000 }),
    () => {
      _ = tasks.sleep(30s)
      io.read("db/journal").size
    },
  )

  expect size < 1000 and node_count() == 51
}

// Asks a question every so often, and returns the longest journal that one had to replay.
fn longest_replay(gap: Duration, count: Int) -> Int {
  var longest = 0
  for _ in 0..count {
    _ = tasks.sleep(gap)
    turn = Turn.wait("db", :read_only)
    _ = Store.open(turn, Tuning {})
    longest = max(longest, io.read("db/journal").size)
  }

  longest
}

test "whatever a batch keeps waiting for, questions meanwhile don't replay ever more of its work" {
  set_time_limit(120s)
  store.create("db", Settings {})
  (gap, is_input_slow) = (each(20ms, 1m), each(true, false))
  for piece in 0..40 {
    Stdin.after(if is_input_slow { gap * piece } else { 0s }, "add-node\n".repeat(1000))
  }

  (_, longest) = tasks.all(
    () => with Stdout = SlowReader { delay: if is_input_slow { 0s } else { gap * 5 } } {
      run_batch("db")
    },
    () => longest_replay(gap, count: 40),
  )

  // All of the work comes to 3 MB.
  expect longest <= 1 << 20 and node_count() == 40_000
}

test "a batch that never has to wait makes just one checkpoint, though its journal is long" {
  store.create("db", Settings {})
  Stdin.after(0s, "add-node\n".repeat(40_000))
  run_batch("db")

  expect Disk.resize.calls.size == 1 and node_count() == 40_000
}
