// Who gets the store next, and how long they wait for it.
import io
import tasks
import server/scenarios { HostProcess, run_command, start_command, wait }
import ../main { with_programs }
import ../store
import ../turns
import ./steps { answer, send, with_store }

// Stands for `flock db sleep 2`.
fn hold_lock(_name: Str) -> u8 {
  _lock = io.lock("db/") catch _ { return 1 }
  _ = tasks.sleep(2s)
  0
}

// Runs a scene on a store that has one node, and in which the program flock can be started.
fn with_flock(scene: fn()) {
  with_programs(hold_lock, () => {
    for command in ["init", "add-node"] { _ = answer(command) }
    scene()
  })
}

fn start_and_wait(arguments: Str, program: Str = "main") -> HostProcess {
  process = start_command(arguments, program: program)
  wait(200ms)
  process
}

test "a reader goes after a waiting writer, though another reader was waiting first"
    with scenarios {
  with_flock(() => {
    _ = start_and_wait("", program: "flock")
    first = start_and_wait("db counts 1")
    _ = start_and_wait("db add-edge 1 a 1")
    expect answer("counts 1") == "node 1: 1 out, 1 in, mixed\n"
    expect first.stdout() == "node 1: 0 out, 0 in, mixed\n"
  })
}

type Arrival = reader | writer | new_batch | waiting_batch | killed_reader | killed_writer

test "whoever arrives while the store is locked, they go in the order that they came"
    with scenarios {
  set_time_limit(120s)
  arrivals: List<Arrival> = [each(Arrival.all), each(Arrival.all), each(Arrival.all), :reader]
  with_flock(() => {
    // These have had a turn, so each finds at its next whether another writer has been there.
    var batches = arrivals.filter(it => it is :waiting_batch).map(_ => start_command("db batch"))
    for batch in batches { send(batch, "\n") }
    _ = start_command("", program: "flock")
    wait(1900ms)

    var expected = List<(HostProcess, Text)>(), edge_count = 0
    for arrival in arrivals {
      process = match arrival {
        :reader | :killed_reader => start_command("db counts 1")
        :writer | :killed_writer => start_command("db add-edge 1 a 1")
        :new_batch => start_command("db batch")
        :waiting_batch => batches.pop() else panic("there's one for each")
      }

      if arrival is :new_batch | :waiting_batch { process.type_text("add-edge 1 a 1\n") }
      wait(10ms)
      match arrival {
        :killed_reader | :killed_writer => process.signal(:kill)
        :reader => expected.push((process, "node 1: {edge_count} out, {edge_count} in, mixed\n"))
        :writer | :new_batch | :waiting_batch => {
          edge_count += 1
          expected.push((process, "{edge_count}\n"))
        }
      }
    }

    wait(1s)
    for (process, printed) in expected { expect process.stdout() == printed }
  })
}

// Takes one turn of 300 ms after another, and prints how many milliseconds it waited for each.
fn keep_taking_turns(name: Str) -> u8 {
  loop {
    start = Clock.monotonic()
    access: turns.Access = if name == "reader" { :read_only } else { :writable }
    turn = turns.Turn.wait("db", access) catch _ { return 1 }
    _ = store.Store.open(turn, store.Tuning {}) catch _ { return 1 }
    Console.print("{(Clock.monotonic() - start).ms()}")
    _ = tasks.sleep(300ms)
  }
}

// The blanks make it 150 reads long, and each read's lines are synced separately.
fn time_load() -> Duration {
  start = Clock.monotonic()
  expect run_command("db batch", "add-node{" ".repeat(1 << 16)}\n".repeat(150)).exit_code == 0
  Clock.monotonic() - start
}

test "whoever keeps asking for the store, a load gets most of the time, and they get their turns"
    with scenarios {
  set_time_limit(120s)
  others: List<Text> = each(["reader"], ["reader", "reader", "reader"], ["writer"])
  with_programs(keep_taking_turns, () => {
    _ = answer("init")
    scenarios.set_disk_fault(:slow(10ms))
    alone = time_load()

    processes = others.map(name => start_and_wait("", program: name))
    expect time_load() <= alone * 3
    wait(1s)
    for process in processes {
      expect process.exit_code() is none
      expect process.stdout().lines().all(line => line.to_int() is some(ms) and ms <= 2000)
      process.signal(:kill)
    }
  })
}

test "a batch that stops to wait in the middle of a load holds nobody up" with scenarios {
  with_store("", () => {
    batch = start_command("db batch")
    batch.type_text("add-node\n".repeat(1000))
    wait(each(100ms, 1m))
    expect start_command("db {each("check", "add-node")}").wait_for_exit(100ms) == 0
  })
}
