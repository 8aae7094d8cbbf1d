// Taking turns at a store, in the order of arrival.
//
// The folder's lock is what keeps others out, but it serves those who wait in no order. So they
// queue for it. Each takes a ticket above all that are held, and keeps it until it has the lock. A
// ticket is a shared lock on that byte of the nodes file, so it writes nothing, needs only the
// right to read, and ends with its process.
//
// A turn may cost a command far more than one read's worth of lines costs a batch. So a bulk load
// that has reached the front takes a streak of turns. It still lets go between them, since it can't
// tell whether its next read or write will block. Those who wait go ahead if it stays away.
import io
import system { Disk }

pub type Access = read_only | writable

// The folder has no store, or isn't there at all.
pub data NoStore {}

// tasks.sleep and time limits would bring in a runtime that makes every command slower to start.
const look_interval = 500us

const max_streak = 500ms
const looks_until_away = 8

// Tickets start again from 0 whenever the queue is empty.
const max_ticket = 1 << 60
type Ticket = Int where 0 <= it <= max_ticket

// Each list has its own range of bytes. A writer's ticket is on both.
table Waiters | first_byte: Int {
  everyone    | 0
  writers     | 1 << 61
}

// A load locks one byte for all of its streak, and another for each turn in it.
table Sign  | byte: Int {
  in_streak | (1 << 62) - 2
  at_work   | (1 << 62) - 1
}

// Readers share a turn, and a writer has it alone. It ends when this is dropped.
pub type Turn {
  pub readonly folder: Path,
  pub readonly access: Access,
  lock: io.Lock,
  sign: io.File? = none,
}

pub type Streak { sign: io.File?, start: MonotonicTime }

pub fn Turn.wait(folder: Path, access: Access) -> Turn {
  claim if succeeds { result.access == access }

  queue = open_queue(folder)
  if queue is some(file) { wait_for_front(file, access) }
  lock = io.lock("{folder}/", shared: access is :read_only) catch io.Error {
    reason: :missing | :not_folder,
    ..,
  } {
    fail NoStore {}
  }

  Turn { folder, access, lock }
}

// Makes a writer's turn the first of a streak.
pub fn Streak.begin(edit turn: Turn) -> Streak {
  turn.sign = put_up(turn.folder, :at_work)
  Streak { sign: put_up(turn.folder, :in_streak), start: Clock.monotonic() }
}

// Returns none if the streak is over, or someone else has the store.
pub fn Streak.next_turn(self, folder: Path) -> Turn? {
  if Clock.monotonic() - @start >= max_streak { return none }

  lock = io.lock("{folder}/", wait: 0s) catch io.Error {
    reason: :busy | :missing | :not_folder,
    ..,
  } {
    return none
  }

  Turn { folder, access: :writable, lock, sign: put_up(folder, :at_work) }
}

// Its locks end when it's dropped. A folder with no nodes file has no queue.
fn open_queue(folder: Path) -> io.File? {
  io.open("{folder}/nodes") catch io.Error { reason: :missing | :not_folder, .. } { return none }
}

fn put_up(folder: Path, sign: Sign) -> io.File? {
  queue = try open_queue(folder)
  hold(queue, sign.byte)
  queue
}

fn wait_for_front(queue: io.File, access: Access) {
  ticket = next_ticket(queue)
  if access is :writable { hold(queue, Waiters.writers.first_byte + ticket) }
  hold(queue, Waiters.everyone.first_byte + ticket)

  // Those far back look less often, so that a long queue doesn't keep the machine busy.
  in_the_way: Waiters = if access is :writable { :everyone } else { :writers }
  for places in [64, 8, 0] {
    while has_ticket(queue, in_the_way, 0, max(ticket - places, 0)) {
      sleep(queue, look_interval * (places + 1))
    }
  }

  var looks = 0
  while looks < looks_until_away and is_held(queue, Sign.in_streak.byte) {
    sleep(queue, look_interval)
    looks = if is_held(queue, Sign.at_work.byte) { 0 } else { looks + 1 }
  }
}

fn sleep(queue: io.File, time: Duration) {
  if Timer.sleep(time) is not :woke { fail queue.error(:canceled) }
}

// Two that arrive together may get the same ticket, and then go in either order.
fn next_ticket(queue: io.File) -> Ticket {
  var low: Ticket = 0, high: Ticket = 0
  while has_ticket(queue, :everyone, high, max_ticket) {
    (low, high) = (high + 1, min(2 * high + 1, max_ticket))
  }

  while low < high {
    middle = (low + high) / 2
    if has_ticket(queue, :everyone, middle, max_ticket) { low = middle + 1 } else { high = middle }
  }

  high
}

// True if someone else on the list has a ticket in `from..end`.
fn has_ticket(queue: io.File, list: Waiters, from: Ticket, end: Ticket) -> Bool {
  from < end and is_held(queue, list.first_byte + from, count: end - from)
}

fn hold(queue: io.File, byte: Int) {
  if Disk.lock(queue.handle, byte, 1, :shared) is :failed(reason) { fail queue.error(reason) }
}

fn is_held(queue: io.File, first_byte: Int, count: Int = 1) -> Bool {
  match Disk.is_locked(queue.handle, first_byte, count) {
    :locked => true
    :unlocked => false
    :failed(reason) => fail queue.error(reason)
  }
}
